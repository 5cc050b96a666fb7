// Says what a pointer is on. There are three ways to tell, and each has its own occasion.
//
// - A mouse or a screen reader is on whatever the browser sends its event to.
// - A finger or a pen is on what `aim_of` finds as it lands, or else on what the browser chose.
// - A drag's events all go to where it began, so `dot_near` finds where it has got to.
import page

import ./pieces { bed_width }
import ./plane { Point, middle_of }
import ./play
import ./survey { Dot, Track }

pub type Target = dot(Dot) | track(Track) | ice

// This is in the drawing's units, and takes in the tufts of a ball that has been picked.
const ball_radius = 40.0

// A browser hands a touch to whatever it likes best under the whole finger, which may be a track
// beside the ball or a ball beside the track. So this finds the ball or the track that's under the
// finger's middle. Returns none if there's neither, or for a mouse.
pub fn aim_of(event: PointerEvent) -> Target? {
  if not event.touch and not event.pen { return none }
  point = on_map(event)
  if dot_within(ball_radius, point) is some(dot) { return Target.dot(dot) }
  Target.track(try play.board.marks.tracks.last_where(track => {
    distance = point.distance_to_line(middle_of(track.from.cell), middle_of(track.to.cell))
    play.seasons.has(track.season) and distance <= bed_width / 2.0
  }))
}

// A drag only has to come within half a cell of a dot.
pub fn dot_near(point: Point) -> Dot? { dot_within(plane.pitch / 2.0, point) }

fn dot_within(reach: F64, point: Point) -> Dot? {
  play.board.dots.first_where(dot => {
    play.is_in_play(dot) and middle_of(dot.cell).distance_to(point) < reach
  })
}

// Where the pointer is in the drawing.
pub fn on_map(event: PointerEvent) -> Point {
  map = page.rect(".map") else panic("the map is missing")
  corner = plane.corner_of(play.herd.level.radius)
  Point {
    x: (2.0 * (event.client_x - map.x) / map.width - 1.0) * corner.x,
    y: (2.0 * (event.client_y - map.y) / map.height - 1.0) * corner.y,
  }
}
