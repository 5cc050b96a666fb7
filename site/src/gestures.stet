// Turns drags and keys on the map into moves.
import ./plane { Point, middle_of }
import ./play
import ./survey { Dot }

// A press becomes a drag once the pointer has moved, and is off its dot. It takes both, since a tap
// on a dot's edge can slip into the next cell.
data Press { dot: Dot, pointer: Int, start_on_screen: Point, at: Point, is_drag: Bool = false }

// How many pixels a finger or a mouse may slip during a tap.
const slip = 8.0

var press: Press? = none

// The browser follows a drag with a click on the dot where it began.
var is_click_spent = false

// The line from the held dot to the pointer. Anything that lets go of the dot ends the drag too.
pub live tether = if @press is some(press) and press.is_drag and play.held == press.dot {
  some((middle_of(press.dot.cell), press.at))
} else {
  none
}

// The pressed dot may leave the map while the button is down, and then no release is heard.
task forget_press {
  restart on play.herd, play.seasons, play.is_solved

  @press = none
}

pub fn begin(dot: Dot, event: PointerEvent) {
  @is_click_spent = false
  if event.button != 0 or not play.is_in_play(dot) { return }
  @press = Press {
    dot,
    pointer: event.id,
    start_on_screen: on_screen(event),
    at: middle_of(dot.cell),
  }
}

fn on_screen(event: PointerEvent) -> Point { Point { x: event.client_x, y: event.client_y } }

// The event has to come from the whole map's handler, here and in `finish`.
pub fn follow(event: PointerEvent) {
  var moved = @press else return
  if event.id != moved.pointer { return }
  corner = plane.corner_of(play.herd.level.radius)
  moved.at = Point {
    x: (2.0 * event.x / event.width - 1.0) * corner.x,
    y: (2.0 * event.y / event.height - 1.0) * corner.y,
  }

  has_moved = on_screen(event).distance_to(moved.start_on_screen) > slip
  if not moved.is_drag and has_moved and dot_at(moved.at) != moved.dot {
    moved.is_drag = true
    play.hold(moved.dot)
  }

  @press = moved
}

pub fn finish(event: PointerEvent) {
  if @press?.pointer != event.id { return }
  follow(event)
  ended = @press.take() else return
  @is_click_spent = ended.is_drag
  if not ended.is_drag or play.held != ended.dot { return }
  match dot_at(ended.at) {
    some(target) if target != ended.dot => play.connect(ended.dot, target)
    else => play.let_go()
  }
}

pub fn cancel() {
  if @press.take() is some(ended) and ended.is_drag { play.let_go() }
}

pub fn click(dot: Dot) {
  if not @is_click_spent { play.tap(dot) }
  @is_click_spent = false
}

fn dot_at(point: Point) -> Dot? {
  play.board.dots.first_where(dot => {
    play.is_in_play(dot) and middle_of(dot.cell).distance_to(point) < plane.pitch / 2.0
  })
}

pub fn id_of(dot: Dot) -> HtmlName { "dot_{dot.cell.q}_{dot.cell.r}" }

pub fn press_key(dot: Dot, event: KeyEvent) {
  if event.alt or event.ctrl or event.meta { return }
  match event.key {
    "Enter" | " " => if not event.repeat { play.tap(dot) }
    "ArrowLeft" => move_focus(dot, -1.0, 0.0)
    "ArrowRight" => move_focus(dot, 1.0, 0.0)
    "ArrowUp" => move_focus(dot, 0.0, -1.0)
    "ArrowDown" => move_focus(dot, 0.0, 1.0)
    else => return
  }

  event.prevent_default()
}

// Goes to the nearest dot that lies that way, and favors those that are straight ahead.
fn move_focus(dot: Dot, right: F64, down: F64) {
  start = middle_of(dot.cell)
  var best: Dot? = none, least = 0.0
  for other in play.board.dots {
    end = middle_of(other.cell)
    ahead = (end.x - start.x) * right + (end.y - start.y) * down
    cost = ahead + 2.0 * ((end.x - start.x) * down + (end.y - start.y) * right).abs()
    if ahead > 1.0 and play.is_in_play(other) and (best is none or cost < least) {
      best = other
      least = cost
    }
  }

  if best is some(next) { Window.focus(id_of(next)) }
}
