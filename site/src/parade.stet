// Once a herd is solved, it rolls along the player's tracks.
import ./glacier { Grid }
import ./pieces { Arrowhead, Moss, Overpasses, Trail }
import ./plane { Point, middle_of }
import ./play
import ./survey { Dot, Survey, Track }

const ms_a_month = 800.0

// Months since the April survey. July is at 3, and October at 6.
pub var months = 0.0
pub const last_month = 6.0

var is_rolling = false

task begin {
  restart on play.is_solved, play.herd

  @is_rolling = false
  if not play.is_solved { return }
  if Window.matches_media("(prefers-reduced-motion: reduce)") {
    scrub(last_month)
  } else {
    replay()
  }
}

task animate {
  run while @is_rolling

  var last_frame = await Window.next_frame()
  while @months < last_month {
    now = await Window.next_frame()
    @months = min(@months + min(now - last_frame, 50.0) / ms_a_month, last_month)
    last_frame = now
  }

  @is_rolling = false
}

pub fn replay() {
  @months = 0.0
  @is_rolling = true
}

pub fn scrub(to: F64) {
  @is_rolling = false
  @months = to
}

// How much of a season has gone by, eased so that the herd comes to rest at each survey.
fn progress(start_month: F64) -> F64 {
  part = ((@months - start_month) / 3.0).clamp(0.0, 1.0)
  part * part * (3.0 - 2.0 * part)
}

live thawed = progress(0.0)
live frozen = progress(3.0)

pub view Parade() {
  live radius = play.herd.level.radius
  live tracks = play.board.marks.tracks

  <svg
    class="chart"
    viewBox={plane.view_box(@radius)}
    role="img"
    aria-label="The herd, rolling along its tracks"
  >
    <Grid radius={@radius}/>
    <g class="past">
      for i, track in @tracks key i {
        <g transform={plane.placed(track.from.cell, track.direction)}>
          <Trail season={track.season} distance={track.distance}/>
        </g>
      }
      for dot in play.board.dots key dot.cell {
        <g transform="translate({middle_of(dot.cell).text()})">
          <g transform="scale(0.62)"><Moss survey={dot.survey}/></g>
          // No size is written here, so no track has to go round one.
          <Overpasses dot={Dot { ..dot, size: none }} tracks={@tracks}/>
        </g>
      }
      for i, track in @tracks key i { <Arrowhead track={track} tracks={@tracks}/> }
    </g>
    for i, thaw in @tracks key i {
      frost = @tracks.first_where(track => track.from == thaw.to) else continue
      <Mouse thaw={thaw} frost={frost}/>
    }
  </svg>
}

// Icelanders call moss balls glacier mice.
view Mouse(thaw: Track, frost: Track) {
  live place = if @frozen > 0.0 { along(frost, @frozen) } else { along(thaw, @thawed) }
  live turn = spin(thaw) * @thawed + spin(frost) * @frozen
  live gaze =
    plane.polar(F64(plane.degrees_of((if @frozen > 0.0 { frost } else { thaw }).direction)), 4.0)

  <g class="mouse" transform="translate({@place.text()})">
    <g transform="scale({(1.05 + @months * 0.03).to_fixed(3)})">
      <ellipse class="shadow" cx="4" cy="24" rx="29" ry="12"/>
      for side in [-1, 1] { <circle class="ear" cx={side * 22} cy="-25" r="11"/> }
      <g transform="rotate({@turn.to_fixed(1)})">
        <Moss survey={Survey.april}/>
        <g opacity={@thawed}><Moss survey={Survey.july}/></g>
        <g opacity={@frozen}><Moss survey={Survey.october}/></g>
      </g>
      for side in [-1, 1] {
        <circle class="eye" cx={side * 10} cy="-4" r="8.5"/>
        <circle class="pupil" cx={F64(side * 10) + @gaze.x} cy={@gaze.y - 4.0} r="4.2"/>
      }
      <ellipse class="nose" cy="10" rx="5" ry="3.8"/>
    </g>
  </g>
}

fn along(track: Track, part: F64) -> Point {
  (start, end) = (middle_of(track.from.cell), middle_of(track.to.cell))
  Point { x: start.x + (end.x - start.x) * part, y: start.y + (end.y - start.y) * part }
}

// In degrees. A ball that's going east turns clockwise.
fn spin(track: Track) -> F64 {
  is_eastward = middle_of(track.to.cell).x > middle_of(track.from.cell).x
  F64(track.distance) * if is_eastward { 150.0 } else { -150.0 }
}
