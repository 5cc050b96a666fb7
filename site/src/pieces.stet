// The things that stand on the ice. Most are drawn around (0, 0), for their caller to place.
import ./hex { Direction }
import ./plane { degrees_of, polar, tufted }
import ./survey { Distance, Dot, Season, Survey, Track }

// Each survey has its own outline, so that color isn't the only way to tell them apart.
const outlines: List<Text> = [tufted(9, 26.0, 32.0), tufted(22, 28.0, 33.0), tufted(15, 26.0, 34.5)]

pub view Moss(survey: Survey) {
  <g class="moss {survey.name}">
    <path class="coat" d={outlines[Int(survey)]}/>
    <path class="shade" d="M24 -4A24 24 0 0 1 -13 21A33 33 0 0 0 24 -4Z"/>
    for fleck in 1..=14 {
      at = polar(F64(fleck) * 137.5, 6.0 * F64(fleck).sqrt())
      <circle class="fleck" cx={at.x.to_fixed(1)} cy={at.y.to_fixed(1)} r={2 + fleck % 2}/>
    }
  </g>
}

// A dot's clues stay within its ball, which leaves the ice between dots to the arrows. They lie
// over any of the `tracks` that roll over it.
pub view Sighting(dot: Dot, tracks: [Track]) {
  <ellipse class="shadow" cx="4" cy="24" rx="29" ry="12"/>
  <Moss survey={dot.survey}/>
  <Overpasses dot={dot} tracks={tracks}/>
  if dot.size is some(size) {
    <text
      class="size-tag"
      y={if dot.pips is none { 14 } else { 0 }}
      font-size={if dot.pips is none { 40 } else { 33 }}
    >
      "{size}"
    </text>
  }
  if dot.pips is some(pips) {
    <g transform="translate(0 14)"><PipsTag pips={pips}/></g>
  }
}

// One pip for each cell that the ball rolls.
pub view PipsTag(pips: Distance) {
  <g class="pips-tag">
    <rect x={-9 * pips - 2} y="-11" width={18 * pips + 4} height="22" rx="11"/>
    for pip in 0..pips { <circle cx={18 * pip - 9 * (pips - 1)} r="6"/> }
  </g>
}

// The pale band along a track is the part that can be clicked or tapped.
pub const bed_width = 30.0

// A track that runs east from (0, 0). It goes under the dots.
pub view Trail(season: Season, distance: Distance) {
  length = F64(distance) * plane.pitch

  <g class="trail {season.name}">
    <path class="bed" d="M0 0H{length}" stroke-width={bed_width}/>
    <rect class="rut" y="-6" width={length - 50.0} height="12"/>
  </g>
}

// The stretch of each track that rolls over the dot. It lies on top of the ball, or the track would
// seem to stop there and start again.
pub view Overpasses(dot: Dot, tracks: [Track]) {
  for track in tracks key track.from.cell {
    if not track.rolls_through(dot.cell) { continue }
    course = course_over(dot, track, tracks)
    <g class="overpass {track.season.name}" transform="rotate({degrees_of(track.direction)})">
      <path class="verge" d={course}/>
      <path class="lane" d={course}/>
    </g>
  }
}

// A size fills its ball, so a track goes round the rim. It keeps away from the track that leaves
// the ball, which would seem to branch off it, or else from the one that arrives.
fn course_over(dot: Dot, track: Track, tracks: [Track]) -> Text {
  if dot.size is none { return "M-50 0H50" }
  crowding_on_left = tracks.sum(own => {
    side = leftward(own.direction, track.direction)
    if own.from == dot { 2 * side } else if own.to == dot { -side } else { 0 }
  })

  (y, sweep) = if crowding_on_left > 0 { (12, 0) } else { (-12, 1) }
  "M-54 0Q-40 0 -35 {y}A37 37 0 0 {sweep} 35 {y}Q40 0 54 0"
}

// This is 1 if a direction points to the left of `ahead`, -1 if to its right, and otherwise 0.
fn leftward(direction: Direction, ahead: Direction) -> Int {
  direction.q * ahead.r - direction.r * ahead.q
}

// How near to a dot's middle an arrow may come, so that it hides no clue, and doesn't run into a
// track that rolls over the dot.
fn berth(dot: Dot, tracks: [Track]) -> F64 {
  is_bare = dot.size is none and dot.pips is none
  if is_bare and not tracks.any(track => track.rolls_through(dot.cell)) { 17.0 } else { 28.0 }
}

// This goes over the dots, and places itself. Two neighbors leave too little ice for an arrow, so
// its tip lies on one ball and its tail on the other.
pub view Arrowhead(track: Track, tracks: [Track]) {
  live barbs = "M-54 -21L{-berth(track.to, tracks)} 0L-54 21"
  live tail = if track.distance == 1 {
    "M-54 4.5H{berth(track.from, tracks) - plane.pitch}v-9H-54"
  } else {
    ""
  }

  <g class="arrowhead {track.season.name}" transform={plane.placed(track.to.cell, track.direction)}>
    <path class="rim" d="{@barbs}{@tail}"/>
    <path class="arrow" d="{@barbs}Z{@tail}"/>
  </g>
}
