// The three surveys, laid over one another.
import ./glacier { Grid }
import ./pieces { Sighting }
import ./plane { middle_of }
import ./play
import ./survey { Dot }
import ./words

pub view SurveyMap() {
  <svg class="map" viewBox={plane.view_box(play.level.radius)} role="group" aria-label="Survey map">
    <Grid radius={play.level.radius}/>
    for i, dot in play.board.dots key i { <MapDot dot={dot}/> }
  </svg>
}

view MapDot(dot: Dot) {
  <g
    class="dot"
    transform="translate({middle_of(dot.cell).text()})"
    role="img"
    aria-label={words.name_of(dot, play.level.radius)}
  >
    <Sighting dot={dot}/>
  </g>
}
