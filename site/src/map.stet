// The three surveys, laid over one another, and the player's tracks between them.
import ./glacier { Grid }
import ./pieces { Sighting, Trail }
import ./plane { middle_of }
import ./play
import ./survey { Dot, Track }
import ./words

pub view SurveyMap() {
  <svg
    class="map"
    class.refusing={play.notice?.tone == :refusal}
    viewBox={plane.view_box(play.level.radius)}
    role="group"
    aria-label="Survey map"
  >
    <g on.click={play.let_go()}><Grid radius={play.level.radius}/></g>
    for track in play.board.marks.tracks key (track.from.cell, track.to.cell) {
      <MapTrack track={track}/>
    }
    for dot in play.board.dots key dot.cell { <MapDot dot={dot}/> }
  </svg>
}

view MapTrack(track: Track) {
  <g
    class="track"
    transform={plane.placed(track.from.cell, track.direction)}
    role="img"
    aria-label={words.track_name(track, play.level.radius)}
    on.click={play.erase(track)}
  >
    if play.notice is some(notice) and notice.tracks.has(track) {
      <path class="glow" d="M0 0H{F64(track.distance) * plane.pitch}"/>
    }
    <Trail season={track.season} distance={track.distance}/>
  </g>
}

view MapDot(dot: Dot) {
  <g
    class="dot"
    transform="translate({middle_of(dot.cell).text()})"
    role="button"
    tabindex="0"
    aria-label={words.name_of(dot, play.level.radius)}
    aria-pressed={play.held == dot}
    on.click={play.tap(dot)}
    on.keydown.enter.prevent={play.tap(dot)}
    on.keydown.space.prevent={play.tap(dot)}
  >
    <circle class="halo" r="44"/>
    if play.notice is some(notice) and notice.dots.has(dot) { <circle class="ring" r="45"/> }
    <g class="body"><Sighting dot={dot}/></g>
  </g>
}
