// The three surveys, laid over one another, and the player's tracks between them.
import ./gestures
import ./glacier { Grid }
import ./hex { Direction }
import ./keys
import ./pieces { Arrowhead, Sighting, Trail }
import ./plane { middle_of }
import ./play
import ./survey { Dot, Season, Track }
import ./words

live tracks_in_play = play.board.marks.tracks.filter(track => play.seasons.has(track.season))

pub view SurveyMap() {
  <svg
    class="chart map"
    class.refusing={play.notice?.tone == :refusal}
    viewBox={plane.view_box(play.herd.level.radius)}
    role="group"
    aria-label="Survey map"
    on.pointermove={gestures.follow(event)}
    on.pointerup={gestures.finish(event)}
    on.pointercancel={gestures.cancel()}
  >
    <g
      role="presentation"
      on.pointerdown={gestures.begin(:ice, event)}
      on.click={gestures.click(:ice, event)}
    >
      <Grid radius={play.herd.level.radius}/>
    </g>
    for track in play.board.marks.tracks key (track.from.cell, track.to.cell) {
      <MapTrack track={track}/>
    }
    for season in play.seasons {
      <Whiskers season={season}/>
      if play.picked_dot is some(dot) and season.has(dot) { <Reach dot={dot} season={season}/> }
    }
    if gestures.tether is some((start, end)) {
      <path class="tether" d="M{start.text()}L{end.text()}"/>
    }
    for dot in play.board.dots key dot.cell { <MapDot dot={dot}/> }
    // These come last, so that nothing covers them.
    for track in play.board.marks.tracks key (track.from.cell, track.to.cell) {
      <g class="tip" class.aside={not play.seasons.has(track.season)}>
        <Arrowhead track={track} tracks={@tracks_in_play}/>
      </g>
    }
  </svg>
}

view MapTrack(track: Track) {
  <g
    class="track"
    class.aside={not play.seasons.has(track.season)}
    transform={plane.placed(track.from.cell, track.direction)}
    role="button"
    tabindex="-1"
    aria-label={words.track_name(track, play.herd.level.radius)}
    on.pointerdown={gestures.begin(:track(track), event)}
    on.click={gestures.click(:track(track), event)}
    on.keydown.enter={play.rub_out(track)}
  >
    if play.notice is some(notice) and notice.tracks.has(track) {
      <path class="glow" d="M0 0H{F64(track.distance) * plane.pitch}"/>
    }
    <Trail season={track.season} distance={track.distance}/>
  </g>
}

// Once the compass is set, a dot that still has to roll shows the two ways that it could go.
view Whiskers(season: Season) {
  wedge = play.board.marks.shown_wedge(season) else return

  for dot in play.board.dots key dot.cell {
    if dot.survey != season.start or play.board.marks.is_linked(dot, season) { continue }
    for direction in [wedge.first, wedge.second] {
      // It steps aside for a track, away from the other whisker.
      side = if direction == wedge.first { 1 } else { -1 }
      shift = if has_track_beside(dot, direction) { 34 * side } else { 0 }
      <path
        class="whisker {season.name}"
        d="M41 {shift - 8}l9 8l-9 8"
        transform={plane.placed(dot.cell, direction)}
      />
    }
  }
}

fn has_track_beside(dot: Dot, direction: Direction) -> Bool {
  next = dot.cell.moved(direction, 1)
  @tracks_in_play.any(track => track.covers(dot.cell) and track.covers(next))
}

// Marks the cells that the picked ball could have rolled to or from, going by the compass alone.
view Reach(dot: Dot, season: Season) {
  wedge = play.board.marks.shown_wedge(season)
  sign = if dot.survey == season.start { 1 } else { -1 }

  for direction in Direction.all {
    if wedge is some(shown) and not shown.has(direction) { continue }
    for steps in 1..=3 {
      cell = dot.cell.moved(direction, sign * steps)
      if hex.center.distance_to(cell) > play.herd.level.radius { continue }
      <circle class="reach {season.name}" r="43" transform="translate({middle_of(cell).text()})"/>
    }
  }
}

view MapDot(dot: Dot) {
  live is_ringed = play.notice is some(notice) and notice.dots.has(dot)
  live is_cited = play.notice is some(notice) and notice.clues.has(dot)

  <g
    id={keys.id_of(dot.cell)}
    class="dot"
    class.aside={not play.is_in_play(dot)}
    class.pointed-out={@is_ringed or @is_cited}
    transform="translate({middle_of(dot.cell).text()})"
    role="button"
    tabindex={if play.is_in_play(dot) { 0 } else { -1 }}
    aria-disabled={not play.is_in_play(dot)}
    aria-label={words.name_of(dot, play.herd.level.radius)}
    aria-pressed={play.picked_dot == dot}
    on.click={gestures.click(:dot(dot), event)}
    on.keydown={keys.press_key(dot, event)}
    on.pointerdown={gestures.begin(:dot(dot), event)}
    // This makes the dot keep the pointer, even off the map.
    on.pointermove={}
  >
    if @is_ringed { <circle class="ring" r="45"/> }
    if @is_cited {
      <path class="corners" d="M-47 -26V-47H-26M26 -47H47V-26M47 26V47H26M-26 47H-47V26"/>
    }
    // This shows the focus, so it has to lie over the ring.
    <circle class="halo" r="44"/>
    <g class="body"><Sighting dot={dot} tracks={@tracks_in_play}/></g>
  </g>
}
