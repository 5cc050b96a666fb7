// A season's card, with the compass on which the player sets the herd's two directions.
import ./hex { Direction, Wedge }
import ./legend { Swatch }
import ./plane { Point, degrees_of, polar }
import ./play
import ./survey { Season }

pub view SeasonCard(season: Season) {
  live wedge = play.board.marks.shown_wedge(season)
  live drawn = play.board.marks.tracks.count(track => track.season == season)

  <section class="season {season.name}" aria-label="The {season.label}">
    <Compass season={season} shown={@wedge}/>
    <div class="facts">
      <h2>"The {season.label}"</h2>
      <p class="span">
        <Swatch survey={season.start}/>
        "{season.start.label} to "
        <Swatch survey={season.end}/>
        {season.end.label}
      </p>
      <p class="heading" class.unset={@wedge is none}>
        if @wedge is some(wedge) {
          {capitalized(wedge.label())}
        } else {
          "Which way? Pick a wedge."
        }
      </p>
      <progress max={play.herd.level.balls} value={@drawn} aria-hidden="true"></progress>
      <p class="tally">"{@drawn} of {play.herd.level.balls} tracks"</p>
    </div>
  </section>
}

fn capitalized(text: Str) -> Text { text[..1].upper_ascii() + text[1..] }

fn tip_of(direction: Direction, length: F64) -> Point { polar(F64(degrees_of(direction)), length) }

view Compass(season: Season, shown: Wedge?) {
  <svg
    class="compass"
    viewBox="-100 -92 200 184"
    role="group"
    aria-label="Compass for the {season.label}"
  >
    for wedge in Wedge.all {
      <path
        class="wedge"
        d={plane.outline([
          Point { x: 0.0, y: 0.0 },
          tip_of(wedge.first, 74.0),
          tip_of(wedge.second, 74.0),
        ])}
        role="button"
        tabindex="0"
        aria-label="In the {season.label}, {wedge.label()}"
        aria-pressed={shown == wedge}
        on.click={play.press_wedge(season, wedge)}
        on.keydown.enter.prevent={if not event.repeat { play.press_wedge(season, wedge) }}
        on.keydown.space.prevent={if not event.repeat { play.press_wedge(season, wedge) }}
      />
    }
    for direction in Direction.all {
      <path
        class="needle"
        class.lit={shown is some(wedge) and wedge.has(direction)}
        d="M0 0H88m-12 -10l13 10l-13 10"
        transform="rotate({degrees_of(direction)})"
      />
    }
    <circle class="hub" r="9"/>
  </svg>
}
