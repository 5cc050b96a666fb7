// What takes the place of the guide once a herd is solved.
import icons { Icon }

import ./parade
import ./play
import ./setter { count_misleading }
import ./survey { Season, Survey }

const month_names: List<Text> = ["April", "May", "June", "July", "August", "September", "October"]

pub view Ending() {
  live tracks = play.board.marks.tracks
  live misled = Season.all.sum(season => count_misleading(play.puzzle, season))
  live help = if play.hints_taken == 0 {
    "no hints"
  } else {
    play.hints_taken.with_noun("hint", "hints")
  }

  <section class="ending" aria-label="Result">
    <h2 tabindex="-1" autofocus>"You found the herd!"</h2>
    <p>
      "All {play.herd.level.balls} balls are tracked, with {@help}. "
      "Going by the nearest dot would have got at least {@misled} "
      "of these {@tracks.size} tracks wrong."
    </p>
    <Timeline/>
    <footer>
      <button on.click={play.clear()}>"Start over"</button>
      <button class="primary" disabled={play.herd.plus(1) is none} on.click={play.go_on(1)}>
        "Next herd"<Icon name={icons.arrow_right}/>
      </button>
    </footer>
  </section>
}

view Timeline() {
  <div class="timeline">
    <button class="icon" aria-label="Watch again" data-tip="Watch again" on.click={parade.replay()}>
      <Icon name={icons.play}/>
    </button>
    <input
      type="range"
      aria-label="Month"
      aria-valuetext={month_names[parade.months.round().to_int_clamped(0, 6)]}
      min="0"
      max={parade.last_month}
      step="any"
      value={parade.months}
      on.input={parade.scrub(value)}
    />
    <div class="ticks" aria-hidden="true">
      for survey in Survey.all { <span>{survey.label}</span> }
    </div>
  </div>
}
