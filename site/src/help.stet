// The rules, in brief beside the map and with pictures in a dialog.
import icons { Icon }
import widgets/dialog
import widgets/shortcuts

import ./glacier { Grid }
import ./hex { Cell }
import ./pieces { Arrowhead, Sighting, Trail }
import ./plane { middle_of }
import ./rules
import ./survey { Distance, Dot, Spacing, Survey }
import ./tools

pub view RulesInBrief(spacing: Spacing) {
  <ul class="brief" aria-label="The rules in brief">
    <li>"A ball rolls 1 to 3 cells, in a straight line."</li>
    <li>"Each season, the whole herd uses two directions that are side by side."</li>
    match spacing {
      :apart => {
        <li>"A season's tracks never cross or touch."</li>
        <li>"A ball never shrinks."</li>
      }
      :tangled => {
        <li>"A ball may roll over a dot, but a season's tracks never cross or run together."</li>
        <li>"A ball never shrinks, from April to October."</li>
      }
    }
  </ul>
}

data Lesson { title: Text, text: Text, pairs: List<(Dot, Dot)>, is_wrong: Bool = false }

fn at(survey: Survey, q: Int, r: Int, size: Int? = none, pips: Distance? = none) -> Dot {
  Dot { cell: Cell { q, r }, survey, size, pips }
}

const lessons: List<Lesson> = [
  Lesson {
    title: "One dot becomes one dot",
    text: "Each ball was seen in April, July and October. In between, it rolled 1 to 3 cells straight.",
    pairs: [(at(:april, -2, 1), at(:july, 0, -1)), (at(:july, 0, -1), at(:october, 0, 2))],
  },
  Lesson {
    title: "The herd drifts together",
    text: "In each season, every ball takes one of two directions that are side by side.",
    pairs: [
      (at(:april, -2, 0), at(:july, 0, -2)),
      (at(:april, -1, 0), at(:july, 2, 0)),
      (at(:april, -1, 2), at(:july, 0, 1)),
    ],
  },
  Lesson {
    title: "Tracks never cross",
    text: "Outside Tangle, two tracks of one season can't share a cell. "
      + "A frost track may always cross a thaw track.",
    pairs: [(at(:april, -2, 0), at(:july, 1, 0)), (at(:april, -1, 1), at(:july, 1, -1))],
    is_wrong: true,
  },
  Lesson {
    title: "Use the clues",
    text: "A number is a size, and a ball never shrinks. Pips count the cells that a ball rolls next.",
    pairs: [
      (at(:april, -1, -1, size: 7), at(:july, 1, -1, size: 8)),
      (at(:april, -2, 1, pips: 3), at(:july, 1, 1)),
    ],
  },
]

const tangle_lessons: List<Lesson> = [
  Lesson {
    title: "A ball may roll over a dot",
    text: "It may pass where another ball starts or stops. Two tracks of one season only cross if "
      + "they share a start, an end or two cells, or both roll through the same cell.",
    pairs: [(at(:april, -2, 0), at(:july, 1, 0)), (at(:april, -1, 0), at(:july, -1, 2))],
  },
  Lesson {
    title: "Look ahead to October",
    text: "This July dot became a ball of 7 cm. A ball never shrinks, so the April ball of 9 cm "
      + "can't be the one that rolled there.",
    pairs: [
      (at(:april, -2, 2, size: 9), at(:july, 1, -1)),
      (at(:july, 1, -1), at(:october, 1, 1, size: 7)),
    ],
    is_wrong: true,
  },
]

pub view Help(on.close) {
  <dialog.Dialog class="help" aria-label="How to play" on.close={on.close()}>
    <header>
      <h2>"How to play"</h2>
      <button class="ghost icon" aria-label="Close" on.click={on.close()}>
        <Icon name={icons.x}/>
      </button>
    </header>
    <p>
      "On some glaciers, balls of moss called glacier mice creep over the ice in herds. "
      "Three surveys mapped this herd, but nobody wrote down which ball was which."
    </p>
    <Lessons shown={lessons}/>
    <p>
      "Link every dot. Drag from one dot to another, or tap one and then the other. "
      "To rub a track out, tap or click both of its ends, or the track itself. "
      "Pick a wedge on each compass, or let the tracks set it: they do once they go in two directions. "
      "Every herd has one answer, and you never need to guess, but don't trust the nearest dot."
    </p>
    <section aria-label="Tangle">
      <h3>"In Tangle, tracks may touch, and the clues decide"</h3>
      <Lessons shown={tangle_lessons}/>
    </section>
    <details>
      <summary>"Keyboard"</summary>
      <p>
        "The arrow keys go from dot to dot, and Enter picks one. Pick both ends of a track to rub it out."
      </p>
      <shortcuts.Sheet commands={tools.commands}/>
    </details>
  </dialog.Dialog>
}

view Lessons(shown: [Lesson]) {
  <div class="lessons">
    for lesson in shown key lesson.title {
      <figure>
        <Diagram lesson={lesson}/>
        <figcaption><strong>{lesson.title}</strong>" {lesson.text}"</figcaption>
      </figure>
    }
  </div>
}

view Diagram(lesson: Lesson) {
  live tracks = lesson.pairs.map(((from, to)) => {
    rules.track_between(from, to) catch _ { panic("a lesson's track breaks a rule") }
  })

  <svg viewBox={plane.view_box(2)} aria-hidden="true">
    <Grid radius={2}/>
    for i, track in @tracks key i {
      <g transform={plane.placed(track.from.cell, track.direction)}>
        <Trail season={track.season} distance={track.distance}/>
      </g>
    }
    for i, dot in lesson.pairs.flat_map(((from, to)) => [from, to]) key i {
      <g transform="translate({middle_of(dot.cell).text()})">
        <Sighting dot={dot} tracks={@tracks}/>
      </g>
    }
    for i, track in @tracks key i { <Arrowhead track={track} tracks={@tracks}/> }
    if lesson.is_wrong {
      <path class="forbidden" d="M36 0A36 36 0 1 0 -36 0A36 36 0 1 0 36 0M-25 -25L25 25"/>
    }
  </svg>
}
