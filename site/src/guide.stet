// The line that says what just happened, or else what to do next.
import ./play
import ./survey { Marks, Season }
import ./words { Notice }

live shown = play.notice else Notice { text: advice() }

fn advice() -> Text {
  match play.held?.survey {
    some(:april) => "Now pick the July dot that this ball became."
    some(:july) => "Now pick the April dot that it was, or the October dot that it became."
    some(:october) => "Now pick the July dot that this ball was."
    none => next_job()
  }
}

fn next_job() -> Text {
  marks = play.board.marks
  if marks == Marks {} {
    return "Which dot became which? Set each compass the way the herd went, and drag "
      + "each dot to its partner in the next survey."
  }

  for season in play.seasons + Season.all {
    if marks.compass(season) is none {
      return "Set the compass for the {season.label}. Dots at the edge of the herd say the most."
    }

    if not play.board.is_all_linked(season) {
      return "Link each {season.start.label} dot to its {season.end.label} dot. "
        + "Start with one that has only one way to go."
    }
  }

  "Every ball is accounted for."
}

pub view Guide() {
  <p class="guide {@shown.tone.name}" role="status">{@shown.text}</p>
}
