// The line that says what just happened, or else what to do next.
import ./advice { Job, next_job }
import ./play
import ./words { Notice }

live shown = play.notice else Notice { text: what_next() }

fn what_next() -> Text {
  match play.picked_dot?.survey {
    some(:april) => "Now pick the July dot that this ball became."
    some(:july) => "Now pick the April dot that it was, or the October dot that it became."
    some(:october) => "Now pick the July dot that this ball was."
    none => words_for(next_job(play.board, play.only_season else :thaw))
  }
}

fn words_for(job: Job) -> Text {
  match job {
    :begin => "Which dot became which? Set each compass the way the herd went, and drag "
      + "each dot to its partner in the next survey."
    :set_compass(season) =>
      "Set the compass for the {season.label}. Dots at the edge of the herd say the most."
    :link(season) => "Link each {season.start.label} dot to its {season.end.label} dot. "
      + "Start with one that has only one way to go."
    :look_again => "Some tracks are still missing. Try working back from where the balls stopped, or ask for a hint."
    :nothing => "Every ball is accounted for."
  }
}

pub view Guide() {
  <p class="guide {@shown.tone.name}" role="status">{@shown.text}</p>
}
