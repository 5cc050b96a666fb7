// The line that says what just happened, or else what to do next.
import ./play
import ./words { Notice }

live shown = play.notice else Notice { text: advice() }

fn advice() -> Text {
  match play.held?.survey {
    some(:april) => "Now pick the July dot that this ball became."
    some(:july) => "Now pick the April dot that it was, or the October dot that it became."
    some(:october) => "Now pick the July dot that this ball was."
    none => "Which dot became which? Pick a dot, and then its partner in the next survey."
  }
}

pub view Guide() {
  <p class="guide {@shown.tone.name}" role="status">{@shown.text}</p>
}
