// Turns taps and drags on the map into moves.
import browser

import ./keys
import ./plane { Point, middle_of }
import ./play
import ./survey { Dot }
import ./targets { Target, aim_of, dot_near, on_map }

// A press lasts from when a pointer comes down until the click that follows it. If it has an `aim`,
// that counts in place of whatever the browser sends the click to.
data Press { aim: Target? = none, stage: Stage = :tap }

type Stage =
  // The click will make a move. This is also the stage between presses.
  | tap
  // The pointer is down on a dot in play, so the tap may yet become a drag.
  | on_dot(Grip)
  | drag(grip: Grip, to: Point)
  // The click will do nothing, since the press was a drag or was called off.
  | spent

data Grip { dot: Dot, pointer: Int, start_on_screen: Point }

// How many pixels a finger or a mouse may slip during a tap.
const slip = 8.0

var press = Press {}

// The line from the picked dot to the pointer. Anything that lets go of the dot ends the drag too.
pub live tether = if @press.stage is :drag(grip, to) and play.picked_dot == grip.dot {
  some((middle_of(grip.dot.cell), to))
} else {
  none
}

// The pressed dot may leave the map while the button is down, and then no release is heard.
task forget_press {
  restart on play.herd, play.seasons, play.is_solved

  @press = Press {}
}

// A second finger makes a pinch, even if it's off the map. The browser tells of a finger's touch
// after its press, so this also calls off any press that the new finger has just begun.
task heed_pinches {
  document.on_touchstart(event => if event.touches.size > 1 { cancel() })
  await until false
}

pub fn begin(sent_to: Target, event: PointerEvent) {
  aim = aim_of(event)
  stage: Stage = match aim else sent_to {
    :dot(dot) if event.button == 0 and play.is_in_play(dot) =>
      :on_dot(Grip { dot, pointer: event.id, start_on_screen: on_screen(event) })
    else => :tap
  }

  replace_press(Press { aim, stage })
}

pub fn cancel() { replace_press(Press { stage: :spent }) }

// A drag that's cut short lets go of its dot, but a dot that was tapped stays picked.
fn replace_press(next: Press) {
  if @press.stage is :drag(_, _) { play.let_go() }
  @press = next
}

pub fn follow(event: PointerEvent) {
  grip = grip_of(event) else return
  to = on_map(event)

  // A drag begins once the pointer has moved, and is off its dot. It takes both, since a tap on a
  // dot's edge can slip into the next cell.
  if @press.stage is :on_dot(_) {
    has_moved = on_screen(event).distance_to(grip.start_on_screen) > slip
    if not has_moved or dot_near(to) == grip.dot { return }
    play.pick(grip.dot)
  }

  @press.stage = :drag(grip, to)
}

pub fn finish(event: PointerEvent) {
  if grip_of(event) is none { return }
  follow(event)
  :drag(grip, to) = copy @press.stage else {
    @press.stage = :tap
    return
  }

  // The browser even follows a drag with a click.
  @press.stage = :spent
  if play.picked_dot != grip.dot { return }
  match dot_near(to) {
    some(end) if end != grip.dot => play.connect(grip.dot, end)
    else => play.let_go()
  }
}

pub fn click(sent_to: Target, event: PointerEvent) {
  // A screen reader's click comes with no press, and the last press may have had no click.
  ended = if event.click_count == 0 { Press {} } else { copy @press }

  // A pointer that's still down on a dot carries on.
  @press.aim = none
  if @press.stage is :spent { @press.stage = :tap }

  if ended.stage is :spent { return }
  match ended.aim else sent_to {
    :dot(dot) => play.tap(dot)
    :track(track) => play.rub_out(track)
    :ice => play.let_go()
  }

  // The browser gave the focus to its own choice.
  if ended.aim is some(:dot(dot)) { keys.focus(dot.cell) }
}

// Returns none unless the event is from the pointer that's down on a dot.
fn grip_of(event: PointerEvent) -> Grip? {
  match @press.stage {
    :on_dot(grip) | :drag(grip, _) if grip.pointer == event.id => grip
    else => none
  }
}

fn on_screen(event: PointerEvent) -> Point { Point { x: event.client_x, y: event.client_y } }
