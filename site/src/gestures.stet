// Turns taps and drags on the map into moves.
import browser

import ./keys
import ./plane { Point, middle_of }
import ./play
import ./survey { Dot }
import ./targets { Target, aim_of, dot_near, on_map }

// A press becomes a drag once the pointer has moved, and is off its dot. It takes both, since a tap
// on a dot's edge can slip into the next cell.
data Press { dot: Dot, pointer: Int, start_on_screen: Point, at: Point, is_drag: Bool = false }

// How many pixels a finger or a mouse may slip during a tap.
const slip = 8.0

var press: Press? = none

// What to make of the click that ends a press. The browser even follows a drag with one.
type Click = as_sent | meant_for(Target) | spent

var next_click = Click.as_sent

// The line from the picked dot to the pointer. Anything that lets go of the dot ends the drag too.
pub live tether = if @press is some(press) and press.is_drag and play.picked_dot == press.dot {
  some((middle_of(press.dot.cell), press.at))
} else {
  none
}

// The pressed dot may leave the map while the button is down, and then no release is heard.
task forget_press {
  restart on play.herd, play.seasons, play.is_solved

  @press = none
  @next_click = :as_sent
}

// A second finger makes a pinch, even if it's off the map. The browser tells of a finger's touch
// after its press, so this also calls off any press that the new finger has just begun.
task heed_pinches {
  document.on_touchstart(event => if event.touches.size > 1 { cancel() })
  await until false
}

pub fn begin(target: Target, event: PointerEvent) {
  cancel()
  aim = aim_of(event)
  @next_click = if aim is some(touched) { :meant_for(touched) } else { :as_sent }
  :dot(dot) = (aim else target) else return
  if event.button != 0 or not play.is_in_play(dot) { return }
  @press = Press {
    dot,
    pointer: event.id,
    start_on_screen: on_screen(event),
    at: middle_of(dot.cell),
  }
}

fn on_screen(event: PointerEvent) -> Point { Point { x: event.client_x, y: event.client_y } }

pub fn follow(event: PointerEvent) {
  var moved = @press else return
  if event.id != moved.pointer { return }
  moved.at = on_map(event)
  has_moved = on_screen(event).distance_to(moved.start_on_screen) > slip
  if not moved.is_drag and has_moved and dot_near(moved.at) != moved.dot {
    moved.is_drag = true
    play.pick(moved.dot)
  }

  @press = moved
}

pub fn finish(event: PointerEvent) {
  if @press?.pointer != event.id { return }
  follow(event)
  ended = @press.take() else return
  if not ended.is_drag { return }
  @next_click = :spent
  if play.picked_dot != ended.dot { return }
  match dot_near(ended.at) {
    some(target) if target != ended.dot => play.connect(ended.dot, target)
    else => play.let_go()
  }
}

pub fn cancel() {
  @next_click = :spent
  if @press.take() is some(ended) and ended.is_drag { play.let_go() }
}

pub fn click(target: Target, event: PointerEvent) {
  // A screen reader's click may come with no press, and the last press may have had no click.
  if event.click_count == 0 { @next_click = :as_sent }
  match replace(edit @next_click, :as_sent) {
    :as_sent => tap(target)
    :meant_for(touched) => {
      tap(touched)
      if touched is :dot(dot) { keys.focus(dot.cell) }
    }
    :spent => {}
  }
}

fn tap(target: Target) {
  match target {
    :dot(dot) => play.tap(dot)
    :track(track) => play.rub_out(track)
    :ice => play.let_go()
  }
}
