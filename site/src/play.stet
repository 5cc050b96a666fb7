// The game in hand, and the moves that a player makes in it.
import router
import storage
import extra/undo { History }

import ./address { HerdId }
import ./board { Board }
import ./hex { Drift }
import ./hints { Hint, hint_for }
import ./notebook { Notebook }
import ./setter { set_puzzle }
import ./survey { Dot, Season, Track }
import ./words { Notice }

live saved = storage.slot("moss-ball-herd", Notebook {}, on.outside_change: catch_up())
pub live notebook = @saved.value

pub var herd = address.requested else @notebook.bookmark()
pub var puzzle = set_puzzle(@herd.level, @herd.number)
pub var board = @notebook.entry(@herd).restore(@puzzle.dots)
pub live is_solved = @board.is_solved()
pub var history = History<Board>.new()

// The dot that has been picked as one end of a track.
pub var held: Dot? = none
pub var notice: Notice? = none

// The hint that has been pointed out, and that a second press would carry out.
pub var offered: Hint? = none
pub live hints_taken = @notebook.hints_taken(@herd)

// The player can put one season aside, to see the other more clearly.
pub var only_season: Season? = none
pub live seasons = Season.all.filter(season => @only_season is none or @only_season == season)

task follow_address {
  restart on address.requested

  match address.requested {
    some(wanted) => if wanted != @herd { open(wanted) }
    none => router.replace(@herd.href())
  }
}

fn open(wanted: HerdId) {
  @herd = wanted
  @puzzle = set_puzzle(wanted.level, wanted.number)
  @board = @notebook.entry(wanted).restore(@puzzle.dots)
  @history.clear()
  show_only(none)
}

fn save() {
  (now_open, marked) = (copy @herd, copy @board)
  @saved.change(it => it.write(now_open, marked))
}

// Takes in another tab's moves. Undo would erase them, so it starts afresh.
fn catch_up() {
  latest = @notebook.entry(@herd).restore(@puzzle.dots)
  if latest == @board { return }
  @board = latest
  @history.clear()
  let_go()
}

// Opens a herd that's before or after this one, at the same level.
pub fn go_on(offset: Int) {
  if @herd.plus(offset) is some(next) { router.push(next.href()) }
}

pub fn tap(dot: Dot) {
  if not is_in_play(dot) { return }
  match copy @held {
    some(first) if first == dot => let_go()
    some(first) if first.survey != dot.survey => connect(first, dot)
    else => hold(dot)
  }
}

pub fn hold(dot: Dot) {
  let_go()
  @held = dot
}

pub fn let_go() {
  @held = none
  @notice = none
  @offered = none
}

// Makes one move, which Undo can take back. If it fails, the board stays as it was.
fn change<E>(move: fn(edit Board) fails E) fails E {
  let_go()
  @history.change(edit @board, move)
  save()
}

// Links two dots, given in either order, or unlinks them if they already have a track.
pub fn connect(one: Dot, other: Dot) {
  (from, to) = if Int(one.survey) < Int(other.survey) { (one, other) } else { (other, one) }
  if @board.marks.track_joining(from, to) is some(track) {
    erase(track)
    return
  }

  change(it => it.link(from, to)) catch objection {
    @notice = words.refusal(objection, from, to)
    return
  }

  track = @board.marks.track_joining(from, to) else panic("the new track is missing")

  // After a season's last track, it's more useful to hear what's left to do.
  if not @board.is_all_linked(track.season) { @notice = words.linked(track) }
}

pub fn erase(track: Track) {
  change(it => it.unlink(track))
  @notice = words.rubbed_out
}

// Sets a season's compass, or clears it if it already points that way.
pub fn steer(season: Season, drift: Drift) {
  if @board.marks.drift(season) == drift {
    change(it => it.set_drift(season, none))
    return
  }

  count_before = @board.marks.tracks.size
  change(it => it.set_drift(season, drift))
  @notice = words.steered(season, drift, count_before - @board.marks.tracks.size)
}

pub fn ask_for_hint() {
  if copy @offered is some(hint) {
    change(it => hint.apply(edit it))
    @notice = words.outcome(hint)
    return
  }

  hint = hint_for(@puzzle, @board, @only_season else :thaw) else return
  show_only(@only_season.map(_ => hint.season()))
  @offered = hint
  @notice = words.nudge(hint, @board)
  now_open = copy @herd
  @saved.change(it => it.count_hint(now_open))
}

pub fn clear() {
  change(it => it = Board(it.dots))
  @notice = Notice { text: "The map is clear. Undo brings your marks back." }
}

pub fn undo() {
  let_go()
  if @history.undo(edit @board) { save() }
}

pub fn redo() {
  let_go()
  if @history.redo(edit @board) { save() }
}

pub fn show_only(season: Season?) {
  let_go()
  @only_season = season
}

pub fn is_in_play(dot: Dot) -> Bool { @seasons.any(season => season.has(dot)) }
