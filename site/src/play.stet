// The game in hand, and the moves that a player makes in it.
import router
import storage

import ./address { HerdId }
import ./game { Game }
import ./hex { Wedge }
import ./hint_count
import ./notebook { Notebook }
import ./salvage { salvage }
import ./survey { Dot, Season, Track }
import ./upgrade { salvage_and_upgrade }
import ./words { Notice }

const storage_key = "moss-ball-herd"

live saved = storage.slot(
  storage_key,
  Notebook {},
  from_text: salvage_and_upgrade,
  on.outside_change: catch_up(),
)

pub live notebook = @saved.value

var game = Game.open(address.requested else @notebook.bookmark(), @notebook)
pub live herd = @game.herd
pub live puzzle = @game.puzzle
pub live board = @game.board
pub live is_solved = @board.is_solved()
pub live can_undo = @game.history.can_undo()
pub live can_redo = @game.history.can_redo()
pub live offered = @game.offered

// The dot that has been picked as one end of a track.
pub var picked_dot: Dot? = none
pub var notice: Notice? = if has_lost_marks() { words.lost_marks } else { none }

pub live hints_taken = hint_count.hints_taken(@notebook, @herd)

// The player can put one season aside, to see the other more clearly.
pub var only_season: Season? = none
pub live seasons = Season.all.filter(season => @only_season is none or @only_season == season)

// The address, the saved marks and the picked dot all go with the game.
tested claim address.requested is none or address.requested == @herd
tested claim @notebook.entry(@herd).restore(@board.spacing, @board.dots) == @board
tested claim if @picked_dot is some(dot) { @board.dots.has(dot) and is_in_play(dot) }

task follow_address {
  restart on address.requested

  match address.requested {
    some(wanted) => if wanted != @herd { open(wanted) }
    none => router.replace(@herd.href())
  }
}

fn open(wanted: HerdId) {
  @game = Game.open(wanted, @notebook)
  show_only(none)
}

fn save() {
  current = @game
  (now_open, marked) = (copy current.herd, copy current.board)
  @saved.change(it => it.write(now_open, marked))
}

fn catch_up() {
  if @game.catch_up(@notebook) { let_go() }
  if has_lost_marks() {
    let_go()
    @notice = words.lost_marks
  }
}

// The slot can't tell us this. It only keeps the notebook that was rescued, which looks like any
// other, and its `is_unreadable` is only true if nothing was. So this reads the text again, with no
// need to upgrade it. It stays true until the next save, which writes only what could be read.
fn has_lost_marks() -> Bool {
  Storage.get(:local, storage_key) is some(text) and salvage(text).has_lost_marks
}

// Opens a herd that's before or after this one, at the same level.
pub fn go_on(offset: Int) {
  if @herd.plus(offset) is some(next) { router.push(next.href()) }
}

pub fn tap(dot: Dot) {
  if not is_in_play(dot) { return }
  match copy @picked_dot {
    some(first) if first == dot => let_go()
    some(first) if first.survey != dot.survey => connect(first, dot)
    else => pick(dot)
  }
}

pub fn pick(dot: Dot) {
  let_go()
  @picked_dot = dot
}

pub fn let_go() {
  @picked_dot = none
  @notice = none
  @game.withdraw_hint()
}

// Makes one move, and saves it unless it fails.
fn change<E>(move: fn(edit Game) fails E) fails E {
  let_go()
  move(edit @game)
  save()
}

// Links two dots, given in either order, or unlinks them if they already have a track.
pub fn connect(one: Dot, other: Dot) {
  (from, to) = if Int(one.survey) < Int(other.survey) { (one, other) } else { (other, one) }
  if @board.marks.track_joining(from, to) is some(track) {
    rub_out(track)
    return
  }

  before = copy @board.marks
  change(it => it.link(from, to)) catch objection {
    @notice = words.refusal(objection, @board.spacing, from, to)
    return
  }

  track = @board.marks.track_joining(from, to) else panic("the new track is missing")
  shown = @board.marks.shown_wedge(track.season)
  sets_compass = shown is not none and shown != before.shown_wedge(track.season)

  // After a season's last track, it's otherwise more useful to hear what's left to do.
  if sets_compass or not @board.is_all_linked(track.season) {
    @notice = words.linked(track, sets_compass: sets_compass)
  }
}

pub fn rub_out(track: Track) {
  change(it => it.rub_out(track))
  @notice = words.rubbed_out
}

// Picks the wedge, or takes the pick back if it was already made. One that the tracks hold stays.
pub fn press_wedge(season: Season, wedge: Wedge) {
  if @board.marks.held_wedge(season) == wedge {
    let_go()
    @notice = words.held_by_tracks(season)
    return
  }

  if @board.marks.picked_wedge(season) == wedge {
    change(it => it.pick_wedge(season, none))
    return
  }

  count_before = @board.marks.tracks.size
  change(it => it.pick_wedge(season, wedge))
  @notice = words.wedge_picked(season, wedge, count_before - @board.marks.tracks.size)
}

pub fn ask_for_hint() {
  if @game.take_hint() is some(taken) {
    save()
    @notice = words.outcome(taken)
    return
  }

  hint = @game.offer_hint(@only_season else :thaw) else return
  @picked_dot = none
  @only_season = @only_season.map(_ => hint.season())
  @notice = words.nudge(hint, @board)
  now_open = copy @herd
  @saved.change(it => hint_count.count_hint(edit it, now_open, hint.move()))
}

pub fn clear() {
  change(it => it.clear())
  @notice = Notice { text: "The map is clear. Undo brings your marks back." }
}

pub fn undo() {
  let_go()
  if @game.undo() { save() }
}

pub fn redo() {
  let_go()
  if @game.redo() { save() }
}

pub fn show_only(season: Season?) {
  let_go()
  @only_season = season
}

pub fn is_in_play(dot: Dot) -> Bool { @seasons.any(season => season.has(dot)) }
