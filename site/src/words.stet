// What the page says about dots and moves.
import ./board { Board }
import ./clues
import ./hex { Wedge }
import ./hints { Hint }
import ./rules { Objection }
import ./survey { Dot, Season, Spacing, Track, Width }

// Rows are counted from the top, and cells from the left end of their row.
fn place_of(dot: Dot, radius: Int) -> Text {
  row = dot.cell.r + radius + 1
  column = dot.cell.q + radius + min(dot.cell.r, 0) + 1
  "{dot.survey.label}, row {row}, cell {column}"
}

pub fn track_name(track: Track, radius: Int) -> Text {
  "Track from {place_of(track.from, radius)} to {place_of(track.to, radius)}"
}

pub fn name_of(dot: Dot, radius: Int) -> Text {
  var name = place_of(dot, radius)
  if dot.size is some(size) { name.add(", {size} cm") }
  if dot.pips is some(pips) { name.add(", rolls {pips}") }
  name
}

// What to tell the player, and what to point out on the map meanwhile.
pub data Notice {
  text: Text,
  tone: Tone = :plain,
  dots: List<Dot> = [],
  tracks: List<Track> = [],
  // These dots are pointed out for their clues, and in another way than `dots` are.
  clues: List<Dot> = [],
}

pub type Tone = plain | refusal | hint

pub const rubbed_out = Notice { text: "Track rubbed out." }
pub const lost_marks = Notice { text: "Some of your saved marks couldn't be read.", tone: :refusal }

fn cells(count: Int) -> Text { count.with_noun("cell", "cells") }

pub fn linked(track: Track, sets_compass: Bool = false) -> Notice {
  var text = "Linked: {cells(track.distance)} {track.direction.label} in the {track.season.label}."
  if sets_compass { text.add(" That sets the compass.") }
  Notice { text }
}

pub fn wedge_picked(season: Season, wedge: Wedge, tracks_lost: Int) -> Notice {
  var text = "In the {season.label}, you have the herd going {wedge.label()}."
  if tracks_lost > 0 {
    text.add(" That rubbed out {tracks_lost.with_noun("track", "tracks")} going another way.")
  }

  Notice { text }
}

pub fn held_by_tracks(season: Season) -> Notice {
  Notice { text: "The {season.label}'s compass stays as it is, since the tracks hold it there." }
}

// Says where to look, without giving the move away.
pub fn nudge(hint: Hint, board: Board) -> Notice {
  var notice = Notice { text: nudge_text(hint), tone: :hint }
  match hint {
    :wrong_compass(_) => {}
    :wrong_track(track) => notice.tracks = [track]
    :step(:pick_wedge(season, _)) => notice.dots = hints.witnesses(board, season)
    :step(:link(track, dot)) => {
      notice.dots = [dot]
      if board.spacing == :tangled {
        notice.clues = clues.ruling_out_partners(board, dot, track.season)
      }
    }
  }

  if not notice.clues.is_empty() {
    notice.text.add(" The clues in purple corners rule out the rest.")
  }

  notice
}

fn nudge_text(hint: Hint) -> Text {
  season = hint.season()
  (start, end) = (season.start.label, season.end.label)
  match hint {
    :wrong_compass(_) =>
      "Your compass for the {season.label} is wrong. The herd didn't go that way."
    :wrong_track(_) => "The glowing track keeps the rules, but it isn't where that ball went."
    :step(:pick_wedge(_, _)) =>
      "Only one wedge of the {season.label}'s compass gives every ringed dot a partner."
    :step(:link(track, dot)) if dot == track.from =>
      "The ringed {start} dot has only one {end} dot that it could have become."
    :step(:link(_, _)) => "The ringed {end} dot has only one {start} dot that it could have been."
  }
}

// Says what a hint has just done.
pub fn outcome(hint: Hint) -> Notice {
  match hint {
    :wrong_compass(season) => Notice { text: "The compass for the {season.label} is clear again." }
    :wrong_track(_) => rubbed_out
    :step(:pick_wedge(season, wedge)) => wedge_picked(season, wedge, 0)
    // A hint's track never sets a compass, since the wedge would have been forced and hinted first.
    :step(:link(track, _)) => Notice { ..linked(track), tracks: [track] }
  }
}

pub fn refusal(objection: Objection, spacing: Spacing, from: Dot, to: Dot) -> Notice {
  var notice = Notice { text: reason(objection), tone: :refusal, dots: [from, to] }
  match objection {
    :shrinks(earlier, later) if spacing == :tangled => notice.dots = [earlier, later]
    :runs_over(dot) => notice.dots = [dot]
    :crosses(other) | :strays_from(other) => notice.tracks = [other]
    else => {}
  }

  notice
}

fn reason(objection: Objection) -> Text {
  match objection {
    :unknown_dot => "That dot isn't on this map."
    :not_next_survey => "A track joins one survey to the next: April to July, or July to October."
    :not_straight => "A ball rolls in a straight line, and those two dots aren't on one."
    :too_far(distance) => "That's {cells(distance)}, and a ball rolls 3 at most."
    :wrong_distance(pips, distance) => "That ball rolled exactly {cells(pips)}, and not {distance}."
    :shrinks(earlier, later) =>
      "A ball never shrinks, so {size_of(earlier)} cm can't become {size_of(later)} cm."
    :off_picked_wedge(wedge) => "Your compass has the herd going {wedge.label()} in that season."
    :runs_over(_) => "Another ball's dot is in the way, so their tracks would cross."
    :crosses(_) => "That would cross another track of the same season."
    :strays_from(other) =>
      "Another track goes {other.direction.label}, and a season's two directions are side by side."
  }
}

fn size_of(measured: Dot) -> Width { measured.size else panic("an unmeasured ball shrank") }
