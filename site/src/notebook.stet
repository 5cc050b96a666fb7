// What's kept in the browser between visits: an entry for each herd, and the last that was played.
import json { Json }

import ./address { HerdId }
import ./board { Board }
import ./hex { Cell, Wedge }
import ./hints { HintedMove }
import ./rules
import ./setter { Level, set_puzzle }
import ./survey { Dot, Marks, Spacing, Track }

// One herd's marks. A link is two positions in the puzzle's list of dots.
pub data Entry {
  links: List<(Int, Int)> = [],
  thaw: Text? = none,
  frost: Text? = none,
  // This can be more than those in `hints_seen`, which the first release didn't keep.
  hints_taken: Int = 0,
  hints_seen: List<HintedMove> = [],
  was_solved: Bool = false,
}

// The entries are keyed by title, such as "Trek 12".
pub data Notebook { entries: Map<Text, Entry> = Map(), last_played: Text = "" }

Entry is Json
Notebook is Json

pub fn Notebook.entry(self, herd: HerdId) -> Entry { @entries.get(herd.title()) else Entry {} }

// A herd stays solved even if its marks are cleared afterward.
pub fn Notebook.write(edit self, herd: HerdId, board: Board) {
  // A board is only ever saved under its own herd's name.
  proved require set_puzzle(herd.level, herd.number).is_on(board)
  claim never panics
  claim @entry(herd).records(board) and @last_played == herd.title()
  claim @entry(herd).was_solved == (old @entry(herd).was_solved or board.is_solved())
  claim @entry(herd).hints_taken == old @entry(herd).hints_taken
  claim @entry(herd).hints_seen == old @entry(herd).hints_seen
  claim keeps_other_herds(old self, self, herd)

  @entries[herd.title()] = Entry {
    ..@entry(herd),
    links: board.marks.tracks.map(
      track => (position(board.dots, track.from), position(board.dots, track.to))
    ),
    thaw: board.marks.thaw.map(wedge => Text(wedge.name)),
    frost: board.marks.frost.map(wedge => Text(wedge.name)),
    was_solved: board.is_solved() or @entry(herd).was_solved,
  }

  @last_played = herd.title()
}

fn position(dots: [Dot], dot: Dot) -> Int {
  dots.find(dot) else panic("a track ends at a dot that isn't on the board")
}

pub spec fn keeps_other_herds(before: Notebook, after: Notebook, herd: HerdId) -> Bool {
  every other: HerdId { other == herd or after.entry(other) == before.entry(other) }
}

// A mark that's damaged or breaks a rule is left out.
pub fn Entry.restore(self, spacing: Spacing, dots: [Dot]) -> Board {
  // The exceptions only do sums on the dots' cells, which never come from storage.
  claim never panics except [
    Cell.distance_to,
    prelude.Int.abs,
    Cell.direction_to,
    Cell.moved,
    Track.covers,
  ]
  claim terminates
  claim result.is_of(spacing, dots)
  claim every board: Board {
    if board.is_of(spacing, dots) and @records(board) { result == board }
  }

  Board.redrawn(spacing, dots, Marks {
    tracks: @links.filter_map(link => track_at(dots, link)),
    thaw: Wedge.from_name(@thaw else ""),
    frost: Wedge.from_name(@frost else ""),
  })
}

fn track_at(dots: [Dot], link: (Int, Int)) -> Track? {
  rules.track_between(try dots.get(link.0), try dots.get(link.1)) catch _ { return none }
}

// Whether the entry holds just this board's marks.
pub spec fn Entry.records(self, board: Board) -> Bool {
  Wedge.from_name(@thaw else "") == board.marks.thaw
    and Wedge.from_name(@frost else "") == board.marks.frost
    and @links.size == board.marks.tracks.size
    and every at, track in board.marks.tracks {
      board.dots.get(@links[at].0) == track.from and board.dots.get(@links[at].1) == track.to
    }
}

pub fn Notebook.first_unsolved(self, level: Level) -> HerdId {
  claim never panics
  claim terminates
  claim result.level == level and (not @entry(result).was_solved or result.plus(1) is none)
  claim every skipped: HerdId {
    if skipped.level == level and skipped.number < result.number { @entry(skipped).was_solved }
  }

  var herd = HerdId { level, number: 1 }
  while @entry(herd).was_solved { herd = herd.plus(1) else break }

  herd
}

// Where a visit to the bare address begins.
pub fn Notebook.bookmark(self) -> HerdId {
  claim never panics
  claim every herd: HerdId {
    if @last_played == herd.title() {
      result == if @entry(herd).was_solved { @first_unsolved(herd.level) } else { herd }
    }
  }

  herd = address.titled(@last_played) else return address.first_herd
  if @entry(herd).was_solved { @first_unsolved(herd.level) } else { herd }
}
