// What's kept in the browser between visits.
import json { Json }

import ./address { HerdId }
import ./board { Board }
import ./hex { Drift }
import ./setter { Level }
import ./survey { Dot }

// One herd's marks. A link is two positions in the puzzle's list of dots.
pub data Entry {
  links: List<(Int, Int)> = [],
  thaw: Text? = none,
  frost: Text? = none,
  hints_taken: Int = 0,
  was_solved: Bool = false,
}

// The entries are keyed by title, such as "Trek 12".
pub data Notebook { entries: Map<Text, Entry> = Map(), last_played: Text = "" }

Entry is Json
Notebook is Json

pub fn Notebook.entry(self, herd: HerdId) -> Entry { @entries.get(herd.title()) else Entry {} }

// A herd stays solved even if its marks are cleared afterward.
pub fn Notebook.write(edit self, herd: HerdId, board: Board) {
  @entries[herd.title()] = Entry {
    links: board.marks.tracks.filter_map(track => {
      (try board.dots.find(track.from), try board.dots.find(track.to))
    }),
    thaw: board.marks.thaw.map(drift => Text(drift.name)),
    frost: board.marks.frost.map(drift => Text(drift.name)),
    hints_taken: @entry(herd).hints_taken,
    was_solved: board.is_solved() or @entry(herd).was_solved,
  }

  @last_played = herd.title()
}

pub fn Notebook.count_hint(edit self, herd: HerdId) {
  @entries.get_or_insert(herd.title(), Entry {}).hints_taken += 1
}

// The marks are made again, move by move, so one that's damaged or breaks a rule is left out.
pub fn Entry.restore(self, dots: [Dot]) -> Board {
  claim result.dots == dots

  var board = Board(dots)
  board.set_drift(:thaw, Drift.from_name(@thaw else ""))
  board.set_drift(:frost, Drift.from_name(@frost else ""))
  for (from, to) in @links {
    board.link(dots.get(from) else continue, dots.get(to) else continue) catch _ { continue }
  }

  board
}

pub fn Notebook.first_unsolved(self, level: Level) -> HerdId {
  var herd = HerdId { level, number: 1 }
  while @entry(herd).was_solved { herd = herd.plus(1) else break }

  herd
}

// Where a visit to the bare address begins.
pub fn Notebook.bookmark(self) -> HerdId {
  (label, number) = @last_played.cut(' ')
  herd = address.parse(label.lower_ascii(), number) else return address.first_herd
  if @entry(herd).was_solved { @first_unsolved(herd.level) } else { herd }
}
