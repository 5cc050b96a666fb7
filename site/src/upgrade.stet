// Brings up to date the games that earlier releases saved.
import ./address
import ./notebook { Entry, Notebook }
import ./salvage { salvage }
import ./setter { set_puzzle }

// Returns none if the text isn't a notebook at all.
pub fn salvage_and_upgrade(text: Str) -> Notebook? {
  var notebook = try salvage(text).notebook
  mark_solved(edit notebook)
  notebook
}

// Earlier releases didn't count a herd as solved until both wedges were picked, so they may have
// left one that's finished unmarked.
fn mark_solved(edit notebook: Notebook) {
  claim notebook.last_played == old notebook.last_played
  claim every title: Text {
    notebook.entries.get(title) == (old notebook.entries).get(title)
      .map(entry => Entry { ..entry, was_solved: entry.was_solved or is_finished(entry, title) })
  }

  for title, edit entry in notebook.entries {
    if not entry.was_solved and is_finished(entry, title) { entry.was_solved = true }
  }
}

fn is_finished(entry: Entry, title: Str) -> Bool {
  herd = address.titled(title) else return false

  // Setting a puzzle takes time, so it's only done for an entry that has enough links.
  if entry.links.size < 2 * herd.level.balls { return false }
  puzzle = set_puzzle(herd.level, herd.number)
  entry.restore(puzzle.spacing, puzzle.dots).is_solved()
}
