// Counts the different hints that have been pointed out for a herd, in its entry of the notebook.
import ./address { HerdId }
import ./hints { HintedMove }
import ./notebook { Entry, Notebook, keeps_other_herds }

// Damaged storage may hold any count. A `where` would refuse it, but the herd's marks with it.
pub fn hints_taken(notebook: Notebook, herd: HerdId) -> Int {
  spec stored = notebook.entry(herd).hints_taken
  claim never panics
  claim result >= 0 and (result == stored or stored < 0)

  max(notebook.entry(herd).hints_taken, 0)
}

// A new hint adds one to the count, and one that has been seen before adds nothing.
pub fn count_hint(edit notebook: Notebook, herd: HerdId, move: HintedMove) {
  spec seen = old notebook.entry(herd).hints_seen
  claim never panics
  claim if seen.has(move) {
    identical(notebook, old notebook)
  } else {
    hints_taken(notebook, herd) == min(hints_taken(old notebook, herd) + 1, Int.max_value())
      and notebook.entry(herd).hints_seen == seen + [move]
  }

  claim notebook.entry(herd) == Entry {
    ..old notebook.entry(herd),
    hints_taken: notebook.entry(herd).hints_taken,
    hints_seen: notebook.entry(herd).hints_seen,
  }

  claim keeps_other_herds(old notebook, notebook, herd)

  if notebook.entry(herd).hints_seen.has(move) { return }
  count = hints_taken(notebook, herd).saturating_add(1)
  edit entry = notebook.entries.get_or_insert(herd.title(), Entry {})
  entry.hints_taken = count
  entry.hints_seen.push(move)
}
