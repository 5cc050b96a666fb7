// Chooses the clues for the first four levels, each of which rules out a decoy.
import random { Rng }

import ./herd { Clue, Herd }
import ./survey { Track }

// Returns none if the herd has no use for that many.
pub fn choose_clues(edit rng: Rng, herd: Herd, size_pairs: Int, pips: Int) -> List<Clue>? {
  sizes = herd.choose_sizes(edit rng)
  var decoys = decoys_in(herd), size_clues = List<Clue>(), pips_clues = List<Clue>()
  rng.shuffle(edit decoys)
  for decoy in decoys {
    (from, to) = (decoy.from.cell, decoy.to.cell)
    pair: List<Clue> = [:size(from, sizes[from]), :size(to, sizes[to])]
    truth = try herd.tracks().first_where(track => track.from == decoy.from)
    is_unmeasured = not pair.any(clue => size_clues.has(clue))
    if size_clues.size < 2 * size_pairs and is_unmeasured and sizes[to] < sizes[from] {
      size_clues.extend(pair)
    } else if pips_clues.size < pips and truth.distance != decoy.distance {
      pips_clues.push(:pips(from, truth.distance))
    }
  }

  if size_clues.size < 2 * size_pairs or pips_clues.size < pips { return none }
  size_clues + pips_clues
}

// A decoy is a false track that still looks right to someone who knows the wedge.
pub fn decoys_in(herd: Herd) -> List<Track> {
  tracks = herd.tracks()
  var found = List<Track>()
  for track in tracks {
    wedge = if track.season == :thaw { herd.thaw } else { herd.frost }
    direction = if track.direction == wedge.first { wedge.second } else { wedge.first }
    for distance in 1..=3 {
      cell = track.from.cell.moved(direction, distance)
      owner = tracks.first_where(it => {
        it.season == track.season and (it.from.cell == cell or it.to.cell == cell)
      }) else continue

      if owner.to.cell == cell {
        found.push(Track { ..track, to: owner.to, direction, distance })
      }

      break
    }
  }

  found
}
