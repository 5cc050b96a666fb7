// Finds the decoys in a herd of the first four levels.
import ./herd { Herd }
import ./survey { Track }

// A decoy is a false track that still looks right to someone who knows the wedge.
pub fn decoys_in(herd: Herd) -> List<Track> {
  tracks = herd.tracks()
  var found = List<Track>()
  for track in tracks {
    wedge = if track.season == :thaw { herd.thaw } else { herd.frost }
    direction = if track.direction == wedge.first { wedge.second } else { wedge.first }
    for distance in 1..=3 {
      cell = track.from.cell.moved(direction, distance)
      owner = tracks.first_where(it => {
        it.season == track.season and (it.from.cell == cell or it.to.cell == cell)
      }) else continue

      if owner.to.cell == cell {
        found.push(Track { ..track, to: owner.to, direction, distance })
      }

      break
    }
  }

  found
}
