// Shows that some dots can be linked in more than one way, where tracks may touch. A search
// proposes the ways, and a board has to accept them.
import ./board { Board }
import ./deduce
import ./hex { Wedge }
import ./laws
import ./rules
import ./survey { Dot, Marks, Season, Track }

// One way to link a season's dots.
pub data Linking { wedge: Wedge, tracks: List<Track> }

// Every way to link the season, whatever happens in the other.
pub fn linkings(dots: [Dot], season: Season) -> List<Linking> {
  board = Board(:tangled, dots)
  choices =
    dots.filter(dot => dot.survey == season.start).map(dot => deduce.options(board, dot, season))
  Wedge.all.flat_map(wedge => {
    one_of_each(choices.map(tracks => tracks.filter(track => wedge.has(track.direction))))
      .map(tracks => Linking { wedge, tracks })
  })
}

// Every way to take one track from each list, with no two that cross.
fn one_of_each(choices: [List<Track>]) -> List<List<Track>> {
  var found: List<List<Track>> = [[]]

  // Taking the short lists first keeps the search small.
  for choice in choices.sorted_by(tracks => tracks.size) {
    found = found.flat_map(taken => {
      choice
        .filter(track => not taken.any(other => track.crosses(other, :tangled)))
        .map(track => taken + [track])
    })
  }

  found
}

// Every way to link both seasons in which no ball shrinks from April to October.
pub fn answers(dots: [Dot]) -> List<Marks> {
  frosts = linkings(dots, :frost)
  linkings(dots, :thaw).flat_map(thaw => {
    frosts
      .filter(frost => {
        thaw.tracks.all(a => frost.tracks.all(b => rules.conflict(:tangled, a, b) is none))
      })
      .map(frost => {
        Marks { tracks: thaw.tracks + frost.tracks, thaw: thaw.wedge, frost: frost.wedge }
      })
  })
}

pub fn has_two_linkings(dots: [Dot], season: Season) -> Bool {
  claim if result { laws.has_two_linkings(:tangled, dots, season) }

  proposed = linkings(dots, season).map(linking => Marks { tracks: linking.tracks })
  (one, other) = two_boards(dots, proposed) else return false
  one.is_all_linked(season)
    and other.is_all_linked(season)
    and one.marks.tracks.any(track => track.season == season and not other.marks.tracks.has(track))
}

pub fn has_two_answers(dots: [Dot]) -> Bool {
  claim if result { laws.has_two_answers(:tangled, dots) }

  (one, other) = two_boards(dots, answers(dots)) else return false
  one.is_solved_by_picks()
    and other.is_solved_by_picks()
    and one.marks.tracks.any(track => not other.marks.tracks.has(track))
}

// Draws two of the proposals that differ in their tracks, and not just in a compass.
fn two_boards(dots: [Dot], proposed: [Marks]) -> (Board, Board)? {
  claim if result is some((one, other)) {
    one.is_of(:tangled, dots) and other.is_of(:tangled, dots)
  }

  first = try proposed.first()
  second = try proposed.first_where(marks => not marks.tracks.all(it => first.tracks.has(it)))
  (Board.redrawn(:tangled, dots, first), Board.redrawn(:tangled, dots, second))
}
