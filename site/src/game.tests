import ./hint_count { count_hint }
import ./notebook { Entry }

type Move =
  | link(dot: u8, choice: u8)
  | rub_out(choice: u8)
  | pick_wedge(Season, Wedge?)
  | clear
  | hint
  | undo
  | redo

fn make(edit game: Game, move: Move) {
  match move {
    :link(at, choice) => {
      dot = copy game.board.dots[Int(at) % game.board.dots.size]
      season = if dot.survey == :april { Season.thaw } else { Season.frost }

      // These are the dot's tracks on a bare board, so some replace a track and some are refused.
      tracks = deduce.options(Board(game.board.spacing, game.board.dots), dot, season)
      track = tracks[Int(choice) % tracks.size]
      game.link(track.from, track.to) catch _ { return }
    }
    :rub_out(choice) => if game.board.marks.tracks.get(Int(choice) % 3) is some(track) {
      game.rub_out(copy track)
    }
    :pick_wedge(season, wedge) => game.pick_wedge(season, wedge)
    :clear => game.clear()
    :hint => _ = game.take_hint() else game.offer_hint(:thaw)
    :undo => _ = game.undo()
    :redo => _ = game.redo()
  }
}

test "Undo and Redo walk along a plain list of the boards so far" (moves: List<Move>) {
  var game = Game.open(address.first_herd, Notebook {})
  var boards: List<Board> = [game.board], at = 0
  for move in moves {
    make(edit game, move)
    if move == :undo {
      at = max(at - 1, 0)
    } else if move == :redo {
      at = min(at + 1, boards.size - 1)
    } else if game.board != boards[at] {
      at += 1
      boards.truncate(at)
      boards.push(game.board)
    }

    expect game.board == boards[at]
    expect game.history.can_undo() == (at > 0) and game.history.can_redo() == (at < boards.size - 1)
  }
}

test "hints finish a game, whatever was saved for it" (entry: Entry, moves: List<Move>) {
  var notebook = Notebook {}
  notebook.entries["Stroll 1"] = entry
  var game = Game.open(address.first_herd, notebook)
  for move in moves { make(edit game, move) }
  while game.offer_hint(:frost) is some(hint) {
    count_hint(edit notebook, game.herd, hint.move())
    _ = game.take_hint()
    notebook.write(game.herd, game.board)
  }

  expect game.board.is_solved()
}
