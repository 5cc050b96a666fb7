// Moves the focus among the dots, and turns keys on a dot into moves. Shortcuts are in tools.stet.
import ./arrows { Arrow, next_cell }
import ./hex { Cell }
import ./play
import ./survey { Dot }

pub fn id_of(cell: Cell) -> HtmlName { "dot_{cell.q}_{cell.r}" }

pub fn focus(cell: Cell) { Window.focus(id_of(cell)) }

pub fn press_key(dot: Dot, event: KeyEvent) {
  if event.alt or event.ctrl or event.meta { return }
  match event.key {
    "Enter" | " " => if not event.repeat { play.tap(dot) }
    "ArrowLeft" => move_focus(dot, :left)
    "ArrowRight" => move_focus(dot, :right)
    "ArrowUp" => move_focus(dot, :up)
    "ArrowDown" => move_focus(dot, :down)
    else => return
  }

  event.prevent_default()
}

fn move_focus(dot: Dot, arrow: Arrow) {
  cells = play.board.dots.filter(other => play.is_in_play(other)).map(other => other.cell)
  if next_cell(cells, dot.cell, arrow) is some(next) { focus(next) }
}
