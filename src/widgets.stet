// Parts of the interface that several screens share.
import extra/term_ui as ui
import extra/tui { Key, Run, Style }
import ./grid { Cell }
import ./plan { Plan }

const widest_name = 40

// Each has an arrow, a letter that does the same, and a capital that goes further.
pub table Direction | arrow: Key | letter: Char | capital: Char | east: Int | north: Int {
  left              | :left      | 'h'          | 'H'           | -1        | 0
  down              | :down      | 'j'          | 'J'           | 0         | -1
  up                | :up        | 'k'          | 'K'           | 0         | 1
  right             | :right     | 'l'          | 'L'           | 1         | 0
}

pub fn Direction.is_pressed(self) -> Bool { ui.is_pressed(@arrow) or is_typed(@letter) }

pub fn is_typed(char: Char) -> Bool { ui.is_pressed(:char(char)) }

// Returns the cell after an arrow key, if one was pressed. It's brought back inside a grid that has
// shrunk, too.
pub fn steered(cell: Cell, rows: Size, columns: Size) -> Cell {
  for way in Direction.all {
    if way.is_pressed() { return cell.moved(-way.north, way.east, rows, columns) }
  }

  cell.moved(0, 0, rows, columns)
}

// A movement's name for a sentence. A long one is shortened, so that it can't crowd out a table.
pub fn short_name(shown: Plan, movement: Size) -> Text {
  tui.truncate(shown.junction.movements[movement].name, widest_name)
}

// Shows a list such as "s stop line, q quit" with its keys in bold. It wraps only between items.
pub fn key_hints(hints: Str) {
  var runs = List<Run>()
  for hint in hints.split_text(", ") {
    (key, action) = hint.cut(' ')
    runs.push(Run { text: key, style: Style { bold: true } })
    runs.push(Run {
      text: " {action else ""}".replace(" ", "\u{a0}") + "  ",
      style: Style { dim: true },
    })
  }

  ui.styled_text(runs)
}
