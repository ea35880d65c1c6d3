// Boards for tests, drawn as text.
import ./board { Board }
import ./dictionary { Letter }
import ./pose { Spot }

pub fn at(column: u8, row: u8) -> Spot { Spot { column, row } }

// The last line is row 0, and each character is a column. Anything but a letter is bare wall.
pub fn sketch(drawing: Str) -> Board {
  lines = drawing.lines().reversed()
  var pegs = Map<Spot, Letter>()
  for row, line in lines {
    for column, character in line.bytes {
      if Letter.of(character) is some(letter) { pegs[at(u8(column), u8(row))] = letter }
    }
  }

  Board { pegs, top_row: u8(lines.size - 1) }
}

// The reverse of `sketch`.
pub fn drawing_of(board: Board) -> Text {
  var rows = List.filled(Int(board.top_row) + 1, List.filled(13, u8('.')))
  for spot, letter in board.pegs { rows[spot.row][spot.column] = letter }
  rows.reversed().map(row => row.utf8_lossy()).join("\n")
}
