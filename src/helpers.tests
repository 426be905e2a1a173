// Builds the tests' tiles from text.
import ./face { Cell, Face }

pub fn cells(letters: Str) -> List<Cell> {
  letters.char_list().map(letter => if letter == '?' { Cell.unknown } else { Cell.painted(letter) })
}

// The rows are separated by spaces, as in "ab cd".
pub fn face_of(rows: Str) -> Face { Face { rows: rows.words().map(row => cells(row)) } }
