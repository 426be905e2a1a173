// The three files name each other's tiles, glazes and titles, and may come from different editors.
// What's read from them depends on how they look, and not on which characters give that look.
import unicode
import ./helpers { load_board, with_line }
import ./pins_file
import ./pull_list

const stock_text = """
  color w white
  tile coração de Évora
    copies 2
    size 140 x 140
    glaze estanífero baço
    location armazém 2
    w
  tile pé de galo
    copies 1
    size 140 x 138
    glaze translúcido
    location armazém 10
    w
  """

const panel_text = """
  title São Bento
  size 140 x 140
  glaze estanífero baço
  tile camélia
    w
  layout
    _ camélia/90 _
  gap C1 138 x 140
  """

const pins_text = """
  # Terça
  panel São Bento
  pin A1 0 coração de Évora
  pin C1 90 pé de galo
  """

fn pull_list_of(stock: Str, panel: Str, pins: Str) -> Text {
  var (board, _) = load_board(stock, panel)
  _ = pins_file.restore(pins, edit board)
  pull_list.text(board)
}

const spaces: List<Text> = [" ", "\t", "\u{a0}", "\u{2009}", "\u{202f}", "\u{3000}"]

// Each choice says how one character is typed, and they repeat.
fn retyped(text: Str, choices: [u8; 16]) -> Text {
  var typed = ""
  for at, char in text.char_list() {
    choice = choices[at % choices.size]
    space = spaces[choice % spaces.size]
    typed.add(match char {
      ' ' => space
      '\n' if choice % 2 == 1 => "{space}\r\n"
      _ if choice % 2 == 1 => unicode.nfd("{char}")
      else => "{char}"
    })
  }

  typed
}

test "files that look the same give the same pull list" (
  stock: [u8; 16],
  panel: [u8; 16],
  pins: [u8; 16],
) {
  expect pull_list_of(
    retyped(stock_text, stock),
    retyped(panel_text, panel),
    retyped(pins_text, pins),
  ) == pull_list_of(stock_text, panel_text, pins_text)
}

// Names and locations are only shown, or else are looked up, so a note can't quietly mislead there.
test "a comment after any value that tiles are judged by is refused at its line" {
  is_in_stock = each(true, false)
  lines = (if is_in_stock { stock_text } else { panel_text }).lines()
  at = each(0..lines.size)
  if lines[at].trim().cut(' ').0 is "tile" | "title" | "location" { return }

  noted = lines[at] + each(" # checked", "\t#", "\u{a0}#\u{a0}see #2")
  stock = if is_in_stock { with_line(stock_text, at + 1, noted) } else { stock_text }
  panel = if is_in_stock { panel_text } else { with_line(panel_text, at + 1, noted) }
  _ = pull_list_of(stock, panel, "") catch mistake {
    expect mistake.line_number == at + 1
    return
  }

  panic("\"{noted}\" was read")
}
