// A Session runs the view with no terminal, on the files in samples/.
import ./board { Board }
import ./panel_file
import ./stock_file

const sample_stock: Str = embed "../samples/stock.txt"
const sample_panel: Str = embed "../samples/panel.txt"

const up = "\x1b[A"
const down = "\x1b[B"
const right = "\x1b[C"
const left = "\x1b[D"

fn app_of(stock_text: Str, panel_text: Str) -> App {
  salvage = stock_file.read(stock_text)
  var palette = salvage.palette
  damaged = panel_file.read(panel_text, edit palette, salvage.grid_size)
  App.new(Board.new(damaged, salvage.designs), palette)
}

fn render(edit session: ui.Session, edit app: App) -> Text {
  session.render((edit provider) => with ui.View = edit provider { show(edit app) }).text()
}

fn screen_after(keys: Str, panel_text: Str = sample_panel) -> Text {
  var app = app_of(sample_stock, panel_text), session = ui.Session.new((80, 24))
  session.send_keys(keys, uses_alt: false)
  render(edit session, edit app)
}

fn panel_with(layout: Str) -> Text { "title Test\nsize 140 x 140\nglaze glossy\nlayout\n{layout}" }

test "it starts at the first gap, and lists how many choices each has" {
  screen = screen_after("")
  expect screen.contains("B2 is open: 140 x 140 mm, glossy.")
  expect screen.contains("0 of 5 gaps pinned") and screen.contains("B2  5 choices")
}

test "the arrows move over the panel, and stop at its edges" {
  expect screen_after(down + right).contains("C3 is open")
  expect screen_after(left.repeat(3) + up.repeat(3)).contains("A1 is still on the wall.")
  expect screen_after(up + right.repeat(9)).contains("E1 was never tiled.")
  expect screen_after(down.repeat(9)).contains("B4 is still on the wall.")
}

test "n goes from gap to gap, and around again" {
  expect screen_after("nnnn").contains("E3 is open: 138 x 138 mm")
  expect screen_after("nnnnn").contains("B2 is open")
  expect screen_after("n", panel_with(" . .")).contains("No gap is still open.")
}

test "a long list of gaps follows the cursor" {
  screen = screen_after(down.repeat(49), panel_with(" _\n".repeat(50)))
  expect screen.contains("│A50 ") and not screen.contains("│A1 ")
}
