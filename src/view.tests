// A Session runs the view with no terminal, on the files in samples/.
import unicode
import ./helpers { lined_panel, lined_stock, load_board, no_sources, sample_panel, sample_stock }
import ./ranking
import ./screen_helpers { down, end_key, escape, left, listed, right, status_line, up }

fn app_of(stock_text: Str, panel_text: Str) -> App {
  (board, palette) = load_board(stock_text, panel_text)
  App.new(board, palette)
}

fn frame_of(edit session: ui.Session, edit app: App) -> tui.Frame {
  session.render((edit provider) => with ui.View = edit provider { show(edit app, no_sources) })
}

fn render(edit session: ui.Session, edit app: App) -> Text {
  frame_of(edit session, edit app).text()
}

fn screen_after(keys: Str, panel_text: Str = sample_panel, stock_text: Str = sample_stock) -> Text {
  var app = app_of(stock_text, panel_text), session = ui.Session.new((80, 24))
  session.send_keys(keys, uses_alt: false)
  render(edit session, edit app)
}

fn panel_with(layout: Str) -> Text { "title Test\nsize 140 x 140\nglaze glossy\nlayout\n{layout}" }

test "it starts at the first gap, and lists how many choices each has" {
  screen = screen_after("")
  expect screen.contains("B2 is open: 140 x 140 mm, glossy.")
  expect screen.contains("0 of 5 gaps pinned") and screen.contains("B2  5 choices")
}

test "the arrows move over the panel, and stop at its edges" {
  expect screen_after(down + right).contains("C3 is open")
  expect screen_after(left.repeat(3) + up.repeat(3)).contains("A1 is still on the wall.")
  expect screen_after(up + right.repeat(9)).contains("E1 was never tiled.")
  expect screen_after(down.repeat(9)).contains("B4 is still on the wall.")
}

test "n goes from gap to gap, and around again" {
  expect screen_after("nnnn").contains("E3 is open: 138 x 138 mm")
  expect screen_after("nnnnn").contains("B2 is open")
  expect screen_after("n", panel_with(" . .")).contains("No gap is still open.")
}

test "a long list of gaps follows the cursor" {
  screen = screen_after(down.repeat(49), panel_with(" _\n".repeat(50)))
  expect screen.contains("│A50 ") and not screen.contains("│A1 ")
}

test "an open gap lists its candidates, best first, with the selected one's details" {
  expect listed(screen_after("\r")) == [
    "estrela 0° 16 exact same",
    "estrela verde 0° 16 exact other",
    "folha 90° 16 4mm same",
    "estrela do Porto 180° 16 5mm same",
    "estrela lascada 270° 10 exact same",
  ]

  screen = screen_after("\r" + down + down)
  expect screen.contains("142 x 142 mm, glossy") and screen.contains("1 of 1 free, crate 2")
  expect screen.contains("16 edge cells agree, 16 unknown")
}

test "the details have the turned size, the copies that are free, and the unknown cells" {
  stock = "color b navy\ntile strip\n copies 3\n size 150 x 100\n glaze glossy\n bb\n bb"
  var app = app_of(stock, panel_with(" _ _")), session = ui.Session.new((80, 24))
  session.send_keys("\r\rn\r" + down)
  screen = render(edit session, edit app)
  expect screen.contains("│100 x 150 mm, glossy ") and screen.contains("│2 of 3 free ")
  expect screen.contains("│2 edge cells agree, 6 unknown ")
}

// An editor's terminal pane is often this short.
test "on 14 rows, the details of a gap among open ones leave room for its candidates" {
  var app = app_of(sample_stock, panel_with(" _ _ _\n".repeat(3)))
  var session = ui.Session.new((80, 14))
  session.send_keys(down + right + "\r" + down)
  expect listed(render(edit session, edit app)).has("estrela 90° 0 exact same")
}

test "a tile that nothing confirms is offered with a warning" {
  expect screen_after("\r", panel_with(" _")).contains("No edge confirms it: all are unknown")
}

// The pieces of text on the screen that have this style.
fn styled_after(keys: Str, has_style: fn(Style) -> Bool) -> List<Text> {
  var app = app_of(sample_stock, sample_panel), session = ui.Session.new((80, 24))
  session.send_keys(keys)
  frame = frame_of(edit session, edit app)
  frame.runs()
    .flat_map(runs => runs.filter(run => has_style(run.style)))
    .flat_map(run => run.text.words().map(word => Text(word)))
}

test "misfits are yellow, dead ends are red, and the cursor's gap is highlighted" {
  expect styled_after("\r", style => style.color == :yellow) == ["other", "4mm", "5mm"]
  expect styled_after("\r", style => style.color == :red).is_empty()
  expect styled_after("\r" + down + down, style => style.color == :red).join(" ")
    == "Choices at C2: 5 → 0 Choices at B3: 5 → 0"
  expect styled_after("n", style => style.reverse) == ["C2", "5", "choices"]
}

test "a panel with no open gap starts at its top left" {
  expect screen_after("", panel_with(" .")).contains("A1 was never tiled.")
}

test "Enter pins the selected tile, which narrows the gaps beside it" {
  screen = screen_after("\r" + down + "\r")
  expect screen.contains("B2 is pinned: estrela verde, turned 0°.")
  expect screen.contains("C2  1 choice ") and screen.contains("B3  1 choice ")
  expect screen.contains("C3  5 choices") and screen.contains("1 of 5 gaps pinned")
}

test "a pinned gap opens at its pin, and Escape leaves that as it was" {
  expect screen_after("\r" + down + "\r\r").contains("140 x 140 mm, matte")
  expect screen_after("\r" + down + "\r\r" + down + escape).contains("pinned: estrela verde")
}

// With no neighbors, the first four candidates are one design at each of its turns.
test "a gap opens at its pin's own turn, so Enter doesn't turn the tile" {
  turns = each(0..4)
  pin = "\r" + down.repeat(turns) + "\r"
  expect screen_after(pin + each("", "\r\r"), panel_with(" _"))
    .contains("A1 is pinned: estrela, turned {90 * turns}°.")
}

test "u unpins, and the choices come back" {
  screen = screen_after("\r" + down + "\ru")
  expect screen.contains("Put estrela verde back in stock.") and screen.contains("C2  5 choices")
  expect screen_after("u").contains("Nothing is pinned at B2.")
  expect screen_after(up + "\r").contains("There's no gap at B1.")
}

test "what u says stays through z and the pull list, until a gap is opened" {
  expect status_line(screen_after("\r\ru" + each("", "z", "zp" + escape)))
    == "Put estrela back in stock."
  expect status_line(screen_after("\r\ruzp" + escape + "\r"))
    == "B2 is open: 140 x 140 mm, glossy. Green joints agree."
}

test "a design is no longer offered once its copies are pinned" {
  expect listed(screen_after("\r\rn\r\rn\r")).map(row => row.cut_text("°").0)
    == ["estrela do Porto 90", "estrela lascada 180"]
}

test "a gap that nothing fits says so, and Enter pins nothing" {
  keys = "\r" + down + down + "\rn\r\r"
  expect screen_after(keys).contains("Nothing in stock")
    and screen_after(keys).contains("C2 is open")
  expect screen_after(keys + escape).contains("C2  nothing fits")
}

// The left of the screen, with its colors.
fn picture_after(keys: Str) -> List<List<tui.Run>> {
  var app = app_of(sample_stock, sample_panel), session = ui.Session.new((80, 24))
  session.send_keys(keys)
  frame = frame_of(edit session, edit app)
  var part = tui.Frame.new((36, 20))
  part.put_frame(0, 0, frame)
  part.runs()
}

test "the picture follows the selected candidate" {
  expect picture_after("\r" + down) != picture_after("\r")
  expect picture_after("\r" + down + up) == picture_after("\r")
}

test "z zooms in and out, whether or not a gap is open" {
  expect screen_after(each("z\r", "\rz")).contains("==y y o b w w l b ??")
  expect screen_after("\rzz") == screen_after("\r")
}

test "before a pin, it shows what that would leave, and what's been used up" {
  expect screen_after("\r").contains("Choices at C2: 5 → 3")
  expect screen_after("\r" + down + down).contains("Choices at B3: 5 → 0")
  expect screen_after("\r\rn\r\rn\r").contains("1 design that fits is pinned elsewhere.")
}

test "p shows the pull list, until Escape or another p" {
  expect screen_after("\r\rp").contains("[ ]     1  estrela  crate 1")
  expect screen_after("\r\rp").contains("Still open: C2, B3, C3, E3")
  expect screen_after("\r\rp" + each("p", escape + "zz")) == screen_after("\r\r")
}

// Each letter is typed in one way and shown in another. Folding for comparison changes several.
const glaze_letters: List<(Text, Text)> = [
  ("ß", "ß"),
  ("ẞ", "ß"),
  ("SS", "ss"),
  ("ﬁ", "ﬁ"),
  ("FI", "fi"),
  ("µ", "µ"),
  ("ς", "ς"),
  ("E\u{301}", "é"),
]

test "a glaze is shown in its own letters, in lower case, however it compares" {
  (in_stock, in_panel) = (glaze_letters[each(0..8)], glaze_letters[each(0..8)])
  stock = "color b navy\ntile plain\n copies 1\n size 140 x 140\n glaze A{in_stock.0}\n b"
  var app = app_of(stock, panel_with(" _").replace("glossy", "A{in_panel.0}"))
  var session = ui.Session.new((80, 24))
  session.send_keys("\r")
  screen = render(edit session, edit app)
  expect screen.contains("│140 x 140 mm, a{in_stock.1} ")
  expect screen.contains("A1 is open: 140 x 140 mm, a{in_panel.1}.")

  is_same = unicode.name_key(in_stock.0) == unicode.name_key(in_panel.0)
  expect listed(screen) == ["plain 0° 0 exact {if is_same { "same" } else { "other" }}"]
  session.send_keys("\rp")
  list = render(edit session, edit app)
  expect list.contains("140 x 140  a{in_stock.1} ")
  expect if is_same { not list.contains(" glaze") } else { list.contains(", a{in_stock.1} glaze") }
}

// Any size of terminal is allowed, down to one that has no room for anything.
test "no keys break the screen, or leave the panel" (choices: List<u8>, columns: u8, rows: u8) {
  keys = [up, down, left, right, "\r", "\r", escape, "n", "n", "u", "p", "z", "m", end_key]
  var app = app_of(sample_stock, sample_panel), session = ui.Session.new((columns % 100, rows % 30))
  for choice in choices.first_items(30) {
    session.send_keys(keys[choice % keys.size], uses_alt: false)
    _ = render(edit session, edit app)
    expect app.cursor.row < 4 and app.cursor.column < 5

    // Nothing that the app remembers is out of date.
    for gap in app.board.panel.gaps() {
      expect app.choice_count(gap) == ranking.candidates(app.board, gap).size
    }

    if app.mode is :choosing(shown) {
      expect shown.candidates.value == ranking.candidates(app.board, app.cursor)
      if app.selected_candidate() is some(candidate) {
        expect shown.narrowing == ranking.narrowing(app.board, app.cursor, candidate)
      }
    }
  }
}

// This opens one gap after another, goes down its list and pins a tile, so that the details come in
// all their lengths. Six rows are the frame, the status, the keys, the headings and one candidate.
test "at any height, whatever Enter would pin is highlighted on the screen" {
  var app = app_of(sample_stock, each(sample_panel, panel_with(" _ _ _\n".repeat(3))))
  var session = ui.Session.new((80, each(6..=18))), seen = 0
  keys = ["\r", down, up, "\r", "nn"]
  for step in 0..5 * keys.size {
    session.send_keys(keys[step % keys.size])
    frame = frame_of(edit session, edit app)
    pin = app.selected_candidate()?.pin else continue
    row = ui.highlighted_text(frame).words().list().join(" ")
    expect row.starts_with("{app.board.stock.value[pin.design].name} {pin.turn.degrees}°")
    seen += 1
  }

  expect seen >= 12
}

// README.md gives this limit.
test "on 80 columns, the close-up has all of a candidate's joints up to 15 cells a side" {
  cells = each(15, 16)
  grid = " {"b".repeat(cells)}\n".repeat(cells)
  stock = "color b navy\ntile plain\n copies 1\n size 140 x 140\n glaze glossy\n{grid}"
  var app = app_of(stock, panel_with(" _")), session = ui.Session.new((80, 24))
  session.send_keys("z\r")
  expect (render(edit session, edit app).count("??") == 4 * cells) == (cells == 15)
}

fn blue_rows(count: Int, cells: Int) -> Text { " {"b".repeat(cells)}\n".repeat(count) }

fn blue_stock(cells: Int) -> Text {
  details = "copies 1\n size 140 x 140\n glaze glossy"
  "color b navy\ncolor w white\ntile plain\n {details}\n{blue_rows(cells, cells)}"
}

test "a tile of 15 cells has all four joints, however many rows the panel has" {
  wall = panel_with(" _\n".repeat(each(9, 10, 100)))
  expect screen_after("z\r", wall, blue_stock(15)).count("??") == 60
}

test "the row's number is still whole, even where it has to be written downward" {
  (row, margin): (Int, List<Text>) = each((9, ["9"]), (10, ["10"]), (123, ["1", "2", "3"]))
  screen = screen_after("z\r", panel_with(" .\n".repeat(row - 1) + " _"), blue_stock(15))
  starts = screen.lines()[1..21].map(line => Text(line.trim_prefix("│").first_bytes(2).trim()))
  expect starts.filter(start => not start.is_empty()) == margin and screen.count("??") == 60
}

test "a clash on its right joint shows too" {
  spot = "tile spot\n{blue_rows(7, 15)} w{"b".repeat(14)}\n{blue_rows(7, 15)}"
  wall = panel_with(" spot spot\n".repeat(9) + " _ spot\n") + spot
  screen = screen_after("z\rm", wall, blue_stock(15))
  expect screen.contains("1 cell clashes at B10")
  expect (screen.count("XX"), screen.count("=="), screen.count("??")) == (1, 29, 30)
}

fn lined_after(keys: Str, drift: Str = "drift 1") -> Text {
  screen_after(keys, lined_panel(drift), lined_stock())
}

// The design, the turn and the Edge of each candidate on the screen.
fn edges(screen: Str) -> List<Text> {
  listed(screen).map(row => {
    words = row.words().list()
    words[..words.size - 2].join(" ")
  })
}

const drifting_choices: List<Text> = [
  "straight 0° 5", "thick 0° 4~1", "thick 180° 4~1", "worn 0° 3", "worn 180° 3", "aside 0° 3~2",
  "aside 180° 3~2", "worn 90° 0",
]

test "of tiles that agree as much, the one that drifts least comes first" {
  expect edges(lined_after("\r")) == drifting_choices

  on_aside = lined_after("z\r" + down.repeat(5))
  expect on_aside.contains("::====~~~~==::")
  expect on_aside.contains("3 edge cells agree, 2 drift, 15 unknown")
  expect on_aside.contains("Choices at A3: 23 → 8")
}

test "the panel's drift decides how far a line may be off" {
  expect edges(lined_after("\r", each("", "drift 0")))
    == ["straight 0° 5", "worn 0° 3", "worn 180° 3", "worn 90° 0"]
  expect edges(lined_after("\r", each("drift 2", "drift 3")))
    == drifting_choices[..7] + ["far 0° 3~2", "far 180° 3~2", "worn 90° 0"]
}

const pin_aside = "\r" + down.repeat(5) + "\r"
const pin_aside_and_straight = pin_aside + "n\r" + down.repeat(4) + "\r"

test "a line may drift against a pin, above it or below" {
  expect edges(lined_after(pin_aside + "n\r")) == [
    "aside 0° 5", "chipped 0° 4", "thick 0° 4~1", "far 0° 3~2", "straight 0° 3~2", "worn 180° 2~1",
    "worn 0° 1~2", "worn 90° 0",
  ]

  again = pin_aside_and_straight + up + "\r"
  expect edges(lined_after(again)) == [
    "thick 0° 8~2", "thick 180° 8~2", "worn 0° 6", "worn 180° 6", "aside 0° 6~4", "aside 180° 6~4",
  ]
  expect lined_after(again + "\r").contains("A2 is pinned: aside, turned 0°.")
}

test "the pull list on the screen has the whole of a long note" {
  words = lined_after(pin_aside_and_straight + "p").replace("│", " ").words().list().join(" ")
  expect words.contains("2 cells drift at A2, 2 mm too narrow, 2 mm too short")

  var app = app_of(lined_stock(), lined_panel()), session = ui.Session.new((60, 24))
  session.send_keys(pin_aside_and_straight + "p")
  expect render(edit session, edit app).contains("too short")
}

// Opens a gap below a tile that's all `above`, with a design in stock for each of these rows.
fn screen_below(above: Str, rows: [Str], keys: Str) -> Text {
  var stock = "color w white\ncolor b navy\n"
  for at, row in rows {
    stock.add("tile d{at}\n copies 1\n size 140 x 140\n glaze glossy\n")
    stock.add(" {row}\n".repeat(row.size))
  }

  wall = panel_with(" t\n _\ndrift 1\ntile t\n") + " {above}\n".repeat(above.size)
  screen_after("\r" + keys, wall, stock)
}

test "a tile whose cells only drift is still unconfirmed" {
  screen = screen_below("bw", ["wb"], down)
  expect edges(screen) == ["d0 180° 2", "d0 0° 0~2"]
  expect screen.contains("No edge confirms it: 2 drift, 6 unknown")
}

test "large counts of drifting cells are shown in full, even far down the list" {
  above = "w".repeat(12) + "bw".repeat(6)
  rows = List.filled(30, above) + ["w".repeat(12) + "wb".repeat(6)]
  screen = screen_below(above, rows.map(row => row[..]), end_key)
  expect listed(screen).any(row => row.starts_with("d30 0° 12~12 exact same"))
  expect screen.contains("│12 edge cells agree, 12 drift, 72 ") and screen.contains("│unknown ")
}

const three_misses: List<Text> = ["far 90° 1", "plain 0° 1", "chipped 90° 1"]

test "m shows the near misses, Enter pins none, and m returns to the selected candidate" {
  at_thick = "z\r" + down + down
  expect lined_after(at_thick).contains("m near misses")

  screen = lined_after(at_thick + "m")
  expect screen.contains("A2: 3 near misses") and listed(screen) == three_misses
  expect screen.contains("::====XX====::") and screen.contains("│1 cell clashes at A1 ")
  expect screen.contains("m candidates") and not screen.contains("enter pin")
  expect lined_after(at_thick + "m" + down + "mm") == screen

  expect lined_after(at_thick + "m\r").contains("This tile breaks a neighbor's line")
  expect lined_after(at_thick + "m\r" + escape) == lined_after("z")
  expect lined_after(at_thick + "m\r" + down + "m") == lined_after(at_thick)
  expect lined_after(at_thick + "m\rm\r").contains("A2 is pinned: thick, turned 180°.")
}

test "a pinned gap has near misses too, and looking at them leaves the pins alone" {
  at_pin = pin_aside_and_straight + up
  expect listed(lined_after(at_pin + "\rm")) == ["plain 0° 2", "chipped 90° 2", "far 0° 4"]
  expect lined_after(at_pin + "\rm\r" + escape + "p") == lined_after(at_pin + "p")
}

test "m works when nothing fits, and when nothing misses" {
  misfits = lined_stock(["far", "plain", "chipped"])
  expect screen_after("\r", lined_panel(), misfits).contains("Nothing in stock")
  expect listed(screen_after("\rm", lined_panel(), misfits)) == three_misses

  straight = lined_stock(["straight"])
  expect screen_after("\rm", lined_panel(), straight).contains("There are no near misses.")
  expect screen_after("\rm\r" + escape, lined_panel(), straight).contains("0 of 2 gaps pinned")
}

test "the samples' near misses clash less once lines may drift" {
  (panel, xadrez, vento) = each((Text(sample_panel), 12, 20), ("{sample_panel}drift 1", 10, 15))
  expect screen_after("nnnn\r", panel).contains("E3: 3 choices")
  expect listed(screen_after("nnnn\r", panel)) == listed(screen_after("nnnn\r"))
  expect listed(screen_after("nnnn\rm", panel)) == [
    "rosa 180° 4",
    "estrela verde 180° 8",
    "folha 270° 8",
    "xadrez 90° {xadrez}",
    "vento 0° {vento}",
  ]
}

test "z zooms among the near misses, and the picture follows the selected one" {
  expect screen_after("nnnn\rmz") == screen_after("znnnn\rm")
  expect picture_after("nnnn\rm" + down) != picture_after("nnnn\rm")
}

test "on a short terminal, the details leave room for three near misses" {
  var app = app_of(sample_stock, sample_panel), session = ui.Session.new((80, each(8..=14)))
  session.send_keys("nnnn\rm")
  expect listed(render(edit session, edit app)).size >= 3
}
