// What the screen shows, and what each key does. The view runs again after every key, so it changes
// the state only inside a handler.
import extra/term_ui as ui
import extra/tui { Color, Style }
import ./app { App }
import ./chooser
import ./panel { Place }
import ./picture { Preview, Scene }
import ./pull_list
import ./reread { Sources }

const gap_list_width = 30

// A mistake may quote a line of any length, which mustn't push the panel off the screen.
const most_status_rows = 3

pub fn show(edit app: App, sources: Sources) {
  mode = app.mode
  match mode {
    :browsing => {
      beside_wall(edit app, (edit current) => gap_list(edit current))
      browsing_keys(edit app, sources)
    }
    :choosing(choice) =>
      beside_wall(edit app, (edit current) => chooser.show(edit current, :candidates(choice)))
    :viewing_misses(misses) =>
      beside_wall(edit app, (edit current) => chooser.show(edit current, :near_misses(misses)))
    :reading_pull_list(lines) => pull_list_page(edit app, lines.value)
  }

  if ui.is_pressed(:char('q'), help: "print and quit") { ui.quit() }
  ui.key_help()
}

fn beside_wall(edit app: App, side: fn(edit App)) {
  ui.row(height: :fill, () => {
    wall(app)
    side(edit app)
  })

  if app.notice.wraps {
    ui.column(height: :at_most(most_status_rows), () => ui.text(status(app)))
  } else {
    ui.label(status(app))
  }

  if ui.is_pressed(:char('z'), help: "zoom") { app.toggle_zoom() }
}

fn pull_list_page(edit app: App, lines: [Text]) {
  ui.panel("As it will be printed", padding: (1, 0), () => {
    ui.scroll_list("pull list", lines.size, row => ui.text(lines[row]))
    if ui.is_pressed(:escape, help: "back") or ui.is_pressed(:char('p')) { app.go_back() }
  })
}

fn wall(app: App) {
  preview = app.previewed().map(pin => Preview { pin, border: app.board.border(app.cursor) })
  scene = Scene { board: app.board, palette: app.palette.value, cursor: app.cursor, preview }
  ui.panel(
    app.board.panel.title,
    width: :fill,
    () => ui.canvas((edit frame) => scene.draw(edit frame, app.zoom)),
  )
}

fn status(app: App) -> Text {
  if not app.notice.text.is_empty() { return app.notice.text }
  legend = if app.previewed() is none { "" } else { " Green joints agree." }
  describe_cursor(app) + legend
}

fn describe_cursor(app: App) -> Text {
  name = app.cursor.name()
  if app.board.pins.get(app.cursor) is some(pin) {
    return "{name} is pinned: {app.board.design_of(pin).name}, turned {pin.turn.degrees}°."
  }

  match app.board.panel.slots.get(app.cursor) {
    some(:gap(size)) => "{name} is open: {size.text()} mm, {app.board.panel.glaze.name}."
    some(:survivor(_, _)) => "{name} is still on the wall."
    none => "{name} was never tiled."
  }
}

fn gap_row(edit app: App, gap: Place) {
  (summary, color) = if app.board.pins.get(gap) is some(pin) {
    ("✓ {app.board.design_of(pin).name}", Color.cyan)
  } else {
    match app.choice_count(gap) {
      0 => ("nothing fits", Color.red)
      count => (count.with_noun("choice", "choices"), Color.usual)
    }
  }

  ui.label("{gap.name().pad_end(3)} {summary}", style: Style { color, reverse: gap == app.cursor })
}

// The arrows move over the panel, so this list only follows the cursor, and takes no keys.
fn gap_list(edit app: App) {
  gaps = app.board.gaps
  ui.panel(pull_list.progress(app.board), width: :fixed(gap_list_width), () => {
    ui.with_size((_, rows) => {
      first = max(min(app.gaps_before_cursor() - rows / 2, gaps.value.size - rows), 0)
      for gap in gaps.value[first..].first_items(rows) { gap_row(edit app, gap) }
    })
  })
}

fn browsing_keys(edit app: App, sources: Sources) {
  if ui.is_pressed(:up) { app.move(:top) }
  if ui.is_pressed(:right) { app.move(:right) }
  if ui.is_pressed(:down) { app.move(:bottom) }
  if ui.is_pressed(:left) { app.move(:left) }
  if ui.is_pressed(:enter, help: "open") { app.open_gap() }
  if ui.is_pressed(:char('u'), help: "unpin") { app.unpin() }
  if ui.is_pressed(:char('n'), help: "next gap") { app.go_to_next_open_gap() }
  if ui.is_pressed(:char('p'), help: "pull list") { app.show_pull_list() }
  if ui.is_pressed(:char('r'), help: "reread") { sources.read_stock_again(edit app) }
}
