// What the screen shows, and what each key does. The view runs again after every key, so it changes
// the state only inside a handler.
import extra/term_ui as ui
import extra/tui { Color, Style }
import ./app { App }
import ./chooser
import ./panel { Place }
import ./picture { Preview, Scene }
import ./pull_list
import ./ranking

const gap_list_width = 27

pub fn show(edit app: App) {
  ui.row(height: :fill, () => {
    wall(app)
    match app.mode {
      :browsing => gap_list(app)
      :choosing(choice) => chooser.show(edit app, choice)
    }
  })

  ui.label(status(app))
  if app.mode is :browsing { browsing_keys(edit app) }
  if ui.is_pressed(:char('z'), help: "zoom") { app.toggle_zoom() }
  if ui.is_pressed(:char('q'), help: "print and quit") { ui.quit() }
  ui.key_help()
}

fn wall(app: App) {
  preview = app.selected_candidate()
    .map(candidate => Preview { pin: candidate.pin, border: app.board.border(app.cursor) })
  scene = Scene { board: app.board, palette: app.palette.value, cursor: app.cursor, preview }
  ui.panel(
    app.board.panel.title,
    width: :fill,
    () => ui.canvas((edit frame) => scene.draw(edit frame, app.zoom)),
  )
}

fn status(app: App) -> Text {
  if not app.notice.is_empty() { return app.notice }
  legend = if app.selected_candidate() is none { "" } else { " Green joints agree." }
  describe_cursor(app) + legend
}

fn describe_cursor(app: App) -> Text {
  name = app.cursor.name()
  if app.board.pins.get(app.cursor) is some(pin) {
    return "{name} is pinned: {app.board.stock.value[pin.design].name}, turned {pin.turn.degrees}°."
  }

  match app.board.panel.slots.get(app.cursor) {
    some(:gap(size)) => "{name} is open: {size.text()} mm, {app.board.panel.glaze}."
    some(:survivor(_, _)) => "{name} is still on the wall."
    none => "{name} was never tiled."
  }
}

fn gap_row(app: App, gap: Place) {
  (summary, color) = if app.board.pins.get(gap) is some(pin) {
    ("✓ {app.board.stock.value[pin.design].name}", Color.cyan)
  } else {
    match ranking.choice_count(app.board, gap) {
      0 => ("nothing fits", Color.red)
      count => (count.with_noun("choice", "choices"), Color.usual)
    }
  }

  ui.label("{gap.name().pad_end(3)} {summary}", style: Style { color, reverse: gap == app.cursor })
}

// The arrows move over the panel, so this list only follows the cursor, and takes no keys.
fn gap_list(app: App) {
  gaps = app.gaps.value
  ui.panel(pull_list.progress(app.board), width: :fixed(gap_list_width), () => {
    ui.with_size((_, rows) => {
      first = max(min(app.gaps_before_cursor() - rows / 2, gaps.size - rows), 0)
      for gap in gaps[first..].first_items(rows) { gap_row(app, gap) }
    })
  })
}

fn browsing_keys(edit app: App) {
  if ui.is_pressed(:up) { app.move(:top) }
  if ui.is_pressed(:right) { app.move(:right) }
  if ui.is_pressed(:down) { app.move(:bottom) }
  if ui.is_pressed(:left) { app.move(:left) }
  if ui.is_pressed(:enter, help: "open") { app.open_gap() }
  if ui.is_pressed(:char('u'), help: "unpin") { app.unpin() }
  if ui.is_pressed(:char('n'), help: "next gap") { app.go_to_next_open_gap() }
}
