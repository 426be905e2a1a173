// The side of the screen while a gap is open: its candidates or its near misses, and the details of
// the selected one.
import extra/term_ui as ui
import extra/tui { Style }
import ./app { App, Choice, Misses }
import ./board { Pin }
import ./near_miss { NearMiss }
import ./ranking { Candidate, Narrowing }

const width = 42

// The list keeps room for this many tiles.
const fewest_shown = 3

const columns = [
  ui.TableColumn { title: "Design" },
  ui.TableColumn { title: "Turn", width: :fixed(4), align: :right },
  ui.TableColumn { title: "Edge", width: :fit, align: :right },
  ui.TableColumn { title: "Size", width: :fixed(5), align: :right },
  ui.TableColumn { title: "Glaze", width: :fixed(5) },
]

const miss_columns = [
  ui.TableColumn { title: "Design" },
  ui.TableColumn { title: "Turn", width: :fixed(4), align: :right },
  ui.TableColumn { title: "Clashes", width: :fixed(7), align: :right },
]

const caution = Style { color: :yellow }

pub fn show(edit app: App, choice: Choice) {
  candidates = choice.candidates.value
  title = "{app.cursor.name()}: {candidates.size.with_noun("choice", "choices")}"
  ui.panel(title, width: :fixed(width), () => {
    if candidates.is_empty() {
      ui.text(
        "Nothing in stock meets this gap's neighbors. Unpinning a tile may make room for one."
      )
      used_up_note(choice.used_up_count)
    } else {
      ui.with_size((_, rows) => list_and_details(edit app, choice, rows))
      if ui.is_pressed(:enter, help: "pin") { app.pin_selected() }
    }

    if ui.is_pressed(:char('m'), help: "near misses") { app.show_near_misses() }
    if ui.is_pressed(:escape, help: "back") { app.go_back() }
  })
}

// Where there aren't enough rows for both, it's the details that are cut short.
fn below_list(rows: Size, listed: Size, children: fn()) {
  list_rows = 1 + min(listed, fewest_shown)  // One is for the headings.
  ui.column(height: :at_most(max(rows - list_rows, 0)), children)
}

fn list_and_details(edit app: App, choice: Choice, rows: Size) {
  candidates = choice.candidates.value
  app.select(
    ui.table_list("candidates", columns, candidates.size, choice.selected, (row, column) => {
      cell(app, candidates[row], column)
    })
  )

  candidate = app.selected_candidate() else panic("the list has a selection")
  below_list(rows, candidates.size, () => {
    used_up_note(choice.used_up_count)
    ui.separator()
    details(app, candidate)
    consequences(choice.narrowing)
  })
}

fn cell(app: App, candidate: Candidate, column: Size) {
  (text, is_doubtful) = match column {
    0 => (app.board.stock.value[candidate.pin.design].name, false)
    1 => ("{candidate.pin.turn.degrees}°", false)
    2 if candidate.drifting == 0 => ("{candidate.agreeing}", candidate.agreeing == 0)
    2 => ("{candidate.agreeing}~{candidate.drifting}", candidate.agreeing == 0)
    3 if candidate.millimeters_off == 0 => ("exact", false)
    3 => ("{candidate.millimeters_off}mm", true)
    _ if candidate.has_same_glaze => ("same", false)
    else => ("other", true)
  }

  ui.label(text, style: if is_doubtful { caution } else { Style {} }, align: columns[column].align)
}

fn used_up_note(count: Int) {
  if count == 0 { return }
  designs = count.with_noun("design that fits is", "designs that fit are")
  ui.text("{designs} pinned elsewhere.", style: Style { dim: true })
}

fn describe_tile(app: App, pin: Pin) {
  design = app.board.stock.value[pin.design]
  ui.label(design.name, style: Style { bold: true })
  ui.label("{design.dimensions.turned(pin.turn).text()} mm, {design.glaze.name}")

  spare = app.board.spare_copies(pin.design, app.cursor)
  location = if design.location.is_empty() { "" } else { ", {design.location}" }
  ui.label("{spare} of {design.copies} free{location}")
}

fn details(app: App, candidate: Candidate) {
  describe_tile(app, candidate.pin)

  // A candidate has no clashes, so each of its other edge cells is unknown.
  unknown = "{4 * app.board.panel.grid_size - candidate.agreeing - candidate.drifting} unknown"
  drifting = candidate.drifting.with_noun("drifts", "drift")
  others = if candidate.drifting == 0 { unknown } else { "{drifting}, {unknown}" }
  if candidate.agreeing > 0 {
    ui.text("{candidate.agreeing.with_noun("edge cell agrees", "edge cells agree")}, {others}")
  } else {
    why = if candidate.drifting == 0 { "all are unknown" } else { others }
    ui.text("No edge confirms it: {why}", style: caution)
  }
}

fn consequences(narrowing: [Narrowing]) {
  for each in narrowing {
    ui.label("Choices at {each.gap.name()}: {each.before} → {each.after}", style: Style {
      color: if each.after == 0 { :red } else { :usual },
    })
  }
}

pub fn show_near_misses(edit app: App, misses: Misses) {
  count = misses.listed.value.size
  title = "{app.cursor.name()}: {count.with_noun("near miss", "near misses")}"
  ui.panel(title, width: :fixed(width), () => {
    if count == 0 {
      ui.text("There are no near misses.")
    } else {
      ui.with_size((_, rows) => misses_and_details(edit app, misses, rows))
      if ui.is_pressed(:enter) { app.refuse_near_miss() }
    }

    if ui.is_pressed(:char('m'), help: "candidates") { app.show_candidates() }
    if ui.is_pressed(:escape, help: "back") { app.go_back() }
  })
}

fn misses_and_details(edit app: App, misses: Misses, rows: Size) {
  listed = misses.listed.value
  app.select_near_miss(
    ui.table_list("near misses", miss_columns, listed.size, misses.selected, (row, column) => {
      miss_cell(app, listed[row], column)
    })
  )

  miss = app.selected_near_miss() else panic("the list has a selection")
  below_list(rows, listed.size, () => {
    ui.separator()
    describe_tile(app, miss.pin)
    for each in app.board.joints_that(:clashes, app.cursor, miss.pin) {
      clashing = each.count.with_noun("cell clashes", "cells clash")
      ui.label("{clashing} at {each.neighbor.name()}", style: Style { color: :red })
    }
  })
}

fn miss_cell(app: App, miss: NearMiss, column: Size) {
  text = match column {
    0 => app.board.stock.value[miss.pin.design].name
    1 => "{miss.pin.turn.degrees}°"
    else => "{miss.clashing}"
  }

  ui.label(text, align: miss_columns[column].align)
}
