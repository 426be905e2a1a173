// The side of the screen while a gap is open: its candidates or its near misses, and the details of
// the selected one.
import extra/term_ui as ui
import extra/tui { Style }
import ./app { App, Choice, Misses }
import ./board { Pin }
import ./near_miss { NearMiss }
import ./ranking { Candidate, Narrowing }

const width = 42

// The list keeps room for this many tiles.
const fewest_shown = 3

const caution = Style { color: :yellow }

table Column | title: Str | width: ui.Length | align: ui.Align {
  design     | "Design"   | :fill            | :left
  turn       | "Turn"     | :fixed(4)        | :right
  edge       | "Edge"     | :fit             | :right
  size       | "Size"     | :fixed(5)        | :right
  glaze      | "Glaze"    | :fixed(5)        | :left
  clashes    | "Clashes"  | :fixed(7)        | :right
}

// One of an open gap's two lists.
pub type Listing = candidates(Choice) | near_misses(Misses)

type Row = candidate(Candidate) | near_miss(NearMiss)

fn Row.pin(self) -> Pin {
  match self {
    :candidate(candidate) => candidate.pin
    :near_miss(miss) => miss.pin
  }
}

fn Listing.size(self) -> Size {
  match self {
    :candidates(choice) => choice.candidates.value.size
    :near_misses(misses) => misses.listed.value.size
  }
}

fn Listing.row(self, at: Size) -> Row {
  match self {
    :candidates(choice) => :candidate(choice.candidates.value[at])
    :near_misses(misses) => :near_miss(misses.listed.value[at])
  }
}

pub fn show(edit app: App, listing: Listing) {
  count = match listing {
    :candidates(_) => listing.size().with_noun("choice", "choices")
    :near_misses(_) => listing.size().with_noun("near miss", "near misses")
  }

  ui.panel("{app.cursor.name()}: {count}", width: :fixed(width), () => {
    if listing.size() == 0 {
      explain_empty(listing)
    } else {
      ui.with_size((_, rows) => list_and_details(edit app, listing, rows))
    }

    keys(edit app, listing)
  })
}

fn keys(edit app: App, listing: Listing) {
  has_tile = listing.size() > 0
  match listing {
    :candidates(_) => {
      if has_tile and ui.is_pressed(:enter, help: "pin") { app.pin_selected() }
      if ui.is_pressed(:char('m'), help: "near misses") { app.show_near_misses() }
    }
    :near_misses(_) => {
      if has_tile and ui.is_pressed(:enter) { app.refuse_near_miss() }
      if ui.is_pressed(:char('m'), help: "candidates") { app.show_candidates() }
    }
  }

  if ui.is_pressed(:escape, help: "back") { app.go_back() }
}

fn explain_empty(listing: Listing) {
  match listing {
    :candidates(choice) => {
      ui.text(
        "Nothing in stock meets this gap's neighbors. Unpinning a tile may make room for one."
      )
      used_up_note(choice.used_up_count)
    }
    :near_misses(_) => ui.text("There are no near misses.")
  }
}

const candidate_columns: [Column] = [:design, :turn, :edge, :size, :glaze]
const near_miss_columns: [Column] = [:design, :turn, :clashes]

fn list_and_details(edit app: App, listing: Listing, rows: Size) {
  (name, columns, selected) = match listing {
    :candidates(choice) => ("candidates", candidate_columns, choice.selected)
    :near_misses(misses) => ("near misses", near_miss_columns, misses.selected)
  }

  headings =
    columns.map(each => ui.TableColumn { title: each.title, width: each.width, align: each.align })
  chosen = ui.table_list(name, headings, listing.size(), selected, (row, column) => {
    cell(app, listing.row(row), columns[column])
  })

  app.select(chosen)

  // Where there aren't enough rows for both, it's the details that are cut short.
  list_rows = 1 + min(listing.size(), fewest_shown)  // One is for the headings.
  ui.column(height: :at_most(max(rows - list_rows, 0)), () => details(app, listing, chosen))
}

fn cell(app: App, row: Row, column: Column) {
  (text, is_doubtful) = match (column, row) {
    (:design, _) => (app.board.design_of(row.pin()).name, false)
    (:turn, _) => ("{row.pin().turn.degrees}°", false)
    (:edge, :candidate(tile)) if tile.drifting == 0 => ("{tile.agreeing}", tile.agreeing == 0)
    (:edge, :candidate(tile)) => ("{tile.agreeing}~{tile.drifting}", tile.agreeing == 0)
    (:size, :candidate(tile)) if tile.millimeters_off == 0 => ("exact", false)
    (:size, :candidate(tile)) => ("{tile.millimeters_off}mm", true)
    (:glaze, :candidate(tile)) if tile.has_same_glaze => ("same", false)
    (:glaze, :candidate(_)) => ("other", true)
    (:clashes, :near_miss(tile)) => ("{tile.clashing}", false)
    else => panic("each list has only its own columns")
  }

  ui.label(text, style: if is_doubtful { caution } else { Style {} }, align: column.align)
}

fn details(app: App, listing: Listing, at: Size) {
  pin = listing.row(at).pin()
  if listing is :candidates(choice) { used_up_note(choice.used_up_count) }
  ui.separator()
  describe_tile(app, pin)
  match listing {
    :candidates(choice) => {
      describe_edges(app, choice.candidates.value[at])
      consequences(choice.narrowing)
    }
    :near_misses(_) => describe_clashes(app, pin)
  }
}

fn used_up_note(count: Int) {
  if count == 0 { return }
  designs = count.with_noun("design that fits is", "designs that fit are")
  ui.text("{designs} pinned elsewhere.", style: Style { dim: true })
}

fn describe_tile(app: App, pin: Pin) {
  design = app.board.design_of(pin)
  ui.label(design.name, style: Style { bold: true })
  ui.label("{design.dimensions.turned(pin.turn).text()} mm, {design.glaze.name}")

  spare = app.board.spare_copies(pin.design, app.cursor)
  location = if design.location.is_empty() { "" } else { ", {design.location}" }
  ui.label("{spare} of {design.copies} free{location}")
}

fn describe_edges(app: App, candidate: Candidate) {
  // A candidate has no clashes, so each of its other edge cells is unknown.
  unknown = "{4 * app.board.panel.grid_size - candidate.agreeing - candidate.drifting} unknown"
  drifting = candidate.drifting.with_noun("drifts", "drift")
  others = if candidate.drifting == 0 { unknown } else { "{drifting}, {unknown}" }
  if candidate.agreeing > 0 {
    ui.text("{candidate.agreeing.with_noun("edge cell agrees", "edge cells agree")}, {others}")
  } else {
    why = if candidate.drifting == 0 { "all are unknown" } else { others }
    ui.text("No edge confirms it: {why}", style: caution)
  }
}

fn consequences(narrowing: [Narrowing]) {
  for each in narrowing {
    ui.label("Choices at {each.gap.name()}: {each.before} → {each.after}", style: Style {
      color: if each.after == 0 { :red } else { :usual },
    })
  }
}

fn describe_clashes(app: App, pin: Pin) {
  for each in app.board.joints_that(:clashes, app.cursor, pin) {
    clashing = each.count.with_noun("cell clashes", "cells clash")
    ui.label("{clashing} at {each.neighbor.name()}", style: Style { color: :red })
  }
}
