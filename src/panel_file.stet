// Reads a panel file, which README.md describes.
import ./face { Face, Palette, Turn }
import ./joint { Drift }
import ./outline { Line, Mistake, Section, setting }
import ./panel { Panel, Place, Slot }
import ./stock { Dimensions }
import ./tile_format { add_colors, read_dimensions, read_face, read_glaze }

type Survivors = Map<Text, Frozen<Face>>

const gap_mark = "_"
const untiled_mark = "."

fn required(headings: [Line], keyword: Str) -> Line {
  setting(headings, keyword)
    else fail Mistake { line_number: none, message: "the panel needs \"{keyword}\"" }
}

fn read_drift(headings: [Line]) -> Drift {
  line = setting(headings, "drift") else return 0
  ["0", "1", "2", "3"].find(line.rest) else fail line.mistake("the drift has to be 0, 1, 2 or 3")
}

fn read_survivors(sections: [Section], palette: Palette, grid_size: Size) -> Survivors {
  var survivors = Survivors()
  for section in sections {
    heading = section.heading
    if heading.keyword != "tile" { continue }

    name = heading.rest
    if name.words().count() != 1 or name.contains("/") or name == gap_mark or name == untiled_mark {
      fail heading.mistake("a tile in a panel is named by one word with no /, other than _ or .")
    }

    if name.starts_with("#") {
      fail heading.mistake("a tile's name can't begin with #, which starts a comment")
    }

    if survivors.has(name) { fail heading.mistake("another tile has this name") }
    survivors[name] = Frozen.of(read_face(heading, section.body, palette, grid_size))
  }

  survivors
}

// A word of the layout is a mark, or a tile's name with an optional turn, as in "leaf/90".
fn read_slot(line: Line, word: Str, survivors: Survivors, gap_size: Dimensions) -> Slot? {
  if word == untiled_mark { return none }
  if word == gap_mark { return :gap(gap_size) }

  (name, degrees) = word.cut('/')
  face = survivors.get(name) else fail line.mistake("this panel has no tile named \"{name}\"")
  turn = Turn.from_degrees(degrees else "0")
    else fail line.mistake("in \"{word}\", the turn has to be 0, 90, 180 or 270")
  :survivor(face, turn)
}

fn layout_rows(sections: [Section]) -> List<Line> {
  layouts = sections.filter(section => section.heading.keyword == "layout")
  layout = layouts.first()
    else fail Mistake { line_number: none, message: "the panel needs \"layout\"" }
  if layouts.get(1) is some(again) { fail again.heading.mistake("\"layout\" is given twice") }
  if layout.body.is_empty() or not layout.heading.rest.is_empty() {
    fail layout.heading.mistake("the layout's rows go on indented lines below this one")
  }

  layout.body
}

// A line such as "gap B2 138 x 140" gives one gap a size of its own.
fn with_measured_gaps(panel: Panel, headings: [Line]) -> Panel {
  var slots = copy panel.slots, measured = Set<Place>()
  gaps = panel.gaps_by_name()
  for line in headings {
    if line.keyword != "gap" { continue }

    (name, size) = line.rest.cut(' ')
    place = gaps.get(name.upper_ascii()) else fail line.mistake("there's no gap at \"{name}\"")
    if measured.has(place) { fail line.mistake("this gap is measured twice") }
    measured.add(place)
    slots[place] = :gap(read_dimensions(line, size else ""))
  }

  Panel { ..panel, slots }
}

// `palette` starts as the stock's, and gains any colors that only the panel has.
pub fn read(text: Str, edit palette: Palette, grid_size: Size) -> Panel {
  sections = outline.sections(text)
  outline.check_sections(
    sections,
    ["title", "size", "glaze", "drift", "color", "gap"],
    ["tile", "layout"],
  )
  headings = sections.map(section => section.heading)
  title = required(headings, "title").rest
  glaze = read_glaze(required(headings, "glaze"))
  size = required(headings, "size")
  gap_size = read_dimensions(size, size.rest)
  drift = read_drift(headings)
  add_colors(edit palette, sections)
  survivors = read_survivors(sections, palette, grid_size)

  rows = layout_rows(sections)
  columns = rows[0].text.words().count()
  var slots = Map<Place, Slot>()
  for row, line in rows {
    words = line.text.words().list()
    if words.size != columns {
      fail line.mistake(
        "this row has {words.size.with_noun("place", "places")}, but the first has {columns}"
      )
    }

    for column, word in words {
      if read_slot(line, word, survivors, gap_size) is some(slot) {
        slots[Place { row, column }] = slot
      }
    }
  }

  wall = Panel { title, glaze, drift, rows: rows.size, columns, grid_size, slots }
  with_measured_gaps(wall, headings)
}
