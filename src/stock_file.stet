// Reads a stock file, which README.md describes.
import ./face { Palette }
import ./outline { Line, Mistake, Section, setting }
import ./stock { Design }
import ./tile_format { add_colors, read_dimensions, read_face, read_glaze }

pub data StockFile { palette: Palette, grid_size: Size, designs: List<Design> }

// Below a tile's heading, a line of one word is a row of its grid.
fn grid_rows(section: Section) -> List<Line> { section.body.filter(line => line.rest.is_empty()) }

const detail_keywords: [Str] = ["copies", "size", "glaze", "location"]

// A keyword by itself has lost its value, unless it's a row whose colors happen to spell that word.
fn bare_keyword(rows: [Line], palette: Palette, grid_size: Size) -> Line? {
  words = rows.filter(line => detail_keywords.has(line.text))

  // In the first tile, the grid size is a count of these same lines, so it may be too large.
  width = rows.first_where(line => not detail_keywords.has(line.text))?.text.size else grid_size
  misfit = words.first_where(line => {
    line.text.size != width or not line.text.char_list().all(letter => palette.has(letter))
  })

  misfit else if rows.size > width { words.first() } else { none }
}

fn read_design(section: Section, palette: Palette, grid_size: Size) -> Design {
  heading = section.heading
  if heading.rest.is_empty() { fail heading.mistake("this tile needs a name") }

  rows = grid_rows(section)
  if bare_keyword(rows, palette, grid_size) is some(line) { fail line.missing_value() }

  details = section.body.filter(line => not line.rest.is_empty())
  outline.check_keywords(details, detail_keywords)
  copies = setting(details, "copies") else fail heading.mistake("this tile needs \"copies\"")
  size = setting(details, "size") else fail heading.mistake("this tile needs \"size\"")
  glaze = setting(details, "glaze") else fail heading.mistake("this tile needs \"glaze\"")
  count = copies.rest.to_int() else fail copies.mistake("expected a whole number of copies")
  Design {
    name: heading.rest,
    copies: Size.of(count) else fail copies.mistake("there can't be {count} copies"),
    dimensions: read_dimensions(size, size.rest),
    glaze: read_glaze(glaze),
    location: setting(details, "location")?.rest else "",
    face: read_face(heading, rows, palette, grid_size),
  }
}

pub fn read(text: Str) -> StockFile {
  claim if succeeds {
    every design in result.designs { design.face.size() == result.grid_size }
  }

  sections = outline.sections(text)
  outline.check_sections(sections, ["color"], ["tile"])
  var palette = Palette(), designs = List<Design>(), names = Set<Text>()
  add_colors(edit palette, sections)

  tiles = sections.filter(section => section.heading.keyword == "tile")
  first = tiles.first() else fail Mistake { line_number: none, message: "there are no tiles" }
  grid_size = grid_rows(first).size
  for tile in tiles {
    design = read_design(tile, palette, grid_size)
    if names.has(design.name) { fail tile.heading.mistake("another tile has this name") }
    names.add(design.name)
    designs.push(design)
  }

  StockFile { palette, grid_size, designs }
}
