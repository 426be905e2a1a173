// The shape that stock files and panel files share: headings, each with indented lines below it.
import unicode

// A mistake that has no line is about the whole file.
pub data Mistake { line_number: Int?, message: Text }

pub fn Mistake.in_file(self, name: Str) -> Text {
  line = if @line_number is some(number) { ":{number}" } else { "" }
  "{name}{line}: {@message}"
}

// `text` is the whole line, which is `keyword` and then `rest`.
pub data Line { number: Int, text: Text, keyword: Text, rest: Text }

pub data Section { heading: Line, body: List<Line> = [] }

pub fn Line.mistake(self, take message: Text) -> Mistake {
  Mistake { line_number: @number, message }
}

pub fn Line.missing_value(self) -> Mistake { @mistake("\"{@keyword}\" needs a value") }

// Composes accents and makes every space an ordinary one, so that words which look the same are
// equal. Control characters are left in, to be refused.
fn normalized(line: Str) -> Text {
  var plain = ""
  for char in unicode.nfc(line).chars {
    is_blank = char == '\t' or (char.is_space() and not char.is_unsafe_to_print())
    plain.push_char(if is_blank { ' ' } else { char })
  }

  plain
}

fn typed_lines(text: Str) -> List<Str> { text.trim_prefix("\u{feff}").lines() }

fn is_comment(written: Str) -> Bool { written.trim().starts_with("#") }

// `text` is the whole line, just as it was typed.
pub data Comment { number: Int, text: Text }

pub fn comments(text: Str) -> List<Comment> {
  var found = List<Comment>()
  for index, typed in typed_lines(text) {
    if is_comment(normalized(typed)) { found.push(Comment { number: index + 1, text: typed }) }
  }

  found
}

// Leaves out blank lines and comments.
pub fn sections(text: Str) -> List<Section> {
  var found = List<Section>()
  for index, typed in typed_lines(text) {
    written = normalized(typed)
    trimmed = written.trim()
    if trimmed.is_empty() or is_comment(written) { continue }

    (keyword, rest) = trimmed.cut(' ')
    line = Line { number: index + 1, text: trimmed, keyword, rest: (rest else "").trim() }
    if trimmed.char_list().any(char => char.is_unsafe_to_print()) {
      fail line.mistake("this line has a control character")
    }

    if written.starts_with(" ") {
      edit above = found.last() else fail line.mistake("an indented line needs a heading above it")
      above.body.push(line)
    } else {
      found.push(Section { heading: line })
    }
  }

  found
}

// A misspelled keyword would otherwise be skipped, along with what it says.
pub fn check_keywords(lines: [Line], known: [Str]) {
  for line in lines {
    if not known.has(line.keyword) {
      fail line.mistake("\"{line.keyword}\" isn't one of: {known.join(", ")}")
    }
  }
}

// Only the headings in `with_body` may have lines below them.
pub fn check_sections(all: [Section], single_lines: [Str], with_body: [Str]) {
  check_keywords(all.map(section => section.heading), single_lines + with_body)
  for section in all {
    if single_lines.has(section.heading.keyword) and section.body.first() is some(stray) {
      fail stray.mistake("nothing is indented below \"{section.heading.keyword}\"")
    }
  }
}

// The one line that begins with this keyword, if there is one.
pub fn setting(lines: [Line], keyword: Str) -> Line? {
  matches = lines.filter(line => line.keyword == keyword)
  if matches.get(1) is some(again) { fail again.mistake("\"{keyword}\" is given twice") }
  line = try matches.first()
  if line.rest.is_empty() { fail line.missing_value() }
  line
}
