// Plain text in a narrow column.
import unicode/wrapping

pub const width = 60

pub type Page { pub readonly text: Text = "" }

pub fn Page.new() -> Page { Page {} }

pub fn Page.line(edit self, line: Str) { @text.add("{line.trim_end()}\n") }

pub fn Page.heading(edit self, title: Str) {
  @line("")
  @line("-- {title} ".pad_end(width, '-'))
}

// Wraps the text. The label goes before its first line, and the others are indented to match.
pub fn Page.paragraph(edit self, text: Str, label: Str = "") {
  room = width - label.size
  rows = wrapping.at_spaces(text, F64(room), word => F64(word.size))
  for at, row in rows.flat_map(wide => cut_to_fit(wide, room)) {
    @line(if at == 0 { "{label}{row}" } else { "{" ".repeat(label.size)}{row}" })
  }
}

// Cuts a word that's too long for a row, between two of its numbers if it can.
fn cut_to_fit(row: Str, room: Size) -> List<Text> {
  require room > 0, row.is_ascii()

  var pieces = List<Text>(), rest = row
  while rest.size > room {
    last = rest.bytes[..room].find_last_where(byte => byte is ',' | '+') else (room - 1)
    pieces.push(rest[..last + 1])
    rest = rest[last + 1..]
  }

  pieces.push(rest)
  pieces
}

// Lists items as in "1, 2 and 3".
pub fn series(items: [Text], conjunction: Str) -> Text {
  require not items.is_empty()

  if items.size == 1 { return items[0] }
  "{items[..items.size - 1].join(", ")} {conjunction} {items[items.size - 1]}"
}
