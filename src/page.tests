test "a paragraph wraps under its label" {
  var page = Page.new()
  page.paragraph("word ".repeat(12), "1. ")
  expect page.text == "1.{" word".repeat(11)}\n   word\n"
}

type Count = Int where 0 <= it <= 100_000
type Joint = space | comma | plus | nothing

fn Joint.text(self) -> Str {
  match self {
    :space => " "
    :comma => ","
    :plus => "+"
    :nothing => ""
  }
}

test "any paragraph fits, and loses nothing" (numbers: List<(Count, Joint)>, has_label: Bool) {
  text = numbers.map(((number, joint)) => "{number}{joint.text()}").join("").repeat(12)
  label = if has_label { "=> " } else { "" }
  var page = Page.new()
  page.paragraph(text, label)
  expect page.text.lines().all(line => line.size <= width)

  printed = page.text.trim_prefix(label.trim())
  expect printed.words().list().join("") == text.replace(" ", "")

  // Only a run of digits as long as an octal code may be cut.
  if numbers.all(((_, joint)) => joint is not :nothing) {
    expect numbers_in(printed) == numbers_in(text)
  }
}

fn numbers_in(text: Str) -> List<Text> {
  text.replace(",", " ").replace("+", " ").words().map(word => "{word}")
}

expect series(["1"], "or") == "1"
expect series(["1", "2", "3"], "and") == "1, 2 and 3"
