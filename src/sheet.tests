import ./grundy
import ./plain { rules_of }

fn sheet_of(line: Str, last: Matches, table_end: Matches? = none) -> Sheet {
  rules = rules_of(line)
  Sheet.new(rules, grundy.values(rules, last), table_end)
}

// The sheet's text, with each run of spaces and line breaks as one space.
fn Sheet.prose(self) -> Text { @text("game").words().list().join(" ") }

test "a proved pattern covers every heap" {
  prose = sheet_of("0.77", 200).prose()
  expect prose.contains("80 | 1 8 2 7 4 1 2 8 1 4 Proved to last forever: from heap 71 on,")
  expect prose.contains("repeat every 12. This sheet covers heaps of any size.")
  expect prose.contains("For a heap above 89, keep subtracting 12 until")
  expect prose.contains("The smaller part never has to be above 82.")
}

test "an unproved pattern only covers what was checked" {
  prose = sheet_of("0.77", 150).prose()
  expect prose.contains("Not proved, and only checked up to heap 150: from heap 71 on,")
  expect prose.contains("covers heaps of up to 150 matches. For a heap above 89,")
  expect not prose.contains("forever")
}

test "with no pattern, the sheet covers its table" {
  prose = sheet_of("0:uneven", 300).prose()
  expect prose.contains("Checked up to heap 300, and found no repeating pattern.")
  expect prose.contains("covers heaps of up to 99 matches.")
  expect not prose.contains("subtracting")
}

test "a table that is one heap short of the pattern isn't extended by it" {
  short = sheet_of("0.77", 200, 81).prose()
  expect short.contains("up to 81 matches. To print the whole pattern, use --table 82.")
  expect not short.contains("subtracting") and not short.contains("never has to be")
  expect sheet_of("0.77", 200, 82).prose().contains("any size")
}

test "the sheet fits its column" {
  text = sheet_of(each("1+", "0.137", "1,3,5,7,9,11,13,15,17,19,21,23,25:any"), 120).text("game")
  expect text.lines().all(line => line.size <= page.width)
}
