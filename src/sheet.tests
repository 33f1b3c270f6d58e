// The setup here is shared by the tests of this module's parts.
import ./game { Rule }
import ./grundy
import ./plain { SmallGame, rules_of }
import ./printed { unwrapped }

fn sheet_for(rules: [Rule], last: Matches, table_end: Matches?) -> Sheet {
  Sheet.new(Solution.new(rules, grundy.values(rules, last)), table_end)
}

fn sheet_of(line: Str, last: Matches, table_end: Matches? = none) -> Sheet {
  sheet_for(rules_of(line), last, table_end)
}

type Last = Int where 1 <= it <= 80

// A sheet for tests to generate.
data SmallSheet { game: SmallGame, last: Last, table_end: Last? }

fn SmallSheet.sheet(self) -> Sheet {
  sheet_for(plain.expanded(@game), @last, @table_end.map(end => min(end, @last)))
}

fn Sheet.text_with_moves(self, position: [HeapSize]? = none) -> Text {
  @text("game", position, @list_moves())
}

fn Sheet.prose(self) -> Text { unwrapped(@text("game")) }

// What's under this heading, on a sheet that has the list of moves.
fn Sheet.section(self, title: Str, position: [HeapSize]? = none) -> Text {
  text = @text_with_moves(position)
  rest = text.cut_text("-- {title} ").1 else panic("there's no {title}")
  rest.cut_text("\n\n").0.trim_chars("-").trim()
}

fn Sheet.printed_list(self) -> Text { @section("WHICH MOVE TO MAKE") }

test "the sheet fits its column" {
  text = sheet_of(each("1+", "0.137", "1,3,5,7,9,11,13,15,17,19,21,23,25:any"), 120).text("game")
  expect text.lines().all(line => line.size <= page.width)
}
