import /src/game { Rule }
import /src/plain { SmallGame, rules_of }
import /src/printed { ListReader, number_after, unwrapped }

fn expect_example_follows_list(sheet: Sheet, position: [HeapSize]?) {
  usual = unwrapped(sheet.text("game", position))
  worked = unwrapped(sheet.section("EXAMPLE", position))
  (reasons, move) = worked.cut_text("=> ")
  expect usual.contains("- {reasons}")

  heap = number_after(reasons, "which heap ")
  if heap is some(size) and size <= (sheet.largest_covered() else size) {
    target = number_after(reasons, "which is ") else panic("there's no target")
    parts = ListReader.new(sheet.printed_list()).row(size)[target].parts(size)
    leaving: Text = match parts {
      [rest] => ", leaving {rest},"
      [small, large] => " and split the rest into {small} and {large}."
      else => ", which clears it."
    }

    expect move is some(words)
      and words.replace("nothing", "0")
        .starts_with("Take {size - parts.sum()} from heap {size}{leaving}")
  } else {
    expect usual.ends_with(worked)
  }
}

type Heaps = List<Last> where 1 <= it.size <= 3

test "the example makes the list's move on a covered heap, and otherwise the usual one" (
  game: SmallGame,
  end: Last?,
  heaps: Heaps,
) {
  sheet = sheet_for(plain.expanded(game), 80, end.map(heap => Matches(heap)))
  expect_example_follows_list(sheet, none)
  expect_example_follows_list(sheet, heaps.map(heap => HeapSize(heap)))
}

// In Kayles, heap 97 is worth 1. So the move is on the other heap, unless that's worth 1 too.
test "the example follows the list up to its end, even if another heap isn't covered" {
  sheet = sheet_of("0.77", each(150, 200), each(5, 82))
  for heap in [4, 5, 6, 82, 83, 150] { expect_example_follows_list(sheet, [97, heap]) }
}

// A sheet with a proved pattern doesn't say how many heaps were worked out, so the two are the
// same.
fn expect_example_as_if_worked_out(rules: [Rule], last: Matches, end: Matches, heaps: [HeapSize]) {
  sheet = sheet_for(rules, last, end)
  if sheet.solved.finding is not :forever(_) { return }

  longer = sheet_for(rules, 3 * last, end)
  expect sheet.text("game", heaps) == longer.text("game", heaps)
  expect sheet.text_with_moves(heaps) == longer.text_with_moves(heaps)
}

test "heaps past the last get the sheet that they would if they were worked out" (
  game: SmallGame,
  end: Last,
  heaps: Heaps,
) {
  position = heaps.map(heap => HeapSize(3 * heap))
  expect_example_as_if_worked_out(plain.expanded(game), 80, end, position)
}

test "heaps past the last get their sheet whether or not the table holds the pattern" {
  (line, last, end) = each(("0.77", 179, 81), ("0.77", 179, 82), ("0.54", 29, 8), ("0.54", 29, 9))
  for heap in last..last + 13 {
    expect_example_as_if_worked_out(rules_of(line), last, end, [heap, 2])
  }
}
