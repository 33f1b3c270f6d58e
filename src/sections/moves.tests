import /src/plain
import /src/printed { ListReader, unwrapped }

fn expect_good_moves(sheet: Sheet) {
  truth = plain.many_values(sheet.solved.rules, 3 * sheet.solved.last()).map(value => Int(value))
  list = sheet.printed_list()
  expect list.lines().all(line => line.size <= page.width)

  reader = ListReader.new(list)
  for heap in 0..=(sheet.largest_covered() else (truth.size - 1)) {
    row = reader.row(heap)
    expect row.size == truth[heap]
    for target, entry in row { expect entry.works(sheet.solved.rules, truth, heap, target) }
  }
}

test "the printed list has a good move for each covered heap and target" (small: SmallSheet) {
  expect_good_moves(small.sheet())
}

test "the printed list has good splits for heaps that are past its end" {
  line = each("0.77", "0.54", "0.75", "0.26", "1 1:uneven", "4.3", "2,4 1,4:split")
  expect_good_moves(sheet_of(line, each(25, 150, 200)))
}

test "a long row of moves wraps under its first entry" {
  expect sheet_of("1+", 14).printed_list().lines().last_items(2)
    == ["  14: 0=all 1=13 2=12 3=11 4=10 5=9 6=8 7=7 8=6 9=5 10=4", "      11=3 12=2 13=1"]
}

test "rows of moves have no commas, and the paragraph after them does" {
  expect sheet_of("9999,10000", 10_001, 10_001).printed_list().lines().last_items(3)
    == ["9999: 0=all", "10000: 0=all", "10001: 0=9999"]
  expect unwrapped(sheet_of("1,1000", 4000, 1002).printed_list()).ends_with(
    "1000: 0=1000 1=1 1002: 0=1 For a heap above 1,002, keep subtracting 1,001 until it is 1,002"
      + " or less. Make that row's move on your real heap."
  )
}

test "a list with no rows says so, and nothing else" {
  sheet = sheet_of("50", each(9, 40))
  expect sheet.printed_list().ends_with("take the whole heap.\nEvery heap here is worth 0.")
}
