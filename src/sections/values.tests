import /src/printed { Reader, number_after, unwrapped }

test "a proved pattern covers every heap" {
  prose = sheet_of("0.77", 200).prose()
  expect prose.contains("80 | 1 8 2 7 4 1 2 8 1 4 Proved to last forever: from heap 71 on,")
  expect prose.contains("repeat every 12. This sheet covers heaps of any size.")
  expect prose.contains("For a heap above 89, keep subtracting 12 until")
  expect prose.contains("The smaller part never has to be above 82.")
}

test "an unproved pattern only covers what was checked" {
  prose = sheet_of("0.77", 150).prose()
  expect prose.contains("Not proved, and only checked up to heap 150: from heap 71 on,")
  expect prose.contains("covers heaps of up to 150 matches. For a heap above 89,")
  expect not prose.contains("forever")
}

test "with no pattern, the sheet covers its table" {
  prose = sheet_of("0:uneven", 300).prose()
  expect prose.contains("Checked up to heap 300, and found no repeating pattern.")
  expect prose.contains("covers heaps of up to 99 matches.")
  expect not prose.contains("subtracting")
}

test "a table that is one heap short of the pattern isn't extended by it" {
  short = sheet_of("0.77", 200, 81).prose()
  expect short.contains("up to 81 matches. To print the whole pattern, use --table 82.")
  expect not short.contains("subtracting") and not short.contains("never has to be")
  expect sheet_of("0.77", 200, 82).prose().contains("any size")
}

// The proofs in reader.stet stop at these numbers, so check that each is printed in its place.
fn expect_printed(sheet: Sheet) {
  reader = Reader.new(sheet.text("game"))
  expect reader.table == sheet.solved.values[..=sheet.table_end].map(value => Int(value))
  expect reader.period == sheet.step_back()
  expect reader.largest_heap == sheet.largest_covered()

  has_splits = sheet.solved.rules.any(rule => rule.outcome.is_split)
  expect reader.largest_small_part == if has_splits { sheet.largest_small_part() } else { none }

  prose = sheet.prose()
  expect prose.contains("heaps of any size") == (sheet.largest_covered() is none)
  expect prose.contains("forever") == (sheet.solved.finding is :forever(_))
  expect prose.contains("up to heap {sheet.solved.last().with_commas()}")
    != prose.contains("forever")

  pattern = if sheet.solved.finding is :forever(repeating) | :so_far(repeating) {
    some(repeating)
  } else {
    none
  }

  expect number_after(prose, ": from heap ") == pattern?.start
  expect number_after(prose, "repeat every ") == pattern?.period

  // The table that it suggests is the shortest that holds the pattern.
  end = pattern?.end() else 0
  expect number_after(prose, "use --table ") == if end > sheet.table_end { some(end) } else { none }
}

test "the sheet prints the numbers that were proved" (small: SmallSheet) {
  expect_printed(small.sheet())
}

test "the sheet prints a pattern in the thousands, with a table on each side of its end" {
  expect_printed(sheet_of("1,1000", each(1001, 2001, 2002, 4000), each(999, 1000, 1001)))
}

test "the table fits its column and reads back, however many digits its values have" {
  last = each(9, 10, 100, 1000, 9999, 10_000, 10_007)
  sheet = sheet_of("1+", last, last)
  expect sheet.text("game").lines().all(line => line.size <= page.width)
  expect_printed(sheet)
}

// These games repeat, and the values of one period add up to anything from about 70 to 80,000.
type Least = Int where 1 <= it <= 3
type Most = Int where 20 <= it <= 400

test "the sheet says to leave out --moves just if its suggested table is too long for them" (
  least: Least,
  most: Most,
  end: Last,
) {
  line = "{least}-{most}"
  sheet = sheet_of(line, 1000, end)
  usual = sheet.prose()
  prose = unwrapped(sheet.text_with_moves())
  expect not usual.contains("--moves")

  suggested = number_after(usual, "use --table ")
  expect number_after(prose, "use --table ") == suggested

  longer = sheet_of(line, 1000, Matches(suggested else return))
  expect longer.prose().contains("any size")

  is_too_long = Reader.new(longer.text("game")).table.sum() > 20_000
  expect prose.contains("--moves") == is_too_long
  if is_too_long {
    expect prose.contains("use --table {longer.table_end} without --moves. --")
    expect longer.text_with_moves() fails move_list.TooManyMoves { .. }
  } else {
    expect prose.contains("use --table {longer.table_end}. --")
    expect longer.text_with_moves().contains("any size")
  }
}
