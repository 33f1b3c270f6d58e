import ./game { Rule }
import ./grundy
import ./plain { SmallGame, rules_of }
import ./printed { ListReader, Reader, number_after, unwrapped }

fn sheet_for(rules: [Rule], last: Matches, table_end: Matches?) -> Sheet {
  Sheet.new(Solution.new(rules, grundy.values(rules, last)), table_end)
}

fn sheet_of(line: Str, last: Matches, table_end: Matches? = none) -> Sheet {
  sheet_for(rules_of(line), last, table_end)
}

type Last = Int where 1 <= it <= 80

// A sheet for tests to generate.
data SmallSheet { game: SmallGame, last: Last, table_end: Last? }

fn SmallSheet.sheet(self) -> Sheet {
  sheet_for(plain.expanded(@game), @last, @table_end.map(end => min(end, @last)))
}

fn Sheet.text_with_moves(self, position: [HeapSize]? = none) -> Text {
  @text("game", position, @list_moves())
}

fn Sheet.prose(self) -> Text { unwrapped(@text("game")) }

test "a proved pattern covers every heap" {
  prose = sheet_of("0.77", 200).prose()
  expect prose.contains("80 | 1 8 2 7 4 1 2 8 1 4 Proved to last forever: from heap 71 on,")
  expect prose.contains("repeat every 12. This sheet covers heaps of any size.")
  expect prose.contains("For a heap above 89, keep subtracting 12 until")
  expect prose.contains("The smaller part never has to be above 82.")
}

test "an unproved pattern only covers what was checked" {
  prose = sheet_of("0.77", 150).prose()
  expect prose.contains("Not proved, and only checked up to heap 150: from heap 71 on,")
  expect prose.contains("covers heaps of up to 150 matches. For a heap above 89,")
  expect not prose.contains("forever")
}

test "with no pattern, the sheet covers its table" {
  prose = sheet_of("0:uneven", 300).prose()
  expect prose.contains("Checked up to heap 300, and found no repeating pattern.")
  expect prose.contains("covers heaps of up to 99 matches.")
  expect not prose.contains("subtracting")
}

test "a table that is one heap short of the pattern isn't extended by it" {
  short = sheet_of("0.77", 200, 81).prose()
  expect short.contains("up to 81 matches. To print the whole pattern, use --table 82.")
  expect not short.contains("subtracting") and not short.contains("never has to be")
  expect sheet_of("0.77", 200, 82).prose().contains("any size")
}

test "the sheet fits its column" {
  text = sheet_of(each("1+", "0.137", "1,3,5,7,9,11,13,15,17,19,21,23,25:any"), 120).text("game")
  expect text.lines().all(line => line.size <= page.width)
}

const longest_heap = 120

// Checks every value that the reader can look up, and every choice that step 4 leaves open.
fn expect_good_advice(sheet: Sheet, position: [u8]) {
  rules = sheet.solved.rules
  truth = grundy.values(rules, longest_heap)
  reader = Reader.new(sheet.text("game"))
  largest = reader.largest_heap else longest_heap
  true_values = truth.map(value => Int(value))
  for heap in 0..=largest { expect reader.value(heap) == true_values[heap] }

  heaps = position.map(size => largest - Int(size) % largest)
  sum = reader.total(heaps)
  if sum == 0 { return }

  largest_piece = 1 << (sum.bit_width() - 1)
  expect heaps.any(heap => (reader.value(heap) & largest_piece) != 0)
  for at, heap in heaps {
    if (reader.value(heap) & largest_piece) == 0 { continue }
    target = reader.value(heap) ^ sum
    parts = plain.moves(rules, heap)
        .first_where(left => reader.would_try(left) and reader.total(left) == target)
      else panic("no move from heap {heap} is worth {target}")
    expect plain.total(true_values, plain.after(heaps, at, parts)) == 0
  }
}

type Position = List<u8> where it.size <= 3

test "a reader who follows the printed sheet wins" (small: SmallSheet, position: Position) {
  expect_good_advice(small.sheet(), position)
}

test "a reader wins with splits of heaps that are past the table" {
  sheet = sheet_of(each("0.75", "0.26", "1 1:uneven", "4.3"), 80)
  for size in 0..8 { expect_good_advice(sheet, [u8(size), 117]) }
}

// The proofs in reader.stet stop at these numbers, so check that each is printed in its place.
fn expect_printed(sheet: Sheet) {
  reader = Reader.new(sheet.text("game"))
  expect reader.table == sheet.solved.values[..=sheet.table_end].map(value => Int(value))
  expect reader.period == sheet.step_back()
  expect reader.largest_heap == sheet.largest_covered()

  has_splits = sheet.solved.rules.any(rule => rule.outcome.is_split)
  expect reader.largest_small_part == if has_splits { sheet.largest_small_part() } else { none }

  prose = sheet.prose()
  expect prose.contains("heaps of any size") == (sheet.largest_covered() is none)
  expect prose.contains("forever") == (sheet.solved.finding is :forever(_))
  expect prose.contains("up to heap {sheet.solved.last().with_commas()}")
    != prose.contains("forever")

  pattern = if sheet.solved.finding is :forever(repeating) | :so_far(repeating) {
    some(repeating)
  } else {
    none
  }

  expect number_after(prose, ": from heap ") == pattern?.start
  expect number_after(prose, "repeat every ") == pattern?.period

  // The table that it suggests is the shortest that holds the pattern.
  end = pattern?.end() else 0
  expect number_after(prose, "use --table ") == if end > sheet.table_end { some(end) } else { none }
}

test "the sheet prints the numbers that were proved" (small: SmallSheet) {
  expect_printed(small.sheet())
}

test "the sheet prints a pattern in the thousands, with a table on each side of its end" {
  expect_printed(sheet_of("1,1000", each(1001, 2001, 2002, 4000), each(999, 1000, 1001)))
}

test "the table fits its column and reads back, however many digits its values have" {
  last = each(9, 10, 100, 1000, 9999, 10_000, 10_007)
  sheet = sheet_of("1+", last, last)
  expect sheet.text("game").lines().all(line => line.size <= page.width)
  expect_printed(sheet)
}

// No proof reads English. These are the words that reader.stet restates and that
// expect_good_advice follows, so check any rewording against both.
const checked_steps = """
  1. Look up each heap's value, and break it into different
     pieces from 1, 2, 4, 8, 16 and so on.
  2. Combine the values: cross out equal pieces in pairs, and
     add up what is left. That is the total. So 5 (4+1) and 6
     (4+2) combine to 3.
  3. If the total is 0, you lose against perfect play. Make
     any move you can, and hope.
  4. Otherwise pick a heap whose value has the total's largest
     piece. Combine its value with the total. That is your
     target.
  5. Try that heap's moves until what you leave of it is worth
     the target. One always is. An empty heap is worth 0.
  """

fn checked_coverage(sheet: Sheet) -> Text {
  sizes = sheet.largest_covered().map(heap => "up to {heap.with_noun("match", "matches")}")
  covers = "This sheet covers heaps of {sizes else "any size"}."
  if sheet.step_back() is some(period) {
    return "{covers} For a heap above {sheet.table_end.with_commas()},"
      + " keep subtracting {period.with_commas()} until it is in the table."
  }

  if sheet.solved.finding is :forever(pattern) | :so_far(pattern)
      and pattern.end() > sheet.table_end {
    return "{covers} To print the whole pattern, use --table {pattern.end()}."
  }

  covers
}

fn checked_split_advice(sheet: Sheet) -> Text {
  if sheet.solved.rules.all(rule => rule.outcome is :clear | :shrink) { return "" }
  limit = sheet.largest_small_part()
    .map(largest => "The smaller part never has to be above {largest.with_commas()}.")
  "For a split, combine the values of both parts. {limit else ""}"
}

const ruling = ascii_set("-=")

// Each passage runs up to a heading, so that nothing can be added to it either.
fn expect_directions(sheet: Sheet, position: [HeapSize]?) {
  text = sheet.text("game", position)
  prose = unwrapped(text.lines().map(line => "{line.trim_chars(ruling)}").join(" "))
  expect prose.starts_with(
    "MATCHSTICK CHEAT SHEET: game On your turn, pick one heap and make one move:"
      + " * {wording.moves(sheet.solved.rules).join(" * ")}"
      + " Whoever moves last wins. WHAT EACH HEAP IS WORTH heap |"
  )

  directions = "{checked_coverage(sheet)} HOW TO WIN {checked_steps} {checked_split_advice(sheet)}"
  expect prose.contains("{unwrapped(directions)} EXAMPLE")
}

test "every sheet has the checked directions, word for word" (small: SmallSheet) {
  sheet = small.sheet()
  expect_directions(sheet, none)
  expect_directions(sheet, [small.last, 1])
}

test "the directions suit each kind of split, and a pattern that's proved, unproved or missing" {
  line = each("1-3", "1+", "0.77", "1 1:uneven", "0:uneven")
  expect_directions(sheet_of(line, each(150, 200), each(81, 82)), none)
}

test "the directions have commas for a pattern in the thousands" {
  expect_directions(sheet_of("0.156", 5000, 4000), none)
}

// What's under this heading, on a sheet that has the list of moves.
fn Sheet.section(self, title: Str, position: [HeapSize]? = none) -> Text {
  text = @text_with_moves(position)
  rest = text.cut_text("-- {title} ").1 else panic("there's no {title}")
  rest.cut_text("\n\n").0.trim_chars("-").trim()
}

fn Sheet.printed_list(self) -> Text { @section("WHICH MOVE TO MAKE") }

fn expect_good_moves(sheet: Sheet) {
  truth = plain.many_values(sheet.solved.rules, 3 * sheet.solved.last()).map(value => Int(value))
  list = sheet.printed_list()
  expect list.lines().all(line => line.size <= page.width)

  reader = ListReader.new(list)
  for heap in 0..=(sheet.largest_covered() else (truth.size - 1)) {
    row = reader.row(heap)
    expect row.size == truth[heap]
    for target, entry in row { expect entry.works(sheet.solved.rules, truth, heap, target) }
  }
}

test "the printed list has a good move for each covered heap and target" (small: SmallSheet) {
  expect_good_moves(small.sheet())
}

test "the printed list has good splits for heaps that are past its end" {
  line = each("0.77", "0.54", "0.75", "0.26", "1 1:uneven", "4.3", "2,4 1,4:split")
  expect_good_moves(sheet_of(line, each(25, 150, 200)))
}

test "a long row of moves wraps under its first entry" {
  expect sheet_of("1+", 14).printed_list().lines().last_items(2)
    == ["  14: 0=all 1=13 2=12 3=11 4=10 5=9 6=8 7=7 8=6 9=5 10=4", "      11=3 12=2 13=1"]
}

test "rows of moves have no commas, and the paragraph after them does" {
  expect sheet_of("9999,10000", 10_001, 10_001).printed_list().lines().last_items(3)
    == ["9999: 0=all", "10000: 0=all", "10001: 0=9999"]
  expect unwrapped(sheet_of("1,1000", 4000, 1002).printed_list()).ends_with(
    "1000: 0=1000 1=1 1002: 0=1 For a heap above 1,002, keep subtracting 1,001 until it is 1,002"
      + " or less. Make that row's move on your real heap."
  )
}

test "a list with no rows says so, and nothing else" {
  sheet = sheet_of("50", each(9, 40))
  expect sheet.printed_list().ends_with("take the whole heap.\nEvery heap here is worth 0.")
}

fn expect_example_follows_list(sheet: Sheet, position: [HeapSize]?) {
  usual = unwrapped(sheet.text("game", position))
  worked = unwrapped(sheet.section("EXAMPLE", position))
  (reasons, move) = worked.cut_text("=> ")
  expect usual.contains("- {reasons}")

  heap = number_after(reasons, "which heap ")
  if heap is some(size) and size <= (sheet.largest_covered() else size) {
    target = number_after(reasons, "which is ") else panic("there's no target")
    parts = ListReader.new(sheet.printed_list()).row(size)[target].parts(size)
    leaving: Text = match parts {
      [rest] => ", leaving {rest},"
      [small, large] => " and split the rest into {small} and {large}."
      else => ", which clears it."
    }

    expect move is some(words)
      and words.replace("nothing", "0")
        .starts_with("Take {size - parts.sum()} from heap {size}{leaving}")
  } else {
    expect usual.ends_with(worked)
  }
}

type Heaps = List<Last> where 1 <= it.size <= 3

test "the example makes the list's move on a covered heap, and otherwise the usual one" (
  game: SmallGame,
  end: Last?,
  heaps: Heaps,
) {
  sheet = sheet_for(plain.expanded(game), 80, end.map(heap => Matches(heap)))
  expect_example_follows_list(sheet, none)
  expect_example_follows_list(sheet, heaps.map(heap => HeapSize(heap)))
}

// In Kayles, heap 97 is worth 1. So the move is on the other heap, unless that's worth 1 too.
test "the example follows the list up to its end, even if another heap isn't covered" {
  sheet = sheet_of("0.77", each(150, 200), each(5, 82))
  for heap in [4, 5, 6, 82, 83, 150] { expect_example_follows_list(sheet, [97, heap]) }
}

// A sheet with a proved pattern doesn't say how many heaps were worked out, so the two are the
// same.
fn expect_example_as_if_worked_out(rules: [Rule], last: Matches, end: Matches, heaps: [HeapSize]) {
  sheet = sheet_for(rules, last, end)
  if sheet.solved.finding is not :forever(_) { return }

  longer = sheet_for(rules, 3 * last, end)
  expect sheet.text("game", heaps) == longer.text("game", heaps)
  expect sheet.text_with_moves(heaps) == longer.text_with_moves(heaps)
}

test "heaps past the last get the sheet that they would if they were worked out" (
  game: SmallGame,
  end: Last,
  heaps: Heaps,
) {
  position = heaps.map(heap => HeapSize(3 * heap))
  expect_example_as_if_worked_out(plain.expanded(game), 80, end, position)
}

test "heaps past the last get their sheet whether or not the table holds the pattern" {
  (line, last, end) = each(("0.77", 179, 81), ("0.77", 179, 82), ("0.54", 29, 8), ("0.54", 29, 9))
  for heap in last..last + 13 {
    expect_example_as_if_worked_out(rules_of(line), last, end, [heap, 2])
  }
}

// These games repeat, and the values of one period add up to anything from about 70 to 80,000.
type Least = Int where 1 <= it <= 3
type Most = Int where 20 <= it <= 400

test "the sheet says to leave out --moves just if its suggested table is too long for them" (
  least: Least,
  most: Most,
  end: Last,
) {
  line = "{least}-{most}"
  sheet = sheet_of(line, 1000, end)
  usual = sheet.prose()
  prose = unwrapped(sheet.text_with_moves())
  expect not usual.contains("--moves")

  suggested = number_after(usual, "use --table ")
  expect number_after(prose, "use --table ") == suggested

  longer = sheet_of(line, 1000, Matches(suggested else return))
  expect longer.prose().contains("any size")

  is_too_long = Reader.new(longer.text("game")).table.sum() > 20_000
  expect prose.contains("--moves") == is_too_long
  if is_too_long {
    expect prose.contains("use --table {longer.table_end} without --moves. --")
    expect longer.text_with_moves() fails move_list.TooManyMoves { .. }
  } else {
    expect prose.contains("use --table {longer.table_end}. --")
    expect longer.text_with_moves().contains("any size")
  }
}
