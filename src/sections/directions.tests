import /src/printed { unwrapped }

// No proof reads English. These are the words that reader.stet restates and that
// reader.tests follows, so check any rewording against both.
const checked_steps = """
  1. Look up each heap's value, and break it into different
     pieces from 1, 2, 4, 8, 16 and so on.
  2. Combine the values: cross out equal pieces in pairs, and
     add up what is left. That is the total. So 5 (4+1) and 6
     (4+2) combine to 3.
  3. If the total is 0, you lose against perfect play. Make
     any move you can, and hope.
  4. Otherwise pick a heap whose value has the total's largest
     piece. Combine its value with the total. That is your
     target.
  5. Try that heap's moves until what you leave of it is worth
     the target. One always is. An empty heap is worth 0.
  """

fn checked_coverage(sheet: Sheet) -> Text {
  sizes = sheet.largest_covered().map(heap => "up to {heap.with_noun("match", "matches")}")
  covers = "This sheet covers heaps of {sizes else "any size"}."
  if sheet.step_back() is some(period) {
    return "{covers} For a heap above {sheet.table_end.with_commas()},"
      + " keep subtracting {period.with_commas()} until it is in the table."
  }

  if sheet.solved.finding is :forever(pattern) | :so_far(pattern)
      and pattern.end() > sheet.table_end {
    return "{covers} To print the whole pattern, use --table {pattern.end()}."
  }

  covers
}

fn checked_split_advice(sheet: Sheet) -> Text {
  if sheet.solved.rules.all(rule => rule.outcome is :clear | :shrink) { return "" }
  limit = sheet.largest_small_part()
    .map(largest => "The smaller part never has to be above {largest.with_commas()}.")
  "For a split, combine the values of both parts. {limit else ""}"
}

const ruling = ascii_set("-=")

// Each passage runs up to a heading, so that nothing can be added to it either.
fn expect_directions(sheet: Sheet, position: [HeapSize]?) {
  text = sheet.text("game", position)
  prose = unwrapped(text.lines().map(line => "{line.trim_chars(ruling)}").join(" "))
  expect prose.starts_with(
    "MATCHSTICK CHEAT SHEET: game On your turn, pick one heap and make one move:"
      + " * {wording.moves(sheet.solved.rules).join(" * ")}"
      + " Whoever moves last wins. WHAT EACH HEAP IS WORTH heap |"
  )

  directions = "{checked_coverage(sheet)} HOW TO WIN {checked_steps} {checked_split_advice(sheet)}"
  expect prose.contains("{unwrapped(directions)} EXAMPLE")
}

test "every sheet has the checked directions, word for word" (small: SmallSheet) {
  sheet = small.sheet()
  expect_directions(sheet, none)
  expect_directions(sheet, [small.last, 1])
}

test "the directions suit each kind of split, and a pattern that's proved, unproved or missing" {
  line = each("1-3", "1+", "0.77", "1 1:uneven", "0:uneven")
  expect_directions(sheet_of(line, each(150, 200), each(81, 82)), none)
}

test "the directions have commas for a pattern in the thousands" {
  expect_directions(sheet_of("0.156", 5000, 4000), none)
}
