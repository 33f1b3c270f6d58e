import ./grundy
import ./plain { SmallGame, rules_of }

fn worked(line: Str, heaps: [Matches]) -> Text {
  rules = rules_of(line)
  var sheet = Page.new()
  write(rules, grundy.values(rules, 20), heaps, edit sheet)
  sheet.text.words().list().join(" ")
}

test "a win by taking" {
  expect worked("1+", [3, 4, 5])
    == "It is your turn, and you face heaps of 3, 4 and 5."
      + " Heap 3 is worth 3 (2+1). Heap 4 is worth 4. Heap 5 is worth 5 (4+1)."
      + " Crossing out pairs leaves a total of 2, so you can win. Its largest piece is 2, which heap"
      + " 3 has. The target is 3 combined with 2, which is 1."
      + " => Take 2 from heap 3, leaving 1, which is worth 1."
      + " Your opponent faces heaps of 1, 4 and 5."
      + " The total is now 0, so they lose."
}

test "the other kinds of move, and a lost position" {
  expect worked("1+", [7]).ends_with(
    "Take 7 from heap 7, which clears it. Your opponent faces no heaps."
      + " The total is now 0, so they lose."
  )
  expect worked("0.77", [5]).contains("Take 1 from heap 5 and split the rest into 2 and 2.")
  expect worked("0:uneven", [3])
    .contains("Take nothing from heap 3 and split the rest into 1 and 2")
  expect worked("1-3", [8]).ends_with("The total is 0, so you lose against perfect play.")
}

type TableEnd = Int where 1 <= it <= 20

test "the chosen position is in the table, and a win if possible" (game: SmallGame, end: TableEnd) {
  rules = plain.expanded(game)
  values = grundy.values(rules, end)
  heaps = choose(rules, values, end)
  expect heaps.all(heap => 1 <= heap <= end)
  expect (total(values, heaps) != 0) == values.any(value => value != 0)
}
