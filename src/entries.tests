import ./grundy
import ./plain { SmallGame, rules_of }

fn texts(row: [Entry]) -> List<Text> { row.map(entry => entry.text()) }

fn row_of(line: Str, heap: Matches, period: Period? = none) -> Text? {
  rules = rules_of(line)
  values = grundy.values(rules, 100)
  var finder = Finder.new(rules, values, period)
  texts(try finder.row(heap, is_repeated: period is not none)).join(" ")
}

test "the whole heap comes first, then a count, and then a split" {
  expect row_of("0.77", 2) == "all 1"
  expect row_of("0.77", 5) == "1/2 1 1/1 2"
  expect row_of("0:uneven", 13) == "0/5 0/1 0/2"
}

test "a row that stands for larger heaps has to work on them too" {
  expect row_of("1-3", 3) == "all 2 1"
  expect row_of("1-3", 3, 4) == "3 2 1"
  expect row_of("1-2 1+:clear", 3, 3) == "all 2 1"
  expect row_of("1-2 1-98:clear", 3, 3) is none
  expect row_of("0.54", 5) == "1/1 2/1"
  expect row_of("0.54", 5, 7) is none
}

type ShortPeriod = Int where 1 <= it <= 24

test "rows match the plain version" (game: SmallGame, period: ShortPeriod?) {
  last = 24
  rules = plain.expanded(game)
  values = grundy.values(rules, last)
  truth = plain.values(rules, last)
  var finder = Finder.new(rules, values, period)
  for heap in 0..=last {
    heaps = if period is some(step) { plain.stood_for(heap, step, last) } else { [heap] }
    repeated = finder.row(heap, is_repeated: true).map(row => texts(row))
    expect repeated == plain.row(rules, truth, heaps)

    alone = finder.row(heap, is_repeated: false).map(row => texts(row))
    expect alone == plain.row(rules, truth, [heap])
  }
}
