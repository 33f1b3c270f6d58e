import ./grundy
import ./pattern
import ./plain { SmallGame, rules_of }

// The list for a sheet that covers every heap up to `last`.
fn list_of(line: Str, table_end: Matches, period: Period?, last: Matches) -> MoveList {
  rules = rules_of(line)
  MoveList.new(rules, grundy.values(rules, last), table_end, period, last)
}

test "the list runs past the table until its last rows can stand for larger heaps" {
  expect list_of("0.54", each(9..=12), 7, 100).end() == 12
  expect list_of("0.54", 13, 7, 100).end() == 13
}

test "a heap past the list gets its row's move" {
  expect list_of("0.77", 89, 12, 1000).move_for(1000, 0) == Move { small: 1, large: 997 }
  expect list_of("1-2 1+:clear", 9, 3, 1001).move_for(1001, 0) == Move { small: 0, large: 0 }
  expect list_of("0:uneven", 20, none, 20).move_for(21, 0) is none
}

test "a heap of a billion gets its row's move, without a step for each period" {
  expect list_of("0.77", 89, 12, 1000).move_for(1_000_000_000, 0)
    == Move { small: 1, large: 999_999_997 }
  expect list_of("1", 9, 2, 100).move_for(999_999_999, 0) == Move { small: 0, large: 999_999_998 }
}

test "nothing is subtracted if the list reaches the last heap that's covered" {
  expect list_of("1-9:clear 2:split", 9, 1, 10).step_back == 1

  list = list_of("1-9:clear 8:split", 9, 1, 10)
  expect list.end() == 10 and list.step_back is none
}

test "a list may have 20,000 entries, and no more" {
  expect list_of("1+:clear", 20_000, none, 20_000).rows.sum(row => row.size) == 20_000
  expect list_of("1+:clear", 20_001, none, 20_001) fails TooManyMoves { table_end: 20_001 }
}

// Every heap is worth 1, and only a split can stand for the heaps that are too large to clear.
test "the rows past the table count toward the limit" {
  expect list_of("1-20000:clear 19999-20000:split", 19_999, 1, 20_010) fails TooManyMoves { .. }
  expect list_of("1-19999:clear 19998-19999:split", 19_999, 1, 20_010).end() == 20_000
}

type Last = Int where 1 <= it <= 50
type Extra = Int where 0 <= it <= 3

test "a list that relies on a pattern matches the plain version" (
  game: SmallGame,
  last: Last,
  extra: Extra,
) {
  rules = plain.expanded(game)
  values = grundy.values(rules, last)
  finding = pattern.find(rules, values)
  pattern = finding.pattern() else return

  // Three times as many heaps stand in for those of any size.
  covered: Int? = if finding is :forever(_) { none } else { last }
  truth = plain.many_values(rules, covered else (3 * last)).map(value => Int(value))
  table_end = min(pattern.end() + extra, last)
  list = MoveList.new(rules, values, table_end, pattern.period, covered)
  expect list.rows.map(row => row.map(entry => entry.text()))
    == plain.list(rules, truth, table_end, pattern.period)
}
