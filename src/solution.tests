import ./grundy
import ./plain { SmallGame, rules_of }

fn value_of(line: Str, last: Matches, heap: HeapSize) -> u16? {
  rules = rules_of(line)
  values = grundy.values(rules, last)
  solved = Solution.new(rules, values)
  if solved.has_value(heap) { solved.value(heap) } else { none }
}

test "a proved pattern gives the value of any heap" {
  expect value_of("1-3", 100, 999_999_999) == 3
  expect value_of("0.77", 179, 999_999_999) == 8
  expect value_of("0.77", 179, 1_000_000_000) == 1
}

test "an unproved or missing pattern gives none past the last heap" {
  line = each("0.77", "1,179", "1-2 1+:clear", "0:uneven")
  expect value_of(line, 178, 178) is not none
  expect value_of(line, 178, each(179, 1_000_000_000)) is none
}

type Last = Int where 1 <= it <= 80

test "every value that is given is the plain one" (game: SmallGame, last: Last) {
  rules = plain.expanded(game)
  truth = plain.many_values(rules, 240)
  solved = Solution.new(rules, truth[..last + 1])
  for heap, value in truth {
    if heap <= last or solved.has_value(heap) { expect solved.value(heap) == value }
  }
}
