import ./grundy
import ./plain { SmallGame, rules_of }

fn finding(line: Str, last: Matches) -> Finding {
  rules = rules_of(line)
  find(rules, grundy.values(rules, last))
}

test "published periods" {
  expect finding("1-3", 100) == :forever(Pattern { start: 1, period: 4 })
  expect finding("0.77", 300) == :forever(Pattern { start: 71, period: 12 })
  expect finding("0.137", 300) == :forever(Pattern { start: 52, period: 34 })
  expect finding("0.07", 300) == :forever(Pattern { start: 53, period: 34 })
}

test "a pattern is only certain once there are enough values" {
  expect finding("0.77", 178) == :so_far(Pattern { start: 71, period: 12 })
  expect finding("0.77", 179) == :forever(Pattern { start: 71, period: 12 })
}

test "a long run that a large count breaks later isn't called certain" {
  expect finding("1,100", 99) == :so_far(Pattern { start: 1, period: 2 })
  expect finding("1,100", 300) == :forever(Pattern { start: 1, period: 101 })
}

test "a rule with no upper limit is never called certain" {
  expect finding("1 200+", 150) == :so_far(Pattern { start: 1, period: 2 })
}

test "games with no known period" {
  expect finding(each("0.6", "0:uneven", "1+"), 500) == :no_pattern
}

test "too few values" { expect finding("1-3", each(0, 1, 2)) == :no_pattern }

type Last = Int where 0 <= it <= 80

test "a pattern holds as far as it's said to" (game: SmallGame, last: Last) {
  rules = plain.expanded(game)
  longer = grundy.values(rules, 240)
  (pattern, size) = match find(rules, longer[..last + 1]) {
    :forever(found) => (found, longer.size)
    :so_far(found) => (found, last + 1)
    :no_pattern => return
  }

  expect longer[pattern.start..size - pattern.period] == longer[pattern.end() + 1..size]
}

test "overlaps match a plain count" (bits: List<Bool>) {
  items = bits.map(bit => u16(bit))
  for shift, overlap in self_overlaps(items) {
    expect items[..overlap] == items[shift..shift + overlap]
    expect items.get(overlap) != items.get(shift + overlap) or shift == 0
  }
}
