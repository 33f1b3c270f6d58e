import ./grundy
import ./plain { SmallGame, rules_of }

fn finding(line: Str, last: Matches) -> Finding {
  rules = rules_of(line)
  find(rules, grundy.values(rules, last))
}

test "published periods" {
  expect finding("1-3", 100) == :forever(Pattern { start: 1, period: 4 })
  expect finding("0.77", 300) == :forever(Pattern { start: 71, period: 12 })
  expect finding("0.137", 300) == :forever(Pattern { start: 52, period: 34 })
  expect finding("0.07", 300) == :forever(Pattern { start: 53, period: 34 })
}

test "a pattern is only certain once there are enough values" {
  expect finding("0.77", 178) == :so_far(Pattern { start: 71, period: 12 })
  expect finding("0.77", 179) == :forever(Pattern { start: 71, period: 12 })
}

test "a long run that a large count breaks later isn't called certain" {
  expect finding("1,100", 99) == :so_far(Pattern { start: 1, period: 2 })
  expect finding("1,100", 300) == :forever(Pattern { start: 1, period: 101 })
}

test "a rule with no upper limit is never called certain" {
  expect finding("1 200+", 150) == :so_far(Pattern { start: 1, period: 2 })
}

test "games with no known period" {
  expect finding(each("0.6", "0:uneven", "1+"), 500) == :no_pattern
}

// Every long period matches the zeros at the end, so counting those for each would time out.
test "a long run of zeros is only counted once" {
  var values = List.filled(100_001, u16(0))
  values[50_001] = 1
  expect find(rules_of("50001:clear"), values) == :so_far(Pattern { start: 50_002, period: 1 })
}

test "too few values have no pattern" { expect finding("1-3", each(0, 1, 2)) == :no_pattern }

test "stepping back is the same as subtracting one period at a time" {
  for period in 1..=6 {
    for heap in 0..40 {
      var size = heap
      while size > 6 { size -= period }
      expect stepped_back(heap, 6, period) == size
    }
  }
}

type Last = Int where 0 <= it <= 80

test "a pattern holds as far as it's said to" (game: SmallGame, last: Last) {
  rules = plain.expanded(game)
  longer = grundy.values(rules, 240)
  (claimed, size) = match find(rules, longer[..last + 1]) {
    :forever(pattern) => (pattern, longer.size)
    :so_far(pattern) => (pattern, last + 1)
    :no_pattern => return
  }

  expect longer[claimed.start..size - claimed.period] == longer[claimed.end() + 1..size]
}

// Tries every period, and skips none.
fn plain_find(rules: [Rule], values: [u16]) -> Finding {
  has_splits = rules.any(rule => rule.outcome.is_split)
  var striking = List<Pattern>()
  for period in 1..values.size - 1 {
    var start = 1
    while values[start..values.size - period] != values[start + period..] { start += 1 }
    pattern = Pattern { start, period }
    if longest_take(rules) is some(most)
        and values.size >= values_needed(pattern, most, has_splits) {
      return :forever(pattern)
    }

    if is_striking(pattern, values.size) { striking.push(pattern) }
  }

  best = striking.min_by(pattern => pattern.end()) else return :no_pattern
  :so_far(best)
}

test "every short row of two values has the plain finding" {
  rules = rules_of(each("1", "1-4", "0:split", "2:any", "1+"))
  for bits in 2..4096 {
    values = List.filled_by(bits.bit_width() - 1, at => u16((bits >> at) & 1))
    expect find(rules, values) == plain_find(rules, values)
  }
}

type Repeats = Int where 1 <= it <= 5
type Piece = List<Bool> where it.size <= 6

test "patterns inside patterns have the plain finding" (
  game: SmallGame,
  pieces: (Piece, Piece, Piece),
  inner: Repeats,
  outer: Repeats,
) {
  one_period = pieces.1 + List.filled(inner, pieces.2).flatten()
  bits = pieces.0 + [false] + List.filled(outer, one_period).flatten()
  values = bits.map(bit => u16(bit))
  expect find(plain.expanded(game), values) == plain_find(plain.expanded(game), values)
}
