// The answer that the solver is proved against. None of this is compiled.
//
// The solver's claims speak of the game's whole table, and not of the part that's been worked out.
// So what's known about a later heap, or found by another core, stays true as that part grows.
import ./game { Rule, are_values, max_matches, reaches, reaches_all_below }

// How many values fit in 16 bits.
pub const value_count = 1 << 16

// The smallest value from `from` on that no move reaches, or else the largest that fits.
spec fn first_unreached(rules: [Rule], values: [u16], heap: Int, from: Int) -> u16 {
  require 0 <= from < value_count
  claim every lower in from..Int(result) { reaches(rules, values, heap, lower) }
  claim result == value_count - 1 or not reaches(rules, values, heap, result)
  decreases value_count - from

  if from == value_count - 1 or not reaches(rules, values, heap, from) { return u16(from) }
  first_unreached(rules, values, heap, from + 1)
}

spec fn first_values(rules: [Rule], size: Int) -> [u16] {
  require size >= 0
  claim result.size == size

  if size == 0 { return [] }
  earlier = first_values(rules, size - 1)
  earlier + [first_unreached(rules, earlier, size - 1, 0)]
}

// The value of every heap. It's right as far as the first that doesn't fit.
pub spec fn truth(rules: [Rule]) -> [u16] {
  opaque

  claim result.size == max_matches + 1

  first_values(rules, max_matches + 1)
}

pub spec fn has_move(rules: [Rule], heap: Int, value: Int) -> Bool {
  opaque

  reaches(rules, truth(rules), heap, value)
}

// Whether each heap from `first` to `last` has a move to this value.
pub spec fn is_reached(rules: [Rule], value: Int, first: Int, last: Int) -> Bool {
  every heap in first..last + 1 { has_move(rules, heap, value) }
}

// Whether the outcome can give the rest this value in some other way than by an uneven split.
pub spec fn has_single(outcome: game.Outcome, values: [u16], rest: Int, value: Int) -> Bool {
  match outcome {
    :clear => rest == 0 and value == 0
    :shrink => 0 < rest < values.size and values[rest] == value
    :split => rest > 0 and rest % 2 == 0 and value == 0
    :uneven => false
  }
}

pub spec fn leads_to(rule: Rule, values: [u16], heap: Int, rest: Int, value: Int) -> Bool {
  rule.least <= heap - rest <= rule.largest()
    and (has_single(rule.outcome, values, rest, value)
      or (rule.outcome.is_split and has_split(values, rest, value)))
}

// A move matters only by its rule and its rest, which is the number of matches that it leaves.
pub proof fn move_has_rest(rules: [Rule], heap: Int, value: Int) {
  require heap <= max_matches, has_move(rules, heap, value)
  claim any rule in rules {
    any rest in 0..heap + 1 { leads_to(rule, truth(rules), heap, rest, value) }
  }

  empty_heap_is_zero(rules)
  prove every rule in rules {
    every large in 0..heap {
      every small in 0..large + 1 {
        if game.allows(rule, heap, small, large)
            and game.worth(truth(rules), small, large) == value {
          leads_to(rule, truth(rules), heap, small + large, value)
        }
      }
    }
  }
}

pub proof fn rest_has_move(rules: [Rule], rule: Rule, heap: Int, rest: Int, value: Int) {
  require rules.has(rule), leads_to(rule, truth(rules), heap, rest, value)
  claim has_move(rules, heap, value)

  empty_heap_is_zero(rules)
  if has_single(rule.outcome, truth(rules), rest, value) {
    small = if rule.outcome.is_split { rest / 2 } else { 0 }
    parts_are_a_move(rules, rule, heap, small, rest - small)
  }
}

proof fn parts_are_a_move(rules: [Rule], rule: Rule, heap: Int, small: Int, large: Int) {
  require rules.has(rule), game.allows(rule, heap, small, large)
  claim has_move(rules, heap, game.worth(truth(rules), small, large))
}

proof fn empty_heap_is_zero(rules: [Rule]) {
  claim truth(rules)[0] == 0

  truth_is_smallest_unreached(rules, 0)
  prove not has_move(rules, 0, 0)
}

// Whether some split of the rest into two heaps of different sizes has this value.
pub spec fn has_split(values: [u16], rest: Int, value: Int) -> Bool {
  any small in 1..(rest + 1) / 2 { game.worth(values, small, rest - small) == value }
}

// Whether any `spacing` rests in a row that include this one have such a split between them.
pub spec fn has_split_nearby(values: [u16], rest: Int, spacing: Int, value: Int) -> Bool {
  opaque

  claim if has_split(values, rest, value) { result }

  every first in rest - spacing + 1..rest + 1 {
    has_split_among(values, first, first + spacing, value)
  }
}

pub spec fn has_split_among(values: [u16], from: Int, to: Int, value: Int) -> Bool {
  any rest in from..to { has_split(values, rest, value) }
}

// A power of two, so that values below it combine to values below it.
pub spec fn is_width(width: Int) -> Bool {
  width is 16 | 32 | 64 | 128 | 256 | 512 | 1024 | 2048 | 4096 | 8192 | 16_384 | 32_768 | 65_536
}

pub proof fn xor_is_below(a: u16, b: u16, width: Int) {
  require is_width(width), a < width, b < width
  claim (a ^ b) < width by bits
}

pub spec fn are_below(values: [u16], size: Int, limit: Int) -> Bool {
  every heap in 0..min(size, values.size) { values[heap] < limit }
}

pub proof fn splits_are_below(values: [u16], rest: Int, width: Int) {
  require is_width(width), rest <= values.size, are_below(values, rest, width)
  claim every value: u16 {
    if has_split(values, rest, value) { value < width }
  }

  prove every small in 1..(rest + 1) / 2 { game.worth(values, small, rest - small) < width } by {
    xor_is_below(values[small], values[rest - small], width)
  }
}

// This is all that the solver needs to know of the table.
pub proof fn truth_is_smallest_unreached(rules: [Rule], heap: Int) {
  require 0 <= heap <= max_matches
  claim every lower in 0..Int(truth(rules)[heap]) { has_move(rules, heap, lower) }
  claim truth(rules)[heap] == value_count - 1 or not has_move(rules, heap, truth(rules)[heap])

  first_values_are_smallest(rules, max_matches + 1, heap)
}

proof fn first_values_are_smallest(rules: [Rule], size: Int, heap: Int) {
  spec values = first_values(rules, size)

  require 0 <= heap < size

  claim reaches_all_below(rules, values, heap, values[heap])
  claim values[heap] == value_count - 1 or not reaches(rules, values, heap, values[heap])

  if heap < size - 1 { first_values_are_smallest(rules, size - 1, heap) }
  later_values_are_ignored(rules, first_values(rules, size - 1), values, heap)
}

pub proof fn later_values_are_ignored(rules: [Rule], values: [u16], longer: [u16], heap: Int) {
  require values.is_prefix_of(longer), heap <= values.size
  claim every value in 0..value_count {
    reaches(rules, values, heap, value) == reaches(rules, longer, heap, value)
  }
}

// A game has only one table, so any two solvers that meet `are_values` agree.
pub proof fn values_are_unique(rules: [Rule], values: [u16], longer: [u16]) {
  require are_values(rules, values), are_values(rules, longer), values.size <= longer.size
  claim values.is_prefix_of(longer)

  agree_below(rules, values, longer, values.size)
}

proof fn agree_below(rules: [Rule], a: [u16], b: [u16], size: Int) {
  require are_values(rules, a), are_values(rules, b), 0 <= size <= a.size <= b.size
  claim a[..size] == b[..size]

  if size > 0 { agree_below(rules, a, b, size - 1) }
}
