// Finds a repeating pattern in the values, and decides whether it is bound to last forever.
import ./game { HeapSize, Matches, Rule, max_matches }
import ./periodicity { is_far_out, repeats }

pub type Period = Int where 1 <= it <= max_matches

// From heap `start` on, adding `period` matches doesn't change a heap's value. A pattern never
// starts at 0, since an empty heap can't be one part of a split.
pub data Pattern { start: Matches, period: Period } where start > 0

// The largest heap of the first repeat. A table that goes this far holds the whole pattern.
pub fn Pattern.end(self) -> Int { @start + @period - 1 }

// Where a heap ends up if you keep subtracting the period until it's `end` or less.
pub spec fn kept_subtracting(heap: Int, end: Int, period: Int) -> Int {
  require period > 0
  claim if heap <= end { result == heap } else { end - period < result <= end }
  decreases max(heap - end, 0)

  if heap <= end { heap } else { kept_subtracting(heap - period, end, period) }
}

// The same in one step, however large the heap is.
pub fn stepped_back(heap: HeapSize, end: Matches, period: Period) -> Matches {
  claim result == kept_subtracting(heap, end, period)

  if heap <= end { return heap }
  times = (heap - end).ceil_div(period)
  proof subtracts_at_once(heap, end, period, times)
  heap - times * period
}

proof fn subtracts_at_once(heap: Int, end: Int, period: Int, times: Int) {
  require period > 0, times >= 0, end - period < heap - times * period <= end
  claim kept_subtracting(heap, end, period) == heap - times * period
  decreases times

  if times > 0 { subtracts_at_once(heap - period, end, period, times - 1) }
}

pub type Finding =
  | forever(Pattern)
  | so_far(Pattern)  // It holds up to the last value, but that doesn't prove it.
  | no_pattern

// The pattern, whether or not it's proved.
pub fn Finding.pattern(self) -> Pattern? {
  if self is :forever(pattern) | :so_far(pattern) { pattern } else { none }
}

// Whether any pattern holds for all these values, and a proved one meets the periodicity theorem.
pub spec fn Finding.holds(self, rules: [Rule], values: [u16]) -> Bool {
  match self {
    :forever(pattern) => repeats(values, pattern, values.size)
      and is_far_out(rules, pattern, values.size - pattern.period)
    :so_far(pattern) => repeats(values, pattern, values.size)
    :no_pattern => true
  }
}

// A pattern that is called certain holds in every longer table of the game's values.
pub proof fn forever_is_forever(rules: [Rule], values: [u16], longer: [u16]) {
  require 1 <= values.size <= max_matches + 1, rules.size <= 1 << 48
  require values.is_prefix_of(longer), game.are_values(rules, longer)
  claim if find(rules, values) returns :forever(pattern) { repeats(longer, pattern, longer.size) }

  if find(rules, values) returns :forever(pattern) {
    periodicity.theorem(rules, longer, pattern, values.size, longer.size)
  }
}

pub fn find(rules: [Rule], values: [u16]) -> Finding {
  require 1 <= values.size <= max_matches + 1
  claim result.holds(rules, values)

  most_taken = longest_take(rules)
  has_splits = rules.any(rule => rule.outcome.is_split)

  // A longer period can't come three times, so it's neither certain with splits nor striking.
  longest_period = if has_splits or most_taken is none { values.size / 3 } else { values.size - 2 }
  var best: Pattern? = none, period = 1, overlap = 0
  while period <= longest_period {
    // A longer period is no improvement unless it gets past the heap that stopped the last one.
    obstacle = values.size - 1 - overlap
    if obstacle <= period { break }
    if values[obstacle] != values[obstacle - period] {
      period += 1
      continue
    }

    overlap = count_repeated(values, period)
    pattern = Pattern { start: values.size - period - overlap, period }
    if most_taken is some(most) and values.size >= values_needed(pattern, most, has_splits) {
      return :forever(checked(values, pattern))
    }

    if is_striking(pattern, values.size) and pattern.end() < (best?.end() else values.size) {
      best = pattern
    }

    // By Fine and Wilf's theorem, a longer period that fits in the overlap either starts where this
    // one does, or repeats for less than this period. Neither is an improvement.
    period = max(period, overlap) + 1
  }

  pattern = best else return :no_pattern
  :so_far(checked(values, pattern))
}

// The most that any move takes, or none if there's no limit.
fn longest_take(rules: [Rule]) -> Matches? {
  claim if result is some(longest) {
    every rule in rules { rule.most is some(most) and most <= longest }
  }

  var longest: Matches = 0
  for rule in rules { longest = max(longest, try rule.most) }
  longest
}

// Guy and Smith's periodicity theorem says that a pattern which fills this many values never
// breaks. With splits we ask for one more period than they do, which covers uneven splits too.
fn values_needed(pattern: Pattern, most: Matches, has_splits: Bool) -> Int {
  if has_splits {
    2 * pattern.start + 3 * pattern.period + most
  } else {
    pattern.start + pattern.period + most
  }
}

// A few values at the end often repeat by chance. An unproved pattern is only worth a mention if it
// comes three times, and its repeats fill a tenth of the heaps.
fn is_striking(pattern: Pattern, size: Size) -> Bool {
  size - pattern.start >= 3 * pattern.period and 10 * (size - 1 - pattern.end()) >= size
}

fn checked(values: [u16], pattern: Pattern) -> Pattern {
  claim result == pattern and repeats(values, pattern, values.size)

  for heap in pattern.start + pattern.period..values.size {
    if values[heap] != values[heap - pattern.period] { panic("a candidate doesn't repeat") }
  }

  pattern
}

// How many of the last values equal the one that's a period earlier, leaving out heap 0.
fn count_repeated(values: [u16], period: Size) -> Size {
  var heap = values.size - 1
  while heap > period and values[heap] == values[heap - period] { heap -= 1 }
  values.size - 1 - heap
}
