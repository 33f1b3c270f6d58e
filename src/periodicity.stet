// The periodicity theorem of Guy and Smith, extended to uneven splits.
//
// Far enough out, every move from a heap leaves a part that lies inside the pattern. Adding a
// period to that part, or taking one away, pairs the heap's moves with those of the heap a period
// larger. So the two heaps reach the same values, and have the same value.
import ./game { Rule, are_values, is_legal, reaches, worth }
import ./model
import ./pattern { Pattern }

// Whether the first `size` values repeat from the pattern's start on.
pub spec fn repeats(values: [u16], pattern: Pattern, size: Int) -> Bool {
  every heap in pattern.start..size - pattern.period {
    values.get(heap) == values.get(heap + pattern.period)
  }
}

// Whether every move from this heap leaves enough matches for the pairing to work.
pub spec fn is_far_out(rules: [Rule], pattern: Pattern, heap: Int) -> Bool {
  heap >= pattern.start and every rule in rules {
    rule.most is some(most)
      and heap - most
        >= if rule.outcome.is_split { 2 * (pattern.start + pattern.period) } else { pattern.start }
  }
}

// A pattern that holds for the first `checked` values, which reach far enough out, never breaks.
pub proof fn theorem(rules: [Rule], values: [u16], pattern: Pattern, checked: Int, size: Int) {
  require are_values(rules, values), checked <= size <= values.size
  require repeats(values, pattern, checked), is_far_out(rules, pattern, checked - pattern.period)
  claim repeats(values, pattern, size)
  decreases size - checked

  if size > checked {
    theorem(rules, values, pattern, checked, size - 1)
    next_repeats(rules, values, pattern, size - 1 - pattern.period)
  }
}

// The converse: carrying such a pattern on gives the game's values.
pub proof fn carrying_on_is_right(rules: [Rule], known: [u16], values: [u16], pattern: Pattern) {
  require are_values(rules, known), known.is_prefix_of(values)
  require repeats(values, pattern, values.size),
    is_far_out(rules, pattern, known.size - pattern.period)
  claim are_values(rules, values)

  prove every heap in 0..values.size { is_right_at(rules, values, heap) } by {
    carried_value_is_right(rules, known, values, pattern, heap)
  }
}

spec fn is_right_at(rules: [Rule], values: [u16], heap: Int) -> Bool {
  values.get(heap) is some(value)
    and not reaches(rules, values, heap, value)
    and game.reaches_all_below(rules, values, heap, value)
}

proof fn carried_value_is_right(
  rules: [Rule],
  known: [u16],
  values: [u16],
  pattern: Pattern,
  heap: Int,
) {
  require are_values(rules, known), known.is_prefix_of(values), 0 <= heap < values.size
  require repeats(values, pattern, values.size),
    is_far_out(rules, pattern, known.size - pattern.period)
  claim is_right_at(rules, values, heap)
  decreases heap

  if heap < known.size {
    model.later_values_are_ignored(rules, known, values, heap)
  } else {
    earlier = heap - pattern.period
    carried_value_is_right(rules, known, values, pattern, earlier)
    prove every value in 0..model.value_count {
      reaches(rules, values, earlier, value) == reaches(rules, values, heap, value)
    } by {
      same_reach(rules, values, pattern, earlier, value)
    }
  }
}

// Whether this heap is the next to which the pattern can be extended.
spec fn is_next(rules: [Rule], values: [u16], pattern: Pattern, heap: Int) -> Bool {
  is_far_out(rules, pattern, heap)
    and heap + pattern.period < values.size
    and repeats(values, pattern, heap + pattern.period)
}

proof fn next_repeats(rules: [Rule], values: [u16], pattern: Pattern, heap: Int) {
  require are_values(rules, values), is_next(rules, values, pattern, heap)
  claim values[heap] == values[heap + pattern.period]

  // If one value were lower, the other heap would reach it, and then so would its own heap.
  same_reach(rules, values, pattern, heap, values[heap])
}

// A move from the larger heap gives up the period from its smaller part, if that can spare it, so
// that uneven parts never become equal.
proof fn same_reach(rules: [Rule], values: [u16], pattern: Pattern, heap: Int, value: Int) {
  require is_next(rules, values, pattern, heap)
  claim reaches(rules, values, heap, value) == reaches(rules, values, heap + pattern.period, value)
}

// If both parts of a split are past the first repeat, moving a period's worth of matches from the
// smaller to the larger changes neither value. This does that until the smaller is in the repeat.
pub spec fn shortened(pattern: Pattern, small: Int) -> Int {
  claim 0 <= small - result and result <= pattern.end()
  decreases max(small, 0)

  if small <= pattern.end() { small } else { shortened(pattern, small - pattern.period) }
}

pub proof fn shortened_is_as_good(
  rules: [Rule],
  values: [u16],
  pattern: Pattern,
  heap: Int,
  small: Int,
  large: Int,
) {
  spec less = shortened(pattern, small)

  require repeats(values, pattern, heap), is_legal(rules, heap, small, large)

  claim is_legal(rules, heap, less, large + small - less)
  claim worth(values, less, large + small - less) == worth(values, small, large)

  decreases small

  if small > pattern.end() {
    shortened_is_as_good(
      rules,
      values,
      pattern,
      heap,
      small - pattern.period,
      large + pattern.period,
    )
  }
}

// Copying from the same place in the first repeat extends the pattern.
pub proof fn copy_repeats(
  before: [u16],
  after: [u16],
  pattern: Pattern,
  from: Int,
  to: Int,
  count: Int,
) {
  require repeats(before, pattern, to), pattern.end() < to, 0 <= count <= to - from
  require from == pattern.start + (to - pattern.start) % pattern.period
  require to + count <= before.size == after.size
  require after[..to] == before[..to], after[to..to + count] == before[from..from + count]
  claim repeats(after, pattern, to + count)

  periods = (to - pattern.start) / pattern.period
  prove every heap in to - pattern.period..min(to, to + count - pattern.period) {
    before[heap] == before[heap + pattern.period - to + from]
  } by {
    many_periods(before, pattern, to, heap + pattern.period - to + from, periods - 1)
  }
}

proof fn many_periods(values: [u16], pattern: Pattern, size: Int, heap: Int, periods: Int) {
  require repeats(values, pattern, size), heap >= pattern.start, periods >= 0
  require heap + periods * pattern.period < size
  claim values.get(heap) == values.get(heap + periods * pattern.period)
  decreases periods

  if periods > 0 { many_periods(values, pattern, size, heap, periods - 1) }
}
