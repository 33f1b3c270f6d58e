// Gives the values of heaps, even past the last one that was worked out.
import ./game { HeapSize, Matches, Rule, are_values, is_legal, max_heap_size, max_matches, worth }
import ./pattern { Finding, Pattern, kept_subtracting, stepped_back }
import ./periodicity { is_far_out, repeats }

pub type Solution {
  pub readonly rules: [Rule],
  pub readonly values: [u16],  // Those that were worked out.
  forever: Pattern?,           // An unproved pattern may break just past them, so it's left out.
} where 1 <= values.size <= max_matches + 1
  claim are_values(@rules, @values)
  claim if @forever is some(pattern) { is_proved(@rules, @values, pattern) }

pub spec fn is_proved(rules: [Rule], values: [u16], pattern: Pattern) -> Bool {
  repeats(values, pattern, values.size) and is_far_out(rules, pattern, values.size - pattern.period)
}

pub fn Solution.new(rules: [Rule], values: [u16], finding: Finding) -> Solution {
  proved require are_values(rules, values)
  proved require if finding is :forever(pattern) { is_proved(rules, values, pattern) }
  claim result.rules == rules and result.values == values
  claim result.all_values().size == if finding is :forever(_) { 1_000_000_001 } else { values.size }

  Solution {
    rules,
    values,
    forever: if finding is :forever(pattern) { some(pattern) } else { none },
  }
}

// The value of every heap that has one.
pub spec fn Solution.all_values(self) -> [u16] {
  // Each is the one that the plain definition gives.
  claim are_values(@rules, result) and @values.is_prefix_of(result)

  proof if @forever is some(pattern) {
    all = carried_on(@values, pattern, max_heap_size + 1)
    periodicity.carrying_on_is_right(@rules, @values, all, pattern)
  }

  if @forever is some(pattern) { carried_on(@values, pattern, max_heap_size + 1) } else { @values }
}

spec fn carried_on(values: [u16], pattern: Pattern, size: Int) -> [u16] {
  claim result.size == max(size, values.size) and values.is_prefix_of(result)
  claim if repeats(values, pattern, values.size) and pattern.end() < values.size {
    repeats(result, pattern, result.size)
  }

  decreases max(size, 0)

  if size <= values.size { return values }
  earlier = carried_on(values, pattern, size - 1)
  earlier + [earlier.get(size - 1 - pattern.period) else 0]
}

pub fn Solution.has_value(self, heap: HeapSize) -> Bool {
  claim result == (heap < @all_values().size)

  heap < @values.size or @forever is not none
}

// The heap itself if it was worked out, or else the largest such heap that is a whole number of
// periods smaller. That one is so far out that it has moves to all the same values.
pub fn Solution.stand_in(self, heap: HeapSize) -> Matches {
  require @has_value(heap)

  if @forever is some(pattern) {
    stepped_back(heap, @values.size - 1, pattern.period)
  } else {
    heap
  }
}

pub fn Solution.value(self, heap: HeapSize) -> u16 {
  claim @all_values().get(heap) == result

  proof if @forever is some(pattern) and @has_value(heap) {
    value_is_kept(@all_values(), pattern, @values.size - 1, heap)
  }

  @values[@stand_in(heap)]
}

// A move on the stand-in is one on the heap, if its larger part keeps the periods between them.
pub proof fn move_carries_over(solved: Solution, heap: HeapSize, small: Int, large: Int) {
  require solved.has_value(heap)
  claim if solved.stand_in(heap) returns stand_in
      and is_legal(solved.rules, stand_in, small, large) {
    is_legal(solved.rules, heap, small, large + heap - stand_in)
      and worth(solved.all_values(), small, large + heap - stand_in)
        == worth(solved.values, small, large)
  }

  if solved.forever is some(pattern) {
    move_is_kept(
      solved.rules,
      solved.all_values(),
      pattern,
      solved.values.size - 1,
      heap,
      small,
      large,
    )
  }
}

proof fn value_is_kept(all: [u16], pattern: Pattern, last: Int, heap: Int) {
  require repeats(all, pattern, all.size), pattern.end() <= last, heap < all.size
  claim all.get(heap) == all.get(kept_subtracting(heap, last, pattern.period))
  decreases max(heap - last, 0)

  if heap > last { value_is_kept(all, pattern, last, heap - pattern.period) }
}

proof fn move_is_kept(
  rules: [Rule],
  all: [u16],
  pattern: Pattern,
  last: Int,
  heap: Int,
  small: Int,
  large: Int,
) {
  spec stand_in = kept_subtracting(heap, last, pattern.period)

  require repeats(all, pattern, all.size), is_far_out(rules, pattern, last + 1 - pattern.period)
  require heap < all.size

  claim if is_legal(rules, stand_in, small, large) {
    is_legal(rules, heap, small, large + heap - stand_in)
      and worth(all, small, large + heap - stand_in) == worth(all, small, large)
  }

  decreases max(heap - last, 0)

  if heap > last {
    move_is_kept(rules, all, pattern, last, heap - pattern.period, small, large)
  }
}
