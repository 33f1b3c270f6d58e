// A solved game. It gives the values of heaps, even past the last one that was worked out.
import ./game { HeapSize, Matches, Rule, are_values, is_legal, max_heap_size, max_matches, worth }
import ./pattern { Finding, Pattern, kept_subtracting, stepped_back }
import ./periodicity { is_far_out, repeats }

pub type Solution {
  pub readonly rules: List<Rule>,
  pub readonly values: List<u16>,  // Those that were worked out.
  pub readonly finding: Finding,   // Only a proved pattern is used past them.
} where 1 <= values.size <= max_matches + 1
  // Every value is the one that the plain definition gives.
  claim are_values(@rules, @values)
  claim @finding.holds(@rules, @values)

pub fn Solution.new(take rules: List<Rule>, take values: List<u16>) -> Solution {
  proved require are_values(rules, values)
  claim result.rules == rules and result.values == values

  finding = pattern.find(rules, values)
  Solution { rules, values, finding }
}

// The largest heap whose value was worked out.
pub fn Solution.last(self) -> Matches { @values.size - 1 }

// The value of every heap that has one.
pub spec fn Solution.all_values(self) -> [u16] {
  // Each is the one that the plain definition gives.
  claim are_values(@rules, result) and @values.is_prefix_of(result)
  claim result.size == if @finding is :forever(_) { 1_000_000_001 } else { @values.size }

  proof if @finding is :forever(pattern) {
    all = carried_on(@values, pattern, max_heap_size + 1)
    periodicity.carrying_on_is_right(@rules, @values, all, pattern)
  }

  if @finding is :forever(pattern) {
    carried_on(@values, pattern, max_heap_size + 1)
  } else {
    @values
  }
}

spec fn carried_on(values: [u16], pattern: Pattern, size: Int) -> [u16] {
  claim result.size == max(size, values.size) and values.is_prefix_of(result)
  claim if repeats(values, pattern, values.size) and pattern.end() < values.size {
    repeats(result, pattern, result.size)
  }

  decreases max(size, 0)

  if size <= values.size { return values }
  earlier = carried_on(values, pattern, size - 1)
  earlier + [earlier.get(size - 1 - pattern.period) else 0]
}

pub fn Solution.has_value(self, heap: HeapSize) -> Bool {
  claim result == (heap < @all_values().size)

  heap < @values.size or @finding is :forever(_)
}

// The heap itself if it was worked out, or else the largest such heap that is a whole number of
// periods smaller. That one is so far out that it has moves to all the same values.
pub fn Solution.stand_in(self, heap: HeapSize) -> Matches {
  require @has_value(heap)

  if @finding is :forever(pattern) { stepped_back(heap, @last(), pattern.period) } else { heap }
}

pub fn Solution.value(self, heap: HeapSize) -> u16 {
  claim @all_values().get(heap) == result

  proof if @finding is :forever(pattern) and @has_value(heap) {
    value_is_kept(@all_values(), pattern, @last(), heap)
  }

  @values[@stand_in(heap)]
}

// A move on the stand-in is one on the heap, if its larger part keeps the periods between them.
pub proof fn move_carries_over(solved: Solution, heap: HeapSize, small: Int, large: Int) {
  require solved.has_value(heap)
  claim if solved.stand_in(heap) returns stand_in
      and is_legal(solved.rules, stand_in, small, large) {
    is_legal(solved.rules, heap, small, large + heap - stand_in)
      and worth(solved.all_values(), small, large + heap - stand_in)
        == worth(solved.values, small, large)
  }

  if solved.finding is :forever(pattern) {
    move_is_kept(solved.rules, solved.all_values(), pattern, solved.last(), heap, small, large)
  }
}

proof fn value_is_kept(all: [u16], pattern: Pattern, last: Int, heap: Int) {
  require repeats(all, pattern, all.size), pattern.end() <= last, heap < all.size
  claim all.get(heap) == all.get(kept_subtracting(heap, last, pattern.period))
  decreases max(heap - last, 0)

  if heap > last { value_is_kept(all, pattern, last, heap - pattern.period) }
}

proof fn move_is_kept(
  rules: [Rule],
  all: [u16],
  pattern: Pattern,
  last: Int,
  heap: Int,
  small: Int,
  large: Int,
) {
  spec stand_in = kept_subtracting(heap, last, pattern.period)

  require repeats(all, pattern, all.size), is_far_out(rules, pattern, last + 1 - pattern.period)
  require heap < all.size

  claim if is_legal(rules, stand_in, small, large) {
    is_legal(rules, heap, small, large + heap - stand_in)
      and worth(all, small, large + heap - stand_in) == worth(all, small, large)
  }

  decreases max(heap - last, 0)

  if heap > last {
    move_is_kept(rules, all, pattern, last, heap - pattern.period, small, large)
  }
}
