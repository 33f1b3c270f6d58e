// Gives the values of heaps, even past the last one that was worked out.
import ./game { HeapSize, Matches, Rule, are_values, max_heap_size, max_matches }
import ./pattern { Finding, Pattern, stepped_back }
import ./periodicity { is_far_out, repeats }

pub type Solution {
  pub readonly rules: [Rule],
  pub readonly values: [u16],  // Those that were worked out.
  forever: Pattern?,           // An unproved pattern may break just past them, so it's left out.
} where 1 <= values.size <= max_matches + 1
  claim are_values(@rules, @values)
  claim if @forever is some(found) { is_proved(@rules, @values, found) }

pub spec fn is_proved(rules: [Rule], values: [u16], found: Pattern) -> Bool {
  repeats(values, found, values.size) and is_far_out(rules, found, values.size - found.period)
}

pub fn Solution.new(rules: [Rule], values: [u16], finding: Finding) -> Solution {
  proved require are_values(rules, values)
  proved require if finding is :forever(found) { is_proved(rules, values, found) }

  Solution { rules, values, forever: if finding is :forever(found) { some(found) } else { none } }
}

// The value of every heap that has one.
pub spec fn Solution.all_values(self) -> [u16] {
  if @forever is some(found) { carried_on(@values, found, max_heap_size + 1) } else { @values }
}

spec fn carried_on(values: [u16], found: Pattern, size: Int) -> [u16] {
  decreases max(size, 0)

  if size <= values.size { return values }
  earlier = carried_on(values, found, size - 1)
  earlier + [earlier.get(size - 1 - found.period) else 0]
}

pub fn Solution.has_value(self, heap: HeapSize) -> Bool {
  heap < @values.size or @forever is not none
}

// The heap itself if it was worked out, or else the largest such heap that is a whole number of
// periods smaller. That one is so far out that it has moves to all the same values.
pub fn Solution.stand_in(self, heap: HeapSize) -> Matches {
  require @has_value(heap)

  if @forever is some(found) { stepped_back(heap, @values.size - 1, found.period) } else { heap }
}

pub fn Solution.value(self, heap: HeapSize) -> u16 { @values[@stand_in(heap)] }
