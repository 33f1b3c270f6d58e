// Finds a winning move, by the steps that the sheet gives its reader.
import ./game {
  HeapSize, Matches, Move, Outcome, Rule, allows, are_values, is_legal, leaves, reaches, worth,
}
import ./solution { Solution }

// Make this move on the heap at index `at`.
pub data Advice { at: Size, move: Move }

pub spec fn nim_sum(values: [u16], heaps: [HeapSize]) -> u16 {
  last = heaps.last() else return 0
  nim_sum(values, heaps[..heaps.size - 1]) ^ (values.get(last) else 0)
}

// The nim-sum of the other heaps and the two parts that a move on `heaps[at]` leaves.
pub spec fn sum_after(values: [u16], heaps: [HeapSize], at: Int, move: Move) -> u16 {
  nim_sum(values, heaps.without(at)) ^ worth(values, move.small, move.large)
}

// The exclusive-or of the heaps' values. The player to move is lost exactly when it's 0.
pub fn total(solved: Solution, heaps: [HeapSize]) -> u16 {
  claim result == nim_sum(solved.all_values(), heaps)

  var sum: u16 = 0
  for heap in heaps { sum ^= solved.value(heap) }

  sum
}

// Returns none if the position is lost.
pub fn winning_move(solved: Solution, heaps: [HeapSize]) -> Advice? {
  spec values = solved.all_values()

  require every heap in heaps { solved.has_value(heap) }

  // The move is legal, and leaves a total of 0.
  claim if result is some(advice) {
    advice.at < heaps.size
      and is_legal(solved.rules, heaps[advice.at], advice.move.small, advice.move.large)
      and sum_after(values, heaps, advice.at, advice.move) == 0
  }

  // Every other total has such a move.
  claim (result is none) == (nim_sum(values, heaps) == 0)

  sum = total(solved, heaps)
  proof some_heap_can_drop(values, heaps, sum)

  // The heaps whose value this lowers are those that have the total's highest bit.
  at = try heaps.find_where(heap => (solved.value(heap) ^ sum) < solved.value(heap))
  heap = heaps[at]
  proof sum_without(values, heaps, at)
  Advice { at, move: try move_on_any_heap(solved, heap, solved.value(heap) ^ sum) }
}

// Searching a huge heap could take a step for each of its splits. Its stand-in has the same first
// move, except that the periods between them are missing from the larger part.
fn move_on_any_heap(solved: Solution, heap: HeapSize, target: u16) -> Move? {
  claim match result {
    some(move) => is_legal(solved.rules, heap, move.small, move.large)
      and worth(solved.all_values(), move.small, move.large) == target
    none => target >= solved.value(heap)
  }

  stand_in = solved.stand_in(heap)
  Move { small, large } = try move_to(solved.rules, solved.values, stand_in, target)
  proof solution.move_carries_over(solved, heap, small, large)
  Move { small, large: large + heap - stand_in }
}

// Returns a move that leaves parts whose values combine to `target`, if there is one.
fn move_to(rules: [Rule], values: [u16], heap: Matches, target: u16) -> Move? {
  claim match result {
    some(move) => is_legal(rules, heap, move.small, move.large)
      and worth(values, move.small, move.large) == target
    none => not reaches(rules, values, heap, target)
  }

  for rule in rules {
    if move_by_rule(rule, values, heap, target) is some(move) { return move }
  }

  none
}

fn move_by_rule(rule: Rule, values: [u16], heap: Matches, target: u16) -> Move? {
  claim match result {
    some(move) =>
      allows(rule, heap, move.small, move.large) and worth(values, move.small, move.large) == target
    none => every small: Int {
      every large: Int {
        not (allows(rule, heap, small, large) and worth(values, small, large) == target)
      }
    }
  }

  for taken in rule.least..min(rule.most else heap, heap) + 1 {
    invariant every small: Int {
      every large: Int {
        not (heap - small - large < taken
          and allows(rule, heap, small, large)
          and worth(values, small, large) == target)
      }
    }

    if parts_worth(rule.outcome, values, heap - taken, target) is some(move) { return move }
  }

  none
}

fn parts_worth(outcome: Outcome, values: [u16], rest: Matches, target: u16) -> Move? {
  claim match result {
    some(move) => move.small + move.large == rest
      and leaves(outcome, move.small, move.large)
      and worth(values, move.small, move.large) == target
    none => every small: Int {
      every large: Int {
        not (small + large == rest
          and leaves(outcome, small, large)
          and worth(values, small, large) == target)
      }
    }
  }

  (first, last) = smaller_parts(outcome, rest)
  for small in first..last + 1 {
    if (values[small] ^ values[rest - small]) == target {
      return Move { small, large: rest - small }
    }
  }

  none
}

// The first and last size that the smaller part can have. If there's none, the last is lower.
fn smaller_parts(outcome: Outcome, rest: Matches) -> (Int, Int) {
  match outcome {
    :clear => (0, if rest == 0 { 0 } else { -1 })
    :shrink => (0, if rest > 0 { 0 } else { -1 })
    :split => (1, rest / 2)
    :uneven => (1, (rest - 1) / 2)
  }
}

// A reader may choose another heap or move than `winning_move` does, and wins just the same.
pub proof fn any_target_wins(values: [u16], heaps: [HeapSize], at: Size, move: Move) {
  spec sum = nim_sum(values, heaps)

  require at < heaps.size, every heap in heaps { heap < values.size }

  // Unless the total is 0, some heap's target is below its value.
  claim sum == 0 or any heap in heaps { (values[heap] ^ sum) < values[heap] }

  // Any move that's worth its heap's target leaves a total of 0.
  claim if worth(values, move.small, move.large) == (values[heaps[at]] ^ sum) {
    sum_after(values, heaps, at, move) == 0
  }

  some_heap_can_drop(values, heaps, sum)
  sum_without(values, heaps, at)
}

// The other half of the Sprague-Grundy theorem: whatever the opponent does with a total of 0, the
// total is no longer 0. Every game ends, so the player who keeps restoring 0 moves last.
pub proof fn zero_is_lost(rules: [Rule], values: [u16], heaps: [HeapSize], at: Size, move: Move) {
  require are_values(rules, values), nim_sum(values, heaps) == 0
  require at < heaps.size, heaps[at] < values.size
  require is_legal(rules, heaps[at], move.small, move.large)
  claim sum_after(values, heaps, at, move) != 0

  sum_without(values, heaps, at)
  prove reaches(rules, values, heaps[at], worth(values, move.small, move.large))
}

proof fn sum_without(values: [u16], heaps: [HeapSize], at: Int) {
  require 0 <= at < heaps.size, heaps[at] < values.size
  claim nim_sum(values, heaps.without(at)) == nim_sum(values, heaps) ^ values[heaps[at]]

  earlier = heaps[..heaps.size - 1]
  if at < earlier.size {
    sum_without(values, earlier, at)
    prove heaps.without(at)[..heaps.size - 2] == earlier.without(at)
  }
}

// If the nim-sum has the highest bit of `mask`, then so does some heap's value.
proof fn some_heap_can_drop(values: [u16], heaps: [HeapSize], mask: u16) {
  require every heap in heaps { heap < values.size }
  claim if (nim_sum(values, heaps) ^ mask) < nim_sum(values, heaps) {
    any heap in heaps { (values[heap] ^ mask) < values[heap] }
  }

  last = heaps.last() else return
  earlier = heaps[..heaps.size - 1]
  some_heap_can_drop(values, earlier, mask)
  highest_bit_has_a_source(nim_sum(values, earlier), values[last], mask)
}

proof fn highest_bit_has_a_source(a: u16, b: u16, mask: u16) {
  claim if (a ^ b ^ mask) < (a ^ b) { (a ^ mask) < a or (b ^ mask) < b } by bits
}
