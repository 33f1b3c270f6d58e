// What a sheet promises to someone who follows it. In each promise, `truth` is the game's values,
// for as many heaps as you like.
part of sheet

import ./entries { Entry, works }
import ./game { Rule, are_values, is_legal, worth }
import ./model
import ./periodicity { is_far_out, repeats }

spec fn Sheet.is_start_of(self, truth: [u16]) -> Bool {
  @solved.values.is_prefix_of(truth) and are_values(@solved.rules, truth)
}

// "This sheet covers heaps of up to …"
spec fn Sheet.covers(self, heap: Int) -> Bool { 0 <= heap <= (@largest_covered() else heap) }

// "Keep subtracting … until it is in the table." It's none if the reader never gets there.
spec fn Sheet.look_up(self, heap: Int) -> u16? {
  decreases max(heap, 0)

  if heap <= @table_end { return @solved.values.get(heap) }
  if @step_back() is some(period) { @look_up(heap - period) } else { none }
}

// "Try that heap's moves until what you leave of it is worth the target. The smaller part never has
// to be above …"
spec fn Sheet.suggests(self, heap: Int, target: Int, small: Int, large: Int) -> Bool {
  is_legal(@solved.rules, heap, small, large)
    and small <= (@largest_small_part() else small)
    and @look_up(small) is some(a)
    and @look_up(large) is some(b)
    and (a ^ b) == target
}

// A reader finds the right value for each heap that the sheet covers.
pub proof fn look_up_is_right(sheet: Sheet, truth: [u16], heap: Int) {
  require sheet.is_start_of(truth)
  require sheet.covers(heap), heap < truth.size
  claim sheet.look_up(heap) == truth[heap]
  decreases heap

  pattern_holds(sheet, truth, heap)
  if heap > sheet.table_end and sheet.step_back() is some(period) {
    look_up_is_right(sheet, truth, heap - period)
  }
}

// "One always is": the reader's search finds a move for any target below the heap's value.
pub proof fn search_succeeds(sheet: Sheet, truth: [u16], heap: Int, target: Int) {
  require sheet.is_start_of(truth)
  require sheet.covers(heap), heap < truth.size, 0 <= target < truth[heap]
  claim any large in 0..heap {
    any small in 0..large + 1 { sheet.suggests(heap, target, small, large) }
  }

  prove every large in 0..heap {
    every small in 0..large + 1 {
      if is_legal(sheet.solved.rules, heap, small, large) and worth(truth, small, large) == target {
        any more in 0..heap {
          any less in 0..more + 1 { sheet.suggests(heap, target, less, more) }
        }
      }
    }
  } by {
    finds_one_as_good(sheet, truth, heap, small, large)
  }
}

// Whichever move the search finds, it's really worth the target.
pub proof fn search_is_right(
  sheet: Sheet,
  truth: [u16],
  heap: Int,
  target: Int,
  small: Int,
  large: Int,
) {
  require sheet.is_start_of(truth)
  require sheet.covers(heap), heap < truth.size, sheet.suggests(heap, target, small, large)
  claim worth(truth, small, large) == target

  look_up_is_right(sheet, truth, small)
}

// "Make the move that it gives for your target": the list has one, and it's legal on the real heap
// and leaves the target.
pub proof fn listed_move_is_right(sheet: Sheet, truth: [u16], heap: Int, target: Int) {
  require sheet.is_start_of(truth)
  require sheet.covers(heap), heap < truth.size, 0 <= target < truth[heap]
  claim if sheet.list_moves() returns list {
    list.gives_move(sheet.solved.rules, truth, heap, target)
  }

  decreases heap

  if heap >= sheet.solved.values.size and sheet.solved.finding is :forever(pattern) {
    pattern_holds(sheet, truth, heap)
    listed_move_is_right(sheet, truth, heap - pattern.period, target)

    // This is why it's enough to try an entry on the heaps that were worked out.
    if sheet.list_moves() returns list and list.look_up(heap, target) is some(entry) {
      works_a_period_later(sheet.solved.rules, truth, pattern, entry, heap - pattern.period, target)
    }
  }
}

// The same for all the heaps that have a value, which the example relies on.
pub proof fn whole_list_is_right(sheet: Sheet, truth: [u16]) {
  require sheet.is_start_of(truth)
  require sheet.has_value(truth.size - 1)
  claim if sheet.list_moves() returns list { list.is_right(sheet.solved.rules, truth) }

  if sheet.list_moves() returns list {
    prove every heap, value in truth {
      every target in 0..Int(value) {
        if list.covers(heap) { list.gives_move(sheet.solved.rules, truth, heap, target) }
      }
    } by {
      if list.covers(heap) { listed_move_is_right(sheet, truth, heap, target) }
    }
  }
}

// "Use --table … without --moves": no sheet for the game with that table could have a list.
pub proof fn long_table_is_refused(sheet: Sheet, longer: Sheet) {
  require longer.solved.rules == sheet.solved.rules, longer.table_end < sheet.solved.values.size
  require not move_list.has_room(sheet.solved.values, longer.table_end)
  claim not (longer.list_moves() succeeds)

  if sheet.solved.values.size <= longer.solved.values.size {
    model.values_are_unique(sheet.solved.rules, sheet.solved.values, longer.solved.values)
  } else {
    model.values_are_unique(sheet.solved.rules, longer.solved.values, sheet.solved.values)
  }
}

// "Pick a heap whose value has the total's largest piece": those are just the heaps whose target is
// below their value.
pub proof fn largest_piece_lowers(value: u16, total: u16, bit: Int) {
  require 0 <= bit < 16, (total >> bit) == 1
  claim has_bit(value, bit) == ((value ^ total) < value) by bits
}

proof fn pattern_holds(sheet: Sheet, truth: [u16], heap: Int) {
  require sheet.is_start_of(truth)
  require sheet.covers(heap), heap < truth.size
  claim if sheet.usable_pattern() is some(pattern) { repeats(truth, pattern, heap + 1) }

  if sheet.solved.finding is :forever(pattern) {
    periodicity.theorem(sheet.solved.rules, truth, pattern, sheet.solved.values.size, truth.size)
  }
}

proof fn finds_one_as_good(sheet: Sheet, truth: [u16], heap: Int, small: Int, large: Int) {
  require sheet.is_start_of(truth)
  require sheet.covers(heap), heap < truth.size, is_legal(sheet.solved.rules, heap, small, large)
  claim any more in 0..heap {
    any less in 0..more + 1 { sheet.suggests(heap, worth(truth, small, large), less, more) }
  }

  pattern_holds(sheet, truth, heap)
  less = if sheet.usable_pattern() is some(pattern) {
    periodicity.shortened(pattern, small)
  } else {
    small
  }

  if sheet.usable_pattern() is some(pattern) {
    periodicity.shortened_is_as_good(sheet.solved.rules, truth, pattern, heap, small, large)
  }

  look_up_is_right(sheet, truth, large + small - less)
}

// Far enough out, the larger part that a move leaves is inside the pattern.
proof fn works_a_period_later(
  rules: [Rule],
  truth: [u16],
  pattern: Pattern,
  entry: Entry,
  heap: Int,
  target: Int,
) {
  require is_far_out(rules, pattern, heap), repeats(truth, pattern, heap + pattern.period + 1)
  require works(rules, truth, entry, heap, target)
  claim works(rules, truth, entry, heap + pattern.period, target)
}
