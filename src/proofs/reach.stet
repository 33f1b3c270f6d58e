// What a Reach knows at each heap, and why that gives the heap's value.
part of reach

// Whether each rule that splits is in `wide` or has its counts in `narrow`, and nothing else is.
spec fn are_sorted_out(rules: [Rule], wide: [Rule], narrow: [Size]) -> Bool {
  (every rule in wide {
    rules.has(rule) and rule.outcome.is_split and rule.counts() > most_narrow_counts
  })
    and (every taken in narrow {
      any rule in rules {
        rule.outcome.is_split and rule.least <= taken <= rule.largest()
      }
    })
    and every rule in rules {
      not rule.outcome.is_split
        or wide.has(rule)
        or every taken in rule.least..rule.largest() + 1 { narrow.has(taken) }
    }
}

spec fn are_within(wide: [Rule], narrow: [Size], stretch_size: Int, oldest: Int) -> Bool {
  (every rule in wide {
    stretch_size <= rule.counts() and rule.least + stretch_size <= oldest
  }) and every taken in narrow { taken <= oldest }
}

// A rest's place in the ring. Rests below 0 count back from its end.
spec fn slot_of(rest: Int, size: Int) -> Int {
  opaque

  require size > 0
  claim 0 <= result < size
  claim if rest >= 0 { result <= rest } else { result == max(rest + size, 0) }

  if rest >= 0 { rest % size } else { max(rest + size, 0) }
}

proof fn slot_is_remainder(rest: Int, size: Int) {
  require rest >= 0, size > 0
  claim slot_of(rest, size) == rest % size
}

proof fn slot_counts_back(heap: Int, taken: Int, size: Int) {
  require heap >= 0, 0 <= taken < size
  claim slot_of(heap - taken, size)
    == heap % size - taken + if taken > heap % size { size } else { 0 }
}

spec fn Reach.set(self, rest: Int) -> Missing { @splits[slot_of(rest, @splits.size)] }

spec fn until_in(untils: [i32], value: Int) -> Int { max(untils.get(value) else no_heap, no_heap) }

pub spec fn Reach.until(self, value: Int) -> Int { until_in(@reached_until, value) }

spec fn raised(untils: [i32], value: Int, is_chosen: Bool, until: Int) -> Int {
  if is_chosen { max(until_in(untils, value), until) } else { until_in(untils, value) }
}

// Whether `record_set` has done the values below `end`.
spec fn is_recorded(
  set: Missing,
  end: Int,
  until: Int,
  were_unrecorded: [u8],
  unrecorded: [u8],
  before: [i32],
  after: [i32],
) -> Bool {
  every value in 0..min(before.size, value_count) {
    is_lacking = set.start <= value < end and not set.has(value)
    bit_at(unrecorded, value) == (bit_at(were_unrecorded, value) and not is_lacking)
      and until_in(after, value)
        == raised(before, value, bit_at(were_unrecorded, value) and is_lacking, until)
  }
}

// Whether it has the same rules and sets as `earlier`, and knows at least as much.
pub spec fn Reach.follows(self, earlier: Reach) -> Bool {
  @has_game_of(earlier)
    and @wide_splits == earlier.wide_splits
    and @stretch_size == earlier.stretch_size
    and @splits == earlier.splits
    and @width() >= earlier.width()
    and every value: u16 { @until(value) >= earlier.until(value) }
}

// These two say that each move that it knows of is real.
spec fn Reach.are_untils_sound(self, heap: Int) -> Bool {
  every value: u16 { is_reached(@rules, value, heap, min(@until(value), @last)) }
}

spec fn Reach.is_open_sound(self, heap: Int) -> Bool {
  every value: u16 {
    @open.has(value) or is_reached(@rules, value, heap, min(@stretch_end - 1, @last))
  }
}

spec fn Reach.is_under_way(self, heap: Int) -> Bool {
  @stretch_end - @stretch_size <= heap < @stretch_end
    and @open.end() == @width()
    and @are_untils_sound(heap)
    and @is_open_sound(heap)
}

// These two say that it knows of each move to a rest that an earlier heap could leave too.
spec fn Reach.has_singles(self, heap: Int) -> Bool {
  every rule in @rules {
    every rest in 0..heap - rule.least { @has_single_of(rule, rest) }
  }
}

spec fn Reach.has_wide_splits(self, heap: Int) -> Bool {
  every rule in @wide_splits {
    every rest in 0..heap - rule.least {
      if rest + rule.least < @stretch_end - @stretch_size {
        @has_recorded(rule, rest)
      } else {
        @has_closed(rest)
      }
    }
  }
}

spec fn Reach.has_single_of(self, rule: Rule, rest: Int) -> Bool {
  every value: u16 {
    if has_single(rule.outcome, truth(@rules), rest, value) {
      @until(value) >= rest + rule.largest()
    }
  }
}

spec fn Reach.has_recorded(self, rule: Rule, rest: Int) -> Bool {
  every value: u16 {
    if has_split(truth(@rules), rest, value) { @until(value) >= min(rest + rule.largest(), @last) }
  }
}

spec fn Reach.has_recorded_stretch(self, rule: Rule) -> Bool {
  end = @stretch_end - rule.least
  every rest in max(end - @stretch_size, 0)..end { @has_recorded(rule, rest) }
}

spec fn Reach.has_closed(self, rest: Int) -> Bool {
  every value: u16 {
    if has_split(truth(@rules), rest, value) { not @open.has(value) }
  }
}

// Whether this heap can be the next that it's asked about.
pub spec fn Reach.is_ready(self, heap: Int) -> Bool {
  opaque

  (heap == @stretch_end or @is_under_way(heap))
    and @are_untils_sound(heap)
    and @has_singles(heap)
    and @has_wide_splits(heap)
    and @is_unused_after(heap)
}

spec fn Reach.is_unused_after(self, heap: Int) -> Bool {
  every slot in max(heap + 1, 0)..@splits.size { @splits[slot].end() == 0 }
}

// Whether the set lacks each value below `limit` that the rest's splits have, and lacks only values
// that are reached by every heap, from this one on, that the rule lets split that rest.
pub spec fn Reach.suits_rule(
  self,
  set: Missing,
  rest: Int,
  heap: Int,
  limit: Int,
  rule: Rule,
) -> Bool {
  until = min(rest + rule.largest(), @last)
  every value: u16 {
    if set.has(value) {
      value >= limit or not has_split(truth(@rules), rest, value)
    } else {
      is_reached(@rules, value, max(heap, rest + rule.least), until)
        and (value >= set.start or @until(value) >= until)
    }
  }
}

pub spec fn Reach.suits(self, set: Missing, rest: Int, heap: Int, limit: Int) -> Bool {
  opaque

  every rule in @rules {
    if rule.outcome.is_split { @suits_rule(set, rest, heap, limit, rule) }
  }
}

// Whether it has the sets that this heap needs, of the rests below `end`.
pub spec fn Reach.has_sets(self, heap: Int, end: Int, limit: Int) -> Bool {
  every rest in max(heap - @oldest(), 0)..end { @suits(@set(rest), rest, heap, limit) }
}

pub spec fn Reach.can_answer(self, heap: Int, limit: Int) -> Bool {
  heap <= @last
    and @has_sets(heap, heap + 1, limit)
    and are_below(truth(@rules), heap, @width())
    and (limit == value_count or splits_take_at_most(@rules, most_narrow_counts - 1))
}

// Sets go on suiting later heaps and lower limits.
pub proof fn keeps_sets(
  before: Reach,
  after: Reach,
  heap: Int,
  end: Int,
  limit: Int,
  later: Int,
  lower: Int,
) {
  require before.has_sets(heap, end, limit), after.follows(before), later >= heap, lower <= limit
  claim after.has_sets(later, end, lower)
}

proof fn can_still_answer(before: Reach, after: Reach, heap: Int, limit: Int) {
  require before.can_answer(heap, limit), after.follows(before)
  claim after.can_answer(heap, limit)
}

pub spec fn Reach.has_swapped_in(self, before: Reach, rest: Int, set: Missing) -> Bool {
  @has_game_of(before)
    and @wide_splits == before.wide_splits
    and @reached_until == before.reached_until
    and (@stretch_size, @stretch_end, @open)
      == (before.stretch_size, before.stretch_end, before.open)
    and @splits == before.splits.with_item_at(slot_of(rest, before.splits.size), set)
}

pub proof fn swapping_adds_a_set(
  before: Reach,
  after: Reach,
  set: Missing,
  rest: Int,
  heap: Int,
  limit: Int,
) {
  require 0 <= rest <= heap, after.has_swapped_in(before, rest, set), before.is_ready(heap)
  require before.has_sets(heap, rest, limit), before.suits(set, rest, heap, limit)
  claim after.is_ready(heap) and after.has_sets(heap, rest + 1, limit)

  prove after.is_ready(heap) by { unfold before.is_ready(heap) }
}

pub proof fn until_is_sound(reach: Reach, heap: Int, value: u16) {
  require reach.is_ready(heap)
  claim is_reached(reach.rules, value, heap, min(reach.until(value), reach.last))
}

proof fn wide_set_is_exact(reach: Reach, heap: Int, limit: Int, rule: Rule, rest: Int) {
  require reach.can_answer(heap, limit), reach.wide_splits.has(rule)
  require max(heap - rule.least - reach.stretch_size, 0) <= rest <= heap
  claim reach.suits_rule(reach.set(rest), rest, heap, value_count, rule)
  claim every value: u16 {
    if has_split(truth(reach.rules), rest, value) { value < reach.width() }
  }

  model.splits_are_below(truth(reach.rules), rest, reach.width())
}

spec fn Reach.all_miss(self, counts: [Size], heap: Int, value: Int) -> Bool {
  every taken in counts { @set(heap - taken).has(value) }
}

// Whether it knows of no move from the heap to this value.
spec fn Reach.is_open(self, heap: Int, value: Int) -> Bool {
  @open.has(value) and @until(value) < heap and @all_miss(@narrow_split_counts, heap, value)
}

proof fn closed_is_reached(reach: Reach, heap: Int, limit: Int, value: Int) {
  require heap >= 0,
    reach.is_under_way(heap),
    reach.is_unused_after(heap),
    reach.can_answer(heap, limit)
  require 0 <= value < value_count, not reach.is_open(heap, value)
  claim has_move(reach.rules, heap, value)
}

proof fn open_is_unreached(reach: Reach, heap: Int, limit: Int, value: Int) {
  require reach.has_singles(heap + 1),
    reach.has_wide_splits(heap + 1),
    reach.can_answer(heap, limit)
  require 0 <= value < min(limit, value_count), reach.is_open(heap, value)
  claim not has_move(reach.rules, heap, value)

  prove every rule in reach.rules {
    every rest in 0..heap + 1 {
      not model.leads_to(rule, truth(reach.rules), heap, rest, value)
    }
  } by {
    if rule.least <= heap - rest <= rule.largest() {
      if rule.outcome.is_split and not reach.wide_splits.has(rule) {
        prove reach.narrow_split_counts.has(heap - rest)
      }
    }
  }

  if has_move(reach.rules, heap, value) { model.move_has_rest(reach.rules, heap, value) }
}
