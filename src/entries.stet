// Finds the entries for a row in the list of moves.
import ./game { HeapSize, Matches, Move, Outcome, Rule, is_legal, max_matches, offers, worth }
import ./pattern { Period }
import ./spans { Spans, span }

// A move, put so that it can be tried on a heap of any size.
pub type Entry =
  | all                                   // Take the whole heap.
  | count(taken: Matches, part: Matches)  // Take this many, and split any part off the rest.

pub spec fn Entry.small(self) -> Int {
  if self is :count(_, part) { part } else { 0 }
}

pub spec fn Entry.large(self, heap: Int) -> Int {
  if self is :count(taken, part) { heap - taken - part } else { 0 }
}

// Whether the entry is a legal move on the heap, and leaves the target.
pub spec fn works(rules: [Rule], values: [u16], entry: Entry, heap: Int, target: Int) -> Bool {
  is_legal(rules, heap, entry.small(), entry.large(heap))
    and worth(values, entry.small(), entry.large(heap)) == target
}

// Whether it works on the heap, and on each one with a value that comes down to it by the period.
pub spec fn lasts(
  rules: [Rule],
  values: [u16],
  entry: Entry,
  heap: Int,
  target: Int,
  period: Period?,
) -> Bool {
  claim if result { works(rules, values, entry, heap, target) }
  decreases max(values.size - heap, 0)

  works(rules, values, entry, heap, target)
    and if period is some(step) and heap + step < values.size {
      lasts(rules, values, entry, heap + step, target, period)
    }
}

// The whole heap, then a count alone, and then a split, by fewest taken and then by smallest part.
spec fn Entry.comes_before(self, other: Entry) -> Bool {
  :count(other_taken, other_part) = other else return false
  :count(taken, part) = self else return true
  if (part == 0) != (other_part == 0) { return part == 0 }
  taken < other_taken or (taken == other_taken and part < other_part)
}

pub spec fn is_first(
  rules: [Rule],
  values: [u16],
  entry: Entry,
  heap: Int,
  target: Int,
  period: Period?,
) -> Bool {
  lasts(rules, values, entry, heap, target, period) and every other: Entry {
    not (other.comes_before(entry) and lasts(rules, values, other, heap, target, period))
  }
}

pub spec fn is_row(rules: [Rule], values: [u16], row: [Entry], heap: Int, period: Period?) -> Bool {
  values.get(heap) is some(value)
    and row.size == value
    and every target, entry in row { is_first(rules, values, entry, heap, target, period) }
}

pub spec fn has_row(rules: [Rule], values: [u16], heap: Int, period: Period?) -> Bool {
  values.get(heap) is some(value) and every target in 0..Int(value) {
    any entry: Entry { lasts(rules, values, entry, heap, target, period) }
  }
}

// A heap that stands for no other has a row. So a list can always end, at the last heap if no
// sooner.
pub proof fn lone_heap_has_row(rules: [Rule], values: [u16], heap: Matches, period: Period?) {
  require game.are_values(rules, values), heap < values.size
  require if period is some(step) { heap + step >= values.size }
  claim has_row(rules, values, heap, period)

  prove every large in 0..heap {
    every small in 0..large + 1 {
      if is_legal(rules, heap, small, large) {
        lasts(
          rules,
          values,
          :count(heap - small - large, small),
          heap,
          worth(values, small, large),
          period,
        )
      }
    }
  }
}

// The two parts that the entry leaves of a heap that's large enough for it.
pub inline fn Entry.on(self, heap: HeapSize) -> Move {
  claim result.small == @small() and result.large == @large(heap)

  match self {
    :all => Move { small: 0, large: 0 }
    :count(taken, part) => Move { small: part, large: heap - taken - part }
  }
}

pub fn Entry.text(self) -> Text {
  match self {
    :all => "all"
    :count(taken, 0) => "{taken}"
    :count(taken, part) => "{taken}/{part}"
  }
}

// A game may have thousands of rules, or only huge counts, so this indexes its rules by count.
pub type Finder {
  pub readonly rules: [Rule],
  pub readonly values: [u16],
  pub readonly period: Period?,  // What the sheet says to keep subtracting, if anything.
  offered: List<[Bool; 4]>,      // Whether some rule allows each count, with each outcome.
  shrink_counts: List<Matches>,  // The counts that may leave one heap, from the fewest up.
  split_counts: List<Matches>,   // Those that may leave two.
  spans: Spans,
}
  claim @offered.size == @values.size and @spans.values == @values and @spans.period == @period
  claim every taken, outcomes in @offered {
    every outcome: Outcome { outcomes[Int(outcome)] == offers(@rules, outcome, taken) }
  }
  claim has_counts(@offered, [:shrink], @shrink_counts)
  claim has_counts(@offered, [:split, :uneven], @split_counts)

pub fn Finder.new(rules: [Rule], values: [u16], period: Period?) -> Finder {
  require values.size <= max_matches + 1
  claim result.rules == rules and result.values == values and result.period == period

  var offered = List.filled(values.size, [false; 4])
  for rule in rules {
    for taken in rule.least..min(rule.largest() + 1, values.size) {
      offered[taken][Int(rule.outcome)] = true
    }
  }

  shrink_counts = counts_with(offered, [:shrink])
  split_counts = counts_with(offered, [:split, :uneven])
  Finder {
    rules,
    values,
    period,
    offered,
    shrink_counts,
    split_counts,
    spans: Spans(values, period),
  }
}

spec fn has_counts(offered: [[Bool; 4]], wanted: [Outcome], counts: [Matches]) -> Bool {
  counts.is_sorted() and every taken, outcomes in offered {
    if wanted.any(outcome => outcomes[Int(outcome)]) {
      any count in counts { count == taken }
    }
  }
}

fn counts_with(offered: [[Bool; 4]], wanted: [Outcome]) -> List<Matches> {
  claim has_counts(offered, wanted, result)

  var counts = List<Matches>()
  for taken, outcomes in offered {
    invariant every count in counts { count < taken }

    if wanted.any(outcome => outcomes[Int(outcome)]) { counts.push(taken) }
  }

  counts
}

// A row may be *repeated*, and then it also stands for each larger heap that comes down to its own.
// Any other row stands for just its own heap, as if there were no period.
fn Finder.period_of_row(self, is_repeated: Bool) -> Period? {
  if is_repeated { @period } else { none }
}

// Returns the first entry that works for each target below the heap's value. A repeated row's
// entries have to work on its larger heaps too, so there may be no such row.
pub fn Finder.row(edit self, heap: Matches, is_repeated: Bool) -> List<Entry>? {
  spec period = (old self).period_of_row(is_repeated)

  claim @rules == old @rules and @values == old @values and @period == old @period
  claim (result is not none) == has_row(@rules, @values, heap, period)
  claim if result is some(entries) { is_row(@rules, @values, entries, heap, period) }

  var row = List<Entry>()
  for target in 0..Int(@values[heap]) { row.push(try @first_entry(heap, target, is_repeated)) }
  row
}

fn Finder.first_entry(edit self, heap: Matches, target: Int, is_repeated: Bool) -> Entry? {
  spec period = (old self).period_of_row(is_repeated)

  require heap < @values.size
  claim @rules == old @rules and @values == old @values and @period == old @period
  claim match result {
    some(entry) => is_first(@rules, @values, entry, heap, target, period)
    none => every entry: Entry { not lasts(@rules, @values, entry, heap, target, period) }
  }

  if @lasts(:all, heap, target, is_repeated) { return :all }
  if @fewest_taken(heap, target, is_repeated) is some(taken) { return :count(taken, 0) }

  (taken, part) = try @first_split(heap, target, is_repeated)
  :count(taken, part)
}

// This skips the counts that may only clear the heap, since they last no longer than `:all`.
fn Finder.fewest_taken(self, heap: Matches, target: Int, is_repeated: Bool) -> Matches? {
  spec period = @period_of_row(is_repeated)

  require heap < @values.size
  proved require not lasts(@rules, @values, :all, heap, target, period)
  claim if result is some(fewest) {
    lasts(@rules, @values, :count(fewest, 0), heap, target, period)
  }

  claim every other: Matches {
    if lasts(@rules, @values, :count(other, 0), heap, target, period) {
      result is some(fewest) and fewest <= other
    }
  }

  for at, taken in @shrink_counts {
    invariant every earlier in @shrink_counts[..at] {
      not lasts(@rules, @values, :count(earlier, 0), heap, target, period)
    }

    if taken > heap { break }
    if @lasts(:count(taken, 0), heap, target, is_repeated) { return taken }
  }

  none
}

// Returns the count and the part.
fn Finder.first_split(
  edit self,
  heap: Matches,
  target: Int,
  is_repeated: Bool,
) -> (Matches, Matches)? {
  spec period = (old self).period_of_row(is_repeated)

  require heap < @values.size
  claim @rules == old @rules and @values == old @values and @period == old @period
  claim if result is some((taken, part)) {
    part > 0 and lasts(@rules, @values, :count(taken, part), heap, target, period)
  }

  claim every count: Matches {
    every small: Matches {
      if small > 0 and lasts(@rules, @values, :count(count, small), heap, target, period) {
        result is some((taken, part)) and (taken < count or (taken == count and part <= small))
      }
    }
  }

  needed = @span_needed(heap, is_repeated)
  for at, taken in @split_counts {
    invariant every earlier in @split_counts[..at] {
      every small: Matches {
        small == 0 or not lasts(@rules, @values, :count(earlier, small), heap, target, period)
      }
    }

    if taken > heap { break }

    // Many heaps leave the same rest, so its uneven splits are only searched if one of them lasts.
    rest = heap - taken
    first = if @spans.longest(rest, target) < needed { max((rest + 1) / 2, 1) } else { 1 }
    prove every part in 1..first {
      not lasts(@rules, @values, :count(taken, part), heap, target, period)
    } by {
      lasting_needs_span(@rules, @values, :count(taken, part), heap, target, period)
    }

    for part in first..rest / 2 + 1 {
      invariant every less in 1..part {
        not lasts(@rules, @values, :count(taken, less), heap, target, period)
      }

      if @lasts(:count(taken, part), heap, target, is_repeated) { return (taken, part) }
    }
  }

  none
}

// The span that an entry's larger part needs, if the entry is to last.
fn Finder.span_needed(self, heap: Matches, is_repeated: Bool) -> Int {
  if @period_of_row(is_repeated) is none { 1 } else { @values.size - heap }
}

// The searches call this for each entry that they try, so it rules most out in a few steps.
inline fn Finder.lasts(self, entry: Entry, heap: Matches, target: Int, is_repeated: Bool) -> Bool {
  spec period = @period_of_row(is_repeated)

  require heap < @values.size
  proved require entry.small() <= entry.large(heap)
  claim result == lasts(@rules, @values, entry, heap, target, period)

  proof lasting_needs_span(@rules, @values, entry, heap, target, period)
  @works(entry, heap, target)
    and (entry is :all or @spans.by_heap[entry.on(heap).large] >= @span_needed(heap, is_repeated))
    and (not is_repeated or @works_on_larger_heaps(entry, heap, target))
}

// Tries the entry on each larger heap that comes down to this one, as far as the values go. That's
// enough for a proved pattern too, as `listed_move_is_right` in reader.stet shows.
fn Finder.works_on_larger_heaps(self, entry: Entry, heap: Matches, target: Int) -> Bool {
  proved require entry.small() <= entry.large(heap)
  claim result == if @period is some(step) { @lasts_from(entry, heap + step, target) }

  step = @period else return true
  var size: Int = heap + step
  while size < @values.size {
    invariant @lasts_from(entry, heap + step, target) == @lasts_from(entry, size, target)

    if not @works(entry, size, target) { return false }
    size += step
  }

  true
}

// Past the last heap, there's nothing left for an entry to fail on.
spec fn Finder.lasts_from(self, entry: Entry, heap: Int, target: Int) -> Bool {
  heap >= @values.size or lasts(@rules, @values, entry, heap, target, @period)
}

inline fn Finder.works(self, entry: Entry, heap: Matches, target: Int) -> Bool {
  require heap < @values.size
  proved require entry.small() <= entry.large(heap)
  claim result == works(@rules, @values, entry, heap, target)

  Move { small, large } = entry.on(heap)
  if (@values[small] ^ @values[large]) != target { return false }

  taken = heap - small - large
  if small == 0 {
    return @offers(if large == 0 { :clear } else { :shrink }, taken)
  }

  @offers(:split, taken) or (small < large and @offers(:uneven, taken))
}

fn Finder.offers(self, outcome: Outcome, taken: Matches) -> Bool { @offered[taken][Int(outcome)] }

// The smaller part stays as it is, so the larger one has to keep its value.
proof fn lasting_needs_span(
  rules: [Rule],
  values: [u16],
  entry: Entry,
  heap: Int,
  target: Int,
  period: Period?,
) {
  claim if entry is :count(_, _)
      and period is not none
      and lasts(rules, values, entry, heap, target, period) {
    heap + span(values, entry.large(heap), period) >= values.size
  }

  decreases max(values.size - heap, 0)

  if period is some(step) and heap + step < values.size {
    lasting_needs_span(rules, values, entry, heap + step, target, period)
    xor_cancels(
      values.get(entry.small()) else 0,
      values.get(entry.large(heap)) else 0,
      values.get(entry.large(heap + step)) else 0,
    )
  }
}

proof fn xor_cancels(a: u16, b: u16, c: u16) {
  claim if (a ^ b) == (a ^ c) { b == c } by bits
}
