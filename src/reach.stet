// Keeps track of the values that a heap's moves reach, as the heaps go by in order.
//
// A move matters only by its rest, which is the number of matches that it doesn't take. So the ways
// to split each rest are tried once, however many rules lead to it. And a rule for a range of
// counts reaches the same rest from a run of heaps, so each value records the last heap that can
// leave it. That makes a wide range cost no more than a single count.
part proofs/reach

import masks
import ./game { Matches, Rule }
import ./missing { Missing, Row, bit_at, nonzero_bytes, page_size, row_size }
import ./model {
  are_below, has_move, has_single, has_split, is_reached, is_width, truth, value_count,
}

// A rule with more counts than this is wide. A narrow one is quicker to follow a count at a time.
pub const most_narrow_counts = 32
const longest_stretch = 256
const no_heap: i32 = -1

pub type Reach {
  pub readonly rules: List<Rule>,
  pub readonly last: Matches,
  wide_splits: List<Rule>,
  narrow_split_counts: List<Size>,

  // For each value, the largest heap that is known to have a move to it. That leaves out the uneven
  // splits of narrow rules, and those of wide rules until the stretch ends.
  reached_until: List<i32>,

  // Heaps go by in stretches, which are no longer than any wide rule's range. `open` leaves out
  // values that all the stretch's remaining heaps reach.
  stretch_size: Size,
  stretch_end: Size = 0,
  open: Missing = Missing {},

  // A ring that has, for each recent rest, the values that its uneven splits don't reach.
  splits: List<Missing>,
}
  claim @splits.size > 0 and @stretch_size > 0
  claim is_width(@reached_until.size) and @reached_until.size >= page_size
  claim are_sorted_out(@rules, @wide_splits, @narrow_split_counts)
  claim are_within(@wide_splits, @narrow_split_counts, @stretch_size, @splits.size - 1)

// How many rests before a heap's own it may need the sets of.
pub spec fn Reach.oldest(self) -> Int { @splits.size - 1 }

pub spec fn Reach.width(self) -> Int { @reached_until.size }

pub spec fn Reach.has_game_of(self, other: Reach) -> Bool {
  @rules == other.rules and @last == other.last and @oldest() == other.oldest()
}

// Whether no move that splits takes more than this.
pub spec fn splits_take_at_most(rules: [Rule], most: Int) -> Bool {
  every rule in rules { not rule.outcome.is_split or rule.largest() <= most }
}

pub fn Reach.new(rules: [Rule], last: Matches) -> Reach {
  claim result.rules == rules and result.last == last and result.is_ready(0)
  claim every most in 0..most_narrow_counts {
    if splits_take_at_most(rules, most) { result.oldest() <= most }
  }

  var wide_splits = List<Rule>(), narrow_split_counts = List<Size>()
  var stretch_size: Size = longest_stretch, oldest: Size = 0
  for rule in rules {
    invariant stretch_size > 0
      and are_within(wide_splits, narrow_split_counts, stretch_size, oldest)

    if not rule.outcome.is_split { continue }
    if rule.counts() > most_narrow_counts {
      wide_splits.push(rule)
      stretch_size = min(stretch_size, rule.counts())
      oldest = max(oldest, rule.least + stretch_size)
    } else {
      narrow_split_counts.append(each_count(rule))
      oldest = max(oldest, rule.largest())
    }
  }

  Reach {
    rules,
    last,
    wide_splits,
    narrow_split_counts,
    reached_until: List.filled(page_size, no_heap),
    stretch_size,
    splits: List.filled(oldest + 1, Missing {}),
  }
}

fn each_count(rule: Rule) -> List<Size> {
  claim every taken in result { rule.least <= taken <= rule.largest() }
  claim every taken in rule.least..rule.largest() + 1 { result.has(taken) }

  List.filled_by(rule.counts(), extra => Size(rule.least + extra))
}

// Makes room for the values below `width`.
pub fn Reach.widen(edit self, width: Size) {
  proved require is_width(width)
  claim @width() >= width and @follows(old self)
  claim every heap: Int {
    if (old self).is_ready(heap) { @is_ready(heap) }
  }

  @reached_until.grow_to(width, no_heap)
  @open.grow_to(@reached_until.size)
}

// Takes the set for this rest, and leaves an old one in its place so that its memory is reused.
pub fn Reach.swap_in(edit self, rest: Matches, edit set: Missing) {
  claim @has_game_of(old self) and @width() == (old self).width()
  claim @has_swapped_in(old self, rest, old set)

  swap(edit @splits[rest % @splits.size], edit set)
}

// It can be asked again, after the sets have been replaced by some with a higher limit.
pub simd fn Reach.smallest_missing(
  edit self,
  values: [u16],
  heap: Matches,
  limit: ProofOnly<Size>,
) -> Size {
  proved require values.is_prefix_of(truth(@rules)), @is_ready(heap), @can_answer(heap, limit)
  claim @follows(old self) and @is_ready(heap) and @is_ready(heap + 1)
  claim every lower in 0..result { has_move(@rules, heap, lower) }
  claim result >= min(limit, @width()) or not has_move(@rules, heap, result)

  if heap == @stretch_end { @start_stretch(heap, limit) }
  @offer_single_moves(values, heap)
  proof can_still_answer(old self, self, heap, limit)
  @offer_wide_splits(heap, limit)

  value = @first_open(heap)
  prove every lower in 0..value { has_move(@rules, heap, lower) } by {
    closed_is_reached(self, heap, limit, lower)
  }

  proof if value < min(limit, @width()) { open_is_unreached(self, heap, limit, value) }
  value
}

inline fn Reach.offer_wide_splits(edit self, heap: Matches, limit: ProofOnly<Size>) {
  proved require @is_under_way(heap), @has_wide_splits(heap), @can_answer(heap, limit)
  claim @follows(old self) and @reached_until == old @reached_until
  claim @is_under_way(heap) and @has_wide_splits(heap + 1)

  for at, rule in @wide_splits {
    invariant @open.has_pages_of(old @open) and @open.is_within(old @open) and @is_open_sound(heap)
    invariant every done in @wide_splits[..at] { @has_closed(heap - done.least) }

    if heap < rule.least { continue }
    proof slot_is_remainder(heap - rule.least, @splits.size)
    proof wide_set_is_exact(old self, heap, limit, rule, heap - rule.least)
    @open.intersect(@splits[(heap - rule.least) % @splits.size])
  }
}

inline fn Reach.first_open(self, heap: Matches) -> Size {
  claim result <= @open.end() and (result == @open.end() or @is_open(heap, result))
  claim every lower in 0..result { not @is_open(heap, lower) }

  newest = heap % @splits.size
  for at in @open.start / row_size..@open.end() / row_size {
    invariant every lower in 0..at * row_size { not @is_open(heap, lower) }

    first = at * row_size
    var row = @open.row(first)
    if nonzero_bytes(row) == 0 { continue }

    // A count that's larger than the heap finds a slot that's still unused, and reaches nothing.
    for k, taken in @narrow_split_counts {
      invariant every value in first..first + row_size {
        bit_at(row, value - first)
          == (@open.has(value) and @all_miss(@narrow_split_counts[..k], heap, value))
      }

      proof slot_counts_back(heap, taken, @splits.size)
      slot = newest - taken + if taken > newest { @splits.size } else { 0 }
      keep_common(edit row, @splits[slot].row(first))
    }

    if first_lapsed(row, first, @reached_until, heap) is some(value) { return value }
  }

  @open.end()
}

inline fn keep_common(edit row: [u8], other: Row) {
  require row.size == 64
  claim every at in 0..row_size {
    bit_at(row, at) == (bit_at(old row, at) and bit_at(other, at))
  }

  for k in 0..64 { row[k] &= other[k] }
}

// The row's first value that isn't known to be reached as late as this heap.
inline fn first_lapsed(row: Row, first: Size, untils: [i32], heap: Matches) -> Size? {
  claim if result is some(value) {
    bit_at(row, value - first) and until_in(untils, value) < heap
  }

  claim every lower in first..(result else (first + row_size)) {
    not bit_at(row, lower - first) or until_in(untils, lower) >= heap
  }

  var bytes = nonzero_bytes(row)
  while bytes != 0 {
    invariant every value in first..first + row_size {
      has_bit(bytes, (value - first) / 8)
        or not bit_at(row, value - first)
        or until_in(untils, value) >= heap
    }

    at = masks.first_set_bit(bytes)
    if first_lapsed_in_byte(row[at], first + 8 * at, untils, heap) is some(value) { return value }
    bytes = masks.clear_first_set_bit(bytes)
  }

  none
}

inline fn first_lapsed_in_byte(byte: u8, first: Size, untils: [i32], heap: Matches) -> Size? {
  claim if result is some(value) {
    first <= value < first + 8 and has_bit(byte, value - first) and until_in(untils, value) < heap
  }

  claim every lower in first..(result else (first + 8)) {
    not has_bit(byte, lower - first) or until_in(untils, lower) >= heap
  }

  var bits = u64(byte)
  while bits != 0 {
    invariant every k in 0..64 {
      if has_bit(bits, k) { k < 8 and has_bit(byte, k) }
    }

    invariant every value in first..first + 8 {
      has_bit(bits, value - first)
        or not has_bit(byte, value - first)
        or until_in(untils, value) >= heap
    }

    value = first + masks.first_set_bit(bits)
    if untils[value] < heap { return value }
    bits = masks.clear_first_set_bit(bits)
  }

  none
}

// The values that aren't yet known to be reached by every heap from now until this one.
pub simd fn Reach.open_until(self, heap: Size) -> Missing {
  claim result.end() == @width()
  claim every value: u16 { result.has(value) == (@until(value) < heap) }

  goal = i32(heap)
  lowest = @reached_until.find_where(until => until < goal) else @reached_until.size
  start = lowest - lowest % page_size
  var bytes = List.filled((@reached_until.size - start) / 8, u8(0))
  for at in 0..bytes.size / 2 {
    invariant every value in start..start + 16 * at {
      bit_at(bytes, value - start) == (@until(value) < heap)
    }

    untils = @reached_until[start + 16 * at..][..16]
    store_bits(edit bytes, at, masks.bitmask_x16(k => untils[k] < goal))
  }

  Missing { start, bytes }
}

inline fn store_bits(edit bytes: [u8], pair: Size, mask: u16) {
  claim every k in 0..16 * pair { bit_at(bytes, k) == bit_at(old bytes, k) }
  claim every k in 16 * pair..16 * pair + 16 {
    bit_at(bytes, k) == has_bit(u64(mask), k - 16 * pair)
  }

  bytes.store_le16(2 * pair, mask)
}

inline fn Reach.offer_single_moves(edit self, values: [u16], heap: Matches) {
  proved require values.is_prefix_of(truth(@rules)), @is_under_way(heap)
  proved require @has_singles(heap), @has_wide_splits(heap)
  claim @follows(old self) and @is_under_way(heap)
  claim @has_singles(heap + 1) and @has_wide_splits(heap)

  for at in 0..@rules.size {
    invariant every rule in @rules[..at] { @has_single_of(rule, heap - rule.least) }

    @offer_single_move(@rules[at], values, heap)
  }
}

// Adds the move that takes the rule's smallest count, apart from uneven splits. Earlier heaps have
// added the larger counts.
inline fn Reach.offer_single_move(edit self, rule: Rule, values: [u16], heap: Matches) {
  proved require values.is_prefix_of(truth(@rules)), @rules.has(rule), @is_under_way(heap)
  claim @follows(old self) and @stretch_end == old @stretch_end and @open.is_within(old @open)
  claim @is_under_way(heap) and @has_single_of(rule, heap - rule.least)

  rest = heap - rule.least
  value: u16 = match rule.outcome {
    :clear if rest == 0 => 0
    :shrink if rest > 0 => values[rest]
    :split if rest > 0 and rest % 2 == 0 => 0  // Equal parts cancel.
    else => return
  }

  until = rest + rule.largest()
  prove every later in heap..until + 1 { has_move(@rules, later, value) } by {
    model.rest_has_move(@rules, rule, later, rest, value)
  }

  @reached_until[value] = max(@reached_until[value], i32(until))
  if until >= @stretch_end - 1 { @open.remove(value) }
}

fn Reach.start_stretch(edit self, heap: Matches, limit: ProofOnly<Size>) {
  proved require heap == @stretch_end, @is_ready(heap), @can_answer(heap, limit)
  claim @follows(old self) and @is_under_way(heap) and @has_singles(heap) and @has_wide_splits(heap)

  for at in 0..@wide_splits.size {
    invariant @follows(old self) and @stretch_end == heap and @are_untils_sound(heap)

    @record_wide_splits(@wide_splits[at], limit)
  }

  @stretch_end += @stretch_size
  @open = @open_until(@stretch_end - 1)
}

// Goes back through the stretch that's ending, so that only a value's latest rest is recorded.
simd fn Reach.record_wide_splits(edit self, rule: Rule, limit: ProofOnly<Size>) {
  proved require @wide_splits.has(rule),
    @are_untils_sound(@stretch_end),
    @can_answer(@stretch_end, limit)
  claim @follows(old self) and @stretch_end == old @stretch_end
  claim @are_untils_sound(@stretch_end) and @has_recorded_stretch(rule)

  end = @stretch_end - rule.least
  var unrecorded = List.filled(@reached_until.size / 8, u8(0xff))
  for rest in reverse max(end - @stretch_size, 0)..max(end, 0) {
    invariant @follows(old self)
      and @width() == (old self).width()
      and @are_untils_sound(@stretch_end)
    invariant every value in 0..@width() {
      bit_at(unrecorded, value) or @until(value) >= rest + rule.largest()
    }

    invariant every later in rest..end { @has_recorded(rule, later) }

    proof slot_is_remainder(rest, @splits.size)
    proof wide_set_is_exact(old self, @stretch_end, limit, rule, rest)
    record_set(
      @splits[rest % @splits.size],
      i32(rest + rule.largest()),
      edit unrecorded,
      edit @reached_until,
    )
  }
}

// Records each value that the set lacks, from its start on, unless that's been done already.
inline fn record_set(set: Missing, until: i32, edit unrecorded: [u8], edit untils: [i32]) {
  claim is_recorded(set, set.end(), until, old unrecorded, unrecorded, old untils, untils)

  for at in set.start / row_size..set.end() / row_size {
    invariant is_recorded(set, at * row_size, until, old unrecorded, unrecorded, old untils, untils)

    fresh = take_fresh(edit unrecorded, at, set.row(at * row_size))
    raise_row(edit untils, at * row_size, fresh, until)
  }
}

// Clears the bits of one row that `kept` lacks, and returns those that this changed.
inline fn take_fresh(edit bits: [u8], row: Size, kept: Row) -> Row {
  spec first = row * row_size

  claim every at: u16 {
    bit_at(bits, at)
      == (bit_at(old bits, at) and (bit_at(kept, at - first) or not first <= at < first + row_size))
  }

  claim every at: u16 {
    bit_at(result, at - first) == (bit_at(old bits, at) and not bit_at(bits, at))
  }

  edit wanted = bits[64 * row..][..64]
  var fresh = [u8(0); 64]
  for k in 0..64 { fresh[k] = wanted[k] & ~kept[k] }
  for k in 0..64 { wanted[k] &= kept[k] }
  fresh
}

inline fn raise_row(edit untils: [i32], first: Size, chosen: Row, until: i32) {
  claim every value in 0..untils.size {
    until_in(untils, value) == raised(old untils, value, bit_at(chosen, value - first), until)
  }

  var bytes = nonzero_bytes(chosen)
  while bytes != 0 {
    invariant every value in 0..untils.size {
      until_in(untils, value) == raised(
        old untils,
        value,
        bit_at(chosen, value - first) and not has_bit(bytes, (value - first) / 8),
        until,
      )
    }

    at = masks.first_set_bit(bytes)
    raise(edit untils[first + 8 * at..][..8], chosen[at], until)
    bytes = masks.clear_first_set_bit(bytes)
  }
}

inline fn raise(edit untils: [i32], chosen: u8, until: i32) {
  require untils.size == 8
  claim every k in 0..8 {
    until_in(untils, k) == raised(old untils, k, has_bit(chosen, k), until)
  }

  bits = u32(chosen)
  for k in 0..8 {
    untils[k] = max(untils[k], if ((bits >> k) & 1) == 1 { until } else { no_heap })
  }
}
