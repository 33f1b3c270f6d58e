// Keeps track of the values that a heap's moves reach, as the heaps go by in order.
//
// A move matters only by its rest, which is the number of matches that it doesn't take. So the ways
// to split each rest are tried once, however many rules lead to it. And a rule for a range of
// counts reaches the same rest from a run of heaps, so each value records the last heap that can
// leave it. That makes a wide range cost no more than a single count.
import masks
import ./game { Matches, Rule }
import ./missing { Missing, nonzero_bytes, page_size, row_size }

// A rule with more counts than this is wide. A narrow one is quicker to follow a count at a time.
pub const most_narrow_counts = 32
const longest_stretch = 256
const no_heap: i32 = -1

pub type Reach {
  pub readonly rules: List<Rule>,
  wide_splits: List<Rule>,
  narrow_split_counts: List<Size>,

  // For each value, the largest heap that is known to have a move to it. That leaves out the uneven
  // splits of narrow rules, and those of wide rules until the stretch ends.
  reached_until: List<i32>,

  // Heaps go by in stretches, which are no longer than any wide rule's range. `open` leaves out
  // values that all the stretch's remaining heaps reach.
  stretch_size: Size,
  stretch_end: Size = 0,
  open: Missing = Missing {},

  // A ring that has, for each recent rest, the values that its uneven splits don't reach.
  splits: List<Missing>,
}

pub fn Reach.new(rules: [Rule]) -> Reach {
  var wide_splits = List<Rule>(), narrow_split_counts = List<Size>()
  var stretch_size: Size = longest_stretch, oldest: Size = 0
  for rule in rules.filter(rule => rule.outcome.is_split) {
    if rule.counts() > most_narrow_counts {
      wide_splits.push(rule)
      stretch_size = min(stretch_size, rule.counts())
      oldest = max(oldest, rule.least + stretch_size)
    } else {
      for taken in rule.least..=rule.largest() { narrow_split_counts.push(taken) }
      oldest = max(oldest, rule.largest())
    }
  }

  Reach {
    rules,
    wide_splits,
    narrow_split_counts,
    reached_until: List.filled(page_size, no_heap),
    stretch_size,
    splits: List.filled(oldest + 1, Missing {}),
  }
}

// Makes room for the values below `width`, which is a power of two.
pub fn Reach.widen(edit self, width: Size) {
  @reached_until.grow_to(width, no_heap)
  @open.grow_to(@reached_until.size)
}

// Takes the set for this rest, and leaves an old one in its place so that its memory is reused.
pub fn Reach.swap_in(edit self, rest: Matches, edit set: Missing) {
  swap(edit @splits[rest % @splits.size], edit set)
}

// Needs the set of each rest up to `heap`. It can be asked again after those have been replaced.
pub simd fn Reach.smallest_missing(edit self, values: [u16], heap: Matches) -> Size {
  if heap == @stretch_end { @start_stretch() }
  for at in 0..@rules.size { @offer_single_move(@rules[at], values, heap) }
  for rule in @wide_splits {
    if heap >= rule.least { @open.intersect(@splits[(heap - rule.least) % @splits.size]) }
  }

  newest = heap % @splits.size
  for first in @open.start..@open.end() by row_size {
    var row = @open.row(first)
    if nonzero_bytes(row) == 0 { continue }

    // A count that's larger than the heap finds a slot that's still unused, and reaches nothing.
    for taken in @narrow_split_counts {
      slot = newest - taken + if taken > newest { @splits.size } else { 0 }
      unreached = @splits[slot].row(first)
      for k in 0..64 { row[k] &= unreached[k] }
    }

    var bytes = nonzero_bytes(row)
    while bytes != 0 {
      at = masks.first_set_bit(bytes)
      var bits = u64(row[at])
      while bits != 0 {
        value = first + 8 * at + masks.first_set_bit(bits)
        if @reached_until[value] < heap { return value }
        bits = masks.clear_first_set_bit(bits)
      }

      bytes = masks.clear_first_set_bit(bytes)
    }
  }

  @open.end()
}

// The values that aren't yet known to be reached by every heap from now until this one.
pub simd fn Reach.open_until(self, heap: Size) -> Missing {
  goal = i32(heap)
  lowest = @reached_until.find_where(until => until < goal) else @reached_until.size
  var open = Missing { start: lowest - lowest % page_size }
  open.grow_to(@reached_until.size)
  for at in 0..open.bytes.size / 2 {
    untils = @reached_until[open.start + 16 * at..][..16]
    open.bytes.store_le16(2 * at, masks.bitmask_x16(k => untils[k] < goal))
  }

  open
}

// Adds the move that takes the rule's smallest count, apart from uneven splits. Earlier heaps have
// added the larger counts.
inline fn Reach.offer_single_move(edit self, rule: Rule, values: [u16], heap: Matches) {
  rest = heap - rule.least
  value: u16 = match rule.outcome {
    :clear if rest == 0 => 0
    :shrink if rest > 0 => values[rest]
    :split if rest > 0 and rest % 2 == 0 => 0  // Equal parts cancel.
    else => return
  }

  until = rest + rule.largest()
  @reached_until[value] = max(@reached_until[value], i32(until))
  if until >= @stretch_end - 1 { @open.remove(value) }
}

fn Reach.start_stretch(edit self) {
  for at in 0..@wide_splits.size { @record_wide_splits(@wide_splits[at]) }
  @stretch_end += @stretch_size
  @open = @open_until(@stretch_end - 1)
}

// Goes back through the stretch that's ending, so that only a value's latest rest is recorded.
simd fn Reach.record_wide_splits(edit self, rule: Rule) {
  end = @stretch_end - rule.least
  var unrecorded = List.filled(@reached_until.size / 8, u8(0xff))
  for rest in reverse max(end - @stretch_size, 0)..max(end, 0) {
    set = @splits[rest % @splits.size]
    until = i32(rest + rule.largest())
    for first in set.start..set.end() by row_size {
      edit wanted = unrecorded[first / 8..][..64]
      unreached = set.row(first)
      var fresh = [u8(0); 64]
      for k in 0..64 { fresh[k] = wanted[k] & ~unreached[k] }
      for k in 0..64 { wanted[k] &= unreached[k] }

      var bytes = nonzero_bytes(fresh)
      while bytes != 0 {
        at = masks.first_set_bit(bytes)
        raise(edit @reached_until[first + 8 * at..][..8], fresh[at], until)
        bytes = masks.clear_first_set_bit(bytes)
      }
    }
  }
}

inline fn raise(edit untils: [i32], chosen: u32, until: i32) {
  require untils.size == 8

  for k in 0..8 {
    untils[k] = max(untils[k], if ((chosen >> k) & 1) == 1 { until } else { no_heap })
  }
}
