// Works out Sprague-Grundy values. A heap's value is the smallest one that no move from it leaves.
//
// A move matters only by its rest, which is the number of matches that it doesn't take. So the ways
// to split each rest are tried once, however many rules lead to it. And a rule for a range of
// counts reaches the same rest from a run of heaps, so each value records the last heap that can
// leave it. That makes a range cost no more than a single count.
import ./game { Matches, Rule }
import ./pattern { Pattern }
import ./xors { Marks, word_bits }

// The value of this heap doesn't fit in 16 bits.
pub data Overflow { heap: Matches }

// Returns the value of each heap from 0 to `last`.
pub fn values(rules: [Rule], last: Matches) -> List<u16> {
  var solver = Solver.new(rules, last), next_look = first_look
  for heap in 0..=last {
    if heap == next_look {
      if pattern.find(rules, solver.values[..heap]) is :forever(found) {
        return repeated(solver.values[..heap], found, last)
      }

      next_look += next_look / 8
    }

    solver.split_up(heap)
    for rule in rules { solver.offer_moves(rule, heap) }
    solver.record(heap, u16.of(solver.smallest_missing(heap)) else fail Overflow { heap })
  }

  take solver.values
}

// We look for a certain pattern here, and again whenever the table has grown by an eighth.
const first_look = 256

// Carries a certain pattern on to heap `last`.
fn repeated(take known: List<u16>, found: Pattern, last: Matches) -> List<u16> {
  var filled = known.size
  known.grow_to(last + 1, 0)
  while filled <= last {
    from = found.start + (filled - found.start) % found.period
    count = min(filled - from, last + 1 - filled)
    known.copy_items(from, filled, count)
    filled += count
  }

  known
}

const no_heap: i32 = -1

type Solver {
  last: Matches,
  values: List<u16>,

  // The values back to front, so that both parts of a run of splits are read forward.
  mirrored: List<u16>,

  // For each value, the largest heap that is known to have a move to it. Its size is a power of two
  // that's above every value so far.
  reached_until: List<i32>,

  // For each rest, the set of values that its uneven splits have. It's emptied once it's `delay`
  // behind, since no rule will read it again. If no rule splits, `delay` is none.
  split_sets: List<List<u32>> = [],
  delay: Matches?,
  marks: Marks,
}

fn Solver.new(rules: [Rule], last: Matches) -> Solver {
  Solver {
    last,
    values: List.filled(last + 1, u16(0)),
    mirrored: List.filled(last + 1, u16(0)),
    reached_until: List.filled(word_bits, no_heap),
    delay: rules.filter(rule => rule.outcome.is_split).map(rule => rule.least).max(),
    marks: Marks.new(),
  }
}

// Finds the values of (1, rest - 1), (2, rest - 2) and so on, while the first part is the smaller.
fn Solver.split_up(edit self, rest: Matches) {
  delay = @delay else return
  count = max(rest - 1, 0) / 2
  small = @values[1..][..count]
  large = @mirrored[@last - rest + 1..][..count]
  @split_sets.push(@marks.set_of_xors(small, large, @reached_until.size))
  if rest > delay { @split_sets[rest - delay - 1] = [] }
}

// Adds the moves that take the rule's smallest count. Earlier heaps have added the larger counts.
fn Solver.offer_moves(edit self, rule: Rule, heap: Matches) {
  rest = heap - rule.least
  if rest < 0 { return }

  until = i32(rest + (rule.most else @last))
  match rule.outcome {
    :clear => if rest == 0 { @offer(0, until) }
    :shrink => if rest > 0 { @offer(@values[rest], until) }
    :uneven => offer_set(@split_sets[rest], until, edit @reached_until)
    :split => {
      offer_set(@split_sets[rest], until, edit @reached_until)
      if rest > 0 and rest % 2 == 0 { @offer(0, until) }  // Equal parts cancel.
    }
  }
}

fn Solver.offer(edit self, value: u16, until: i32) {
  @reached_until[value] = max(@reached_until[value], until)
}

simd fn offer_set(set: [u32], until: i32, edit reached_until: [i32]) {
  for at, word in set {
    edit row = reached_until[at * word_bits..(at + 1) * word_bits]
    for k in 0..word_bits {
      row[k] = max(row[k], if ((word >> k) & 1) == 1 { until } else { no_heap })
    }
  }
}

fn Solver.smallest_missing(self, heap: Matches) -> Size {
  this_heap = i32(heap)
  @reached_until.find_where(until => until < this_heap) else @reached_until.size
}

fn Solver.record(edit self, heap: Matches, value: u16) {
  @values[heap] = value
  @mirrored[@last - heap] = value
  if value == @reached_until.size { @reached_until.grow_by(value, no_heap) }
}
