// Works out Sprague-Grundy values. A heap's value is the smallest one that no move from it leaves.
import ./game { Matches, Rule }
import ./missing { Missing, page_size }
import ./pattern { Pattern }
import ./reach { Reach }
import ./xors { Marks }

// The value of this heap doesn't fit in 16 bits.
pub data Overflow { heap: Matches }

// Returns the value of each heap from 0 to `last`.
pub fn values(rules: [Rule], last: Matches) -> List<u16> {
  var solver = Solver.new(rules, last), next_look = first_look
  for heap in 0..=last {
    if heap == next_look {
      if pattern.find(rules, solver.values[..heap]) is :forever(found) {
        return repeated(solver.values[..heap], found, last)
      }

      next_look += next_look / 8
    }

    solver.split_up(heap)
    value = solver.reach.smallest_missing(solver.values, heap)
    solver.record(heap, u16.of(value) else fail Overflow { heap })
  }

  take solver.values
}

// We look for a certain pattern here, and again whenever the table has grown by an eighth.
const first_look = 256

// Carries a certain pattern on to heap `last`.
fn repeated(take known: List<u16>, found: Pattern, last: Matches) -> List<u16> {
  var filled = known.size
  known.grow_to(last + 1, 0)
  while filled <= last {
    from = found.start + (filled - found.start) % found.period
    count = min(filled - from, last + 1 - filled)
    known.copy_items(from, filled, count)
    filled += count
  }

  known
}

type Solver {
  last: Matches,
  has_splits: Bool,
  values: List<u16>,

  // The values back to front, so that both parts of a run of splits are read forward.
  mirrored: List<u16>,

  // A power of two that's above every value so far.
  width: Size = page_size,
  reach: Reach,
  marks: Marks,
  spare: Missing = Missing {},
}

fn Solver.new(rules: [Rule], last: Matches) -> Solver {
  Solver {
    last,
    has_splits: rules.any(rule => rule.outcome.is_split),
    values: List.filled(last + 1, u16(0)),
    mirrored: List.filled(last + 1, u16(0)),
    reach: Reach.new(rules),
    marks: Marks.new(),
  }
}

// Finds the values of (1, rest - 1), (2, rest - 2) and so on, while the first part is the smaller.
fn Solver.split_up(edit self, rest: Matches) {
  if not @has_splits { return }
  count = max(rest - 1, 0) / 2
  @spare.bytes.clear()
  @spare.grow_to(@width)
  @marks.remove_xors(@values[1..][..count], @mirrored[@last - rest + 1..][..count], edit @spare)
  @reach.swap_in(rest, edit @spare)
}

fn Solver.record(edit self, heap: Matches, value: u16) {
  @values[heap] = value
  @mirrored[@last - heap] = value
  if value == @width {
    @width *= 2
    @reach.widen(@width)
  }
}
