// Works out Sprague-Grundy values. A heap's value is the smallest one that no move from it leaves.
import ./ceiling
import ./game { Matches, Rule }
import ./missing { Missing }
import ./pattern { Pattern }
import ./periodicity { repeats }
import ./reach { Reach, most_narrow_counts }
import ./splits { Block, Found, Searcher, block_size }
import ./xors { Hits, Parts, Sieve, most_sieved_runs }

// The value of this heap doesn't fit in 16 bits.
pub data Overflow { heap: Matches }

// Returns the value of each heap from 0 to `last`.
pub fn values(rules: [Rule], last: Matches) -> List<u16> {
  var searcher = Searcher.new()
  solve(
    rules,
    last,
    (block, group, _, parts, edit found) => searcher.search(block, group, parts, edit found),
  )
}

// The same, but it leaves each group's search to the caller, who is also given the values so far.
// A block's groups are asked for in order, from 0, but it may be abandoned part of the way through.
pub fn solve(
  rules: [Rule],
  last: Matches,
  search: fn(Frozen<Block>, Size, [u16], Parts, edit Found),
) -> List<u16> {
  var solver = Solver.new(rules, last), found = Found(), next_look = block_size
  while solver.values.size <= last {
    // We look for a certain pattern whenever the table has grown by an eighth.
    if solver.values.size >= next_look {
      if pattern.find(rules, solver.values) is :forever(cycle) {
        return repeated(take solver.values, cycle, last)
      }

      next_look = solver.values.size + solver.values.size / 8
    }

    block = Frozen.of(solver.next_block())
    for group in 0..block.groups() {
      if solver.has_splits() {
        search(block, group, solver.values, solver.parts, edit found)
      }

      solver.work_through(block, group, found)
      if solver.was_too_low { break }
    }
  }

  take solver.values
}

// Most games that settle have done so by this heap, so the parts start with only this much room.
const first_room = 4096

// Carries a certain pattern on to heap `last`.
fn repeated(take known: List<u16>, found: Pattern, last: Matches) -> List<u16> {
  proved require repeats(known, found, known.size), found.end() < known.size <= last + 1
  claim result.size == last + 1 and known.is_prefix_of(result) and repeats(result, found, last + 1)

  spec checked = known
  var filled = known.size
  known.grow_to(last + 1, 0)
  while filled <= last {
    invariant known.size == last + 1 and checked.size <= filled <= last + 1
    invariant checked.is_prefix_of(known) and repeats(known, found, filled)

    from = found.start + (filled - found.start) % found.period
    count = min(filled - from, last + 1 - filled)
    spec before = known
    known.copy_items(from, filled, count)
    proof periodicity.copy_repeats(before, known, found, from, filled, count)
    filled += count
  }

  known
}

type Solver {
  last: Matches,
  values: List<u16>,

  // The most that a move can take and still split, or none if no move splits.
  longest_split: Matches?,

  // A power of two that's above every value so far.
  width: Size = 16,

  // The latest sets give the right value for a heap if it's below this guess. If it isn't, we try
  // again with a higher one.
  limit: Size = 0,
  was_too_low: Bool = false,
  reach: Reach,
  parts: Parts,
  spare_set: Missing = Missing {},
}

fn Solver.new(rules: [Rule], last: Matches) -> Solver {
  usable = rules.filter(rule => rule.least <= last)
  splitting = usable.filter(rule => rule.outcome.is_split)
  var known = List<u16>()
  known.reserve(last + 1)
  Solver {
    last,
    values: known,
    longest_split: splitting.map(rule => rule.largest()).max(),
    reach: Reach.new(usable, last),
    parts: Parts.new([], min(last, first_room)),
  }
}

fn Solver.has_splits(self) -> Bool { @longest_split is not none }

fn Solver.next_block(edit self) -> Block {
  known = @values.size
  previous_limit = @limit
  guess = min(ceiling.guess(@values), @width)
  @limit = if @was_too_low and guess <= previous_limit { @width } else { guess }
  @was_too_low = false

  // If a rest is only read by the next few heaps, we ignore its values above the limit, and search
  // it again if the limit rises. Otherwise its set has to be exact for every value.
  longest = @longest_split else 0
  is_brief = longest < most_narrow_counts
  first_rest = if is_brief and @limit > previous_limit { max(known - longest, 0) } else { known }
  last_rest = min(first_rest + block_size - 1, @last)
  if @has_splits() and last_rest > @parts.last { @parts = Parts.new(@values, @last) }

  end = if is_brief { @limit } else { min(ceiling.of_splits(@values, @limit, last_rest), @width) }

  var open = @reach.open_until(min(last_rest + longest, @last))
  open.forget_pages_from(end)
  var sought = open
  sought.remove_from(end)
  Block.new(@reach.rules, first_rest, last_rest, known, open, Sieve.new(sought, @width))
}

// Stops early at a heap whose value isn't below the limit.
fn Solver.work_through(edit self, block: Frozen<Block>, group: Size, found: Found) {
  require not @has_splits() or found.is_for(block, group)

  var hits: Hits = [0; most_sieved_runs]
  (first, end) = block.rests(group)
  for heap in first..end {
    if @has_splits() {
      block.finish(@parts, heap, found, edit hits, edit @spare_set)
      @reach.swap_in(heap, edit @spare_set)
    }

    if heap < block.known { continue }

    // Even above the limit, this is no more than the heap's value.
    value = u16.of(@reach.smallest_missing(@values, heap, proof_only(@limit)))
      else fail Overflow { heap }
    @was_too_low = value >= @limit
    if value >= @width {
      @width *= 2
      @reach.widen(@width)
    }

    if @was_too_low { return }
    @values.push(value)
    if @has_splits() { @parts.record(heap, value) }
  }
}
