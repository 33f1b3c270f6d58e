// Works out Sprague-Grundy values. A heap's value is the smallest one that no move from it leaves.
part proofs/grundy

import ./ceiling
import ./game { Matches, Rule, are_values, overflows_at }
import ./missing { Missing }
import ./model { are_below, has_move, has_split, is_reached, is_width, truth, value_count }
import ./pattern { Pattern }
import ./periodicity { repeats }
import ./reach { Reach, most_narrow_counts, splits_take_at_most }
import ./splits { Block, Found, Searcher, block_size }
import ./xors { Hits, Parts, Sieve, are_clear, most_sieved_runs }

// The value of this heap doesn't fit in 16 bits.
pub data Overflow { heap: Matches }

// Returns the value of each heap from 0 to `last`.
pub fn values(rules: [Rule], last: Matches) -> List<u16> {
  claim if succeeds { result.size == last + 1 and are_values(rules, result) }
  claim if fails Overflow { heap } { heap <= last and overflows_at(rules, heap) }

  var searcher = Searcher.new()
  solve(
    rules,
    last,
    (request, edit found) => searcher.search(
      request.block,
      request.group,
      request.parts,
      edit found,
    ),
  )
}

// A group that the solver needs searched, with the values so far.
pub type Request {
  pub readonly block: read Frozen<Block>,
  pub readonly group: Size,
  pub readonly known: [u16],
  pub readonly parts: read Parts,
}
  claim @known.is_prefix_of(truth(@block.rules)) and @parts.holds(truth(@block.rules), @block.known)

// The same, but it leaves each group's search to the caller.
// A block's groups are asked for in order, from 0, but it may be abandoned part of the way through.
pub fn solve(rules: [Rule], last: Matches, search: fn(Request, edit Found)) -> List<u16> {
  claim if succeeds { result.size == last + 1 and are_values(rules, result) }
  claim if fails Overflow { heap } { heap <= last and overflows_at(rules, heap) }

  usable = rules.filter(rule => rule.least <= last)
  var solver = Solver.new(usable, last), found = Found(), next_look = block_size
  while solver.values.size <= last {
    invariant solver.solves(usable, last) and solver.is_between_blocks()

    // We look for a certain pattern whenever the table has grown by an eighth.
    if solver.values.size >= next_look {
      if pattern.find(rules, solver.values) is :forever(pattern) {
        spec known = solver.values
        proof right_values_are_values(rules, usable, last, known)
        all = repeated(take solver.values, pattern, last)
        proof periodicity.carrying_on_is_right(rules, known, all, pattern)
        return all
      }

      next_look = solver.values.size + solver.values.size / 8
    }

    block = Frozen.of(solver.next_block())
    for group in 0..block.groups() {
      invariant solver.solves(usable, last) and not solver.was_too_low

      // It has worked through the rests of the earlier groups.
      invariant solver.is_at(
        block.value,
        min(block.first_rest + group * splits.group_size, block.last_rest + 1),
      )

      if solver.has_splits() {
        search(Request { block, group, known: solver.values, parts: solver.parts }, edit found)
      }

      solver.work_through(block, group, found) catch overflow {
        proof overflow_is_real(rules, usable, last, solver.values)
        fail overflow
      }

      if solver.was_too_low { break }
    }
  }

  proof right_values_are_values(rules, usable, last, solver.values)
  take solver.values
}

// Carries a certain pattern on to heap `last`.
fn repeated(take known: List<u16>, pattern: Pattern, last: Matches) -> List<u16> {
  proved require repeats(known, pattern, known.size), pattern.end() < known.size <= last + 1
  claim result.size == last + 1
    and known.is_prefix_of(result)
    and repeats(result, pattern, last + 1)
  claim terminates

  var filled = known.size
  known.grow_to(last + 1, 0)
  while filled <= last {
    from = pattern.start + (filled - pattern.start) % pattern.period
    count = min(filled - from, last + 1 - filled)
    spec before = known
    known.copy_items(from, filled, count)
    proof periodicity.copy_repeats(before, known, pattern, from, filled, count)
    filled += count
  }

  known
}

type Solver {
  last: Matches,
  values: List<u16>,

  // The most that a move can take and still split, or none if no move splits.
  longest_split: Matches?,

  // A power of two that's above every value so far.
  width: Size = 16,

  // The latest sets give the right value for a heap if it's below this guess. If it isn't, we try
  // again with a higher one.
  limit: Size = 0,
  was_too_low: Bool = false,
  reach: Reach,
  parts: Parts,
  spare_set: Missing = Missing {},
}
  claim @reach.last == @last and @values.size <= @last + 1
  claim are_right(@reach.rules, @values) and @reach.is_ready(@values.size)
  claim is_width(@width) and @limit <= @width <= @reach.width()
  claim are_below(truth(@reach.rules), @values.size, @width)
  claim splits_take_at_most(@reach.rules, @longest_split else -1)
  claim (@longest_split else 0) >= min(@reach.oldest(), most_narrow_counts)
  claim @longest_split is none or @parts.holds(truth(@reach.rules), @values.size)

// Most games that settle have done so by this heap, so the parts start with only this much room.
const first_room = 4096

fn Solver.new(rules: [Rule], last: Matches) -> Solver {
  claim result.solves(rules, last) and result.is_between_blocks()

  splitting = rules.filter(rule => rule.outcome.is_split)
  var known = List<u16>()
  known.reserve(last + 1)
  Solver {
    last,
    values: known,
    longest_split: splitting.map(rule => rule.largest()).max(),
    reach: Reach.new(rules, last),
    parts: Parts.new([], min(last, first_room)),
  }
}

fn Solver.has_splits(self) -> Bool { @longest_split is not none }

fn Solver.longest(self) -> Matches { @longest_split else 0 }

// If a rest is only read by the next few heaps, we ignore its values above the limit, and search it
// again if the limit rises. Otherwise its set has to be exact for every value.
fn Solver.is_brief(self) -> Bool { @longest() < most_narrow_counts }

fn Solver.next_block(edit self) -> Block {
  proved require @is_between_blocks(), @values.size <= @last
  claim @solves(old @reach.rules, old @last)
    and @is_at(result, result.first_rest)
    and not @was_too_low

  known = @values.size
  previous_limit = @limit
  guess = min(ceiling.guess(@values), @width)
  @limit = if @was_too_low and guess <= previous_limit { @width } else { guess }
  @was_too_low = false
  proof if @exact_below() <= (old self).exact_below() {
    reach.keeps_sets(@reach, @reach, known, known, (old self).exact_below(), known, @exact_below())
  }

  first_rest = if @is_brief() and @limit > previous_limit {
    max(known - @longest(), 0)
  } else {
    known
  }

  last_rest = min(first_rest + block_size - 1, @last)
  if @has_splits() and last_rest > @parts.last { @parts = Parts.new(@values, @last) }
  @block_of(first_rest, last_rest)
}

fn Solver.block_of(self, first_rest: Matches, last_rest: Matches) -> Block {
  proved require @values.size <= last_rest <= @last, @has_room_for_recent_values()
  claim result.first_rest == first_rest and result.last_rest == last_rest
  claim result.known == @values.size and @can_use(result)

  end = @ceiling_until(last_rest)
  var open = @reach.open_until(min(last_rest + @longest(), @last))
  open.forget_pages_from(end)
  var sought = open
  sought.remove_from(end)
  Block.new(@reach.rules, first_rest, last_rest, @values.size, open, Sieve.new(sought, @width))
}

// No value from this one on has to be sought.
fn Solver.ceiling_until(self, last_rest: Matches) -> Size {
  proved require @has_room_for_recent_values()
  claim every value: u16 {
    if may_come_up(@reach.rules, @values.size, last_rest, @limit, value)
        and value < @exact_below() {
      value < result
    }
  }

  prove every rest in 0..last_rest + 1 {
    if stay_below(@reach.rules, @values.size, rest, @limit) {
      every value: u16 {
        if has_split(truth(@reach.rules), rest, value) { value < @width }
      }
    }
  } by {
    model.splits_are_below(truth(@reach.rules), rest, @width)
  }

  if @is_brief() { @limit } else { min(ceiling.of_splits(@values, @limit, last_rest), @width) }
}

// Stops early at a heap whose value isn't below the limit.
fn Solver.work_through(edit self, block: Frozen<Block>, group: Size, found: Found) {
  require not @has_splits() or found.is_for(block, group)
  proved require group < block.groups(), @is_at(block.value, block.rests(group).0), not @was_too_low
  claim @solves(old @reach.rules, old @last)
  claim if succeeds {
    if @was_too_low { @is_between_blocks() } else { @is_at(block.value, block.rests(group).1) }
  }

  claim if fails Overflow { heap } { @overflows_next(heap) }

  var hits: Hits = [0; most_sieved_runs]
  (first, end) = block.rests(group)
  for heap in first..end {
    invariant @solves(old @reach.rules, old @last) and @is_at(block.value, heap)
    invariant are_clear(hits, 0) and not @was_too_low

    @add_set(block.value, heap, found, edit hits)
    if heap < block.known { continue }
    @add_value(heap)
    if @was_too_low { return }
  }
}

inline fn Solver.add_set(edit self, block: Block, rest: Matches, found: Found, edit hits: Hits) {
  proved require @is_at(block, rest),
    block.first_rest <= rest <= block.last_rest,
    are_clear(hits, 0)
  proved require not @has_splits() or found.has_rest(block, rest)
  claim @solves(old @reach.rules, old @last) and @can_use(block) and are_clear(hits, 0)
  claim @reach.has_sets(@values.size, rest + 1, @exact_below())

  if not @has_splits() { return }

  block.finish(@parts, rest, found, edit hits, edit @spare_set)
  spec set = @spare_set
  proof finished_set_suits(old self, block, rest, set)
  @reach.swap_in(rest, edit @spare_set)
  proof reach.swapping_adds_a_set(
    old @reach,
    @reach,
    set,
    rest,
    @values.size,
    (old self).exact_below(),
  )
}

// Adds nothing if the value isn't below the limit.
inline fn Solver.add_value(edit self, heap: Matches) {
  proved require heap == @values.size <= @last, @reach.has_sets(heap, heap + 1, @exact_below())
  claim @reach.follows(old @reach) and @parts.last == old @parts.last
  claim if succeeds {
    @is_between_blocks()
      and (@was_too_low or (@values.size == heap + 1 and truth(@reach.rules)[heap] < @limit))
  }

  claim if fails Overflow { heap: stopped } { @overflows_next(stopped) }

  // Even above the limit, this is no more than the heap's value.
  spec exact = @exact_below()
  smallest = @reach.smallest_missing(@values, heap, proof_only(exact))
  value = u16.of(smallest) else fail Overflow { heap }
  @was_too_low = value >= @limit
  if value >= @width {
    @width *= 2
    @reach.widen(@width)
  }

  proof reach.keeps_sets(
    old @reach,
    @reach,
    heap,
    heap + 1,
    exact,
    heap + Int(not @was_too_low),
    exact,
  )
  if @was_too_low { return }

  proof next_value_is_right(@reach.rules, @values, value)
  @values.push(value)
  if @longest_split is not none { @parts.record(heap, value) }
}
