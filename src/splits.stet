// Finds the values that each rest's uneven splits don't reach, for a block of rests at a time.
//
// Nearly all of a block's splits are into heaps from before the block, so those can be searched
// ahead of time, on any core. Each rest's first few splits have to wait for their larger part.
part proofs/splits

import ./game { Matches, Rule }
import ./missing { Missing }
import ./model { are_below, has_split, has_split_nearby, truth }
import ./schedule { covers, include, lie_within, runs_between, scattered }
import ./xors { Hits, Marks, Parts, Sieve, are_clear, most_sieved_runs, run_size, split_count }

pub const block_size = 512

// One core takes this many rests in a row, which read almost the same memory.
pub const group_size = 16

// Marking costs about 0.4 ns a split, and a sieve 0.04 ns for each page, plus 4 ns for each hit. So
// we mark a sample, with a run for each this many sought values, and sift the other runs.
const values_per_sampled_run = 20

// With more pages than this, it's quicker to mark every split. These figures are for AVX-512.
const most_sieved_pages = 8

const first_runs: List<u16> = runs_between(0, block_size)

pub type Block {
  pub readonly rules: List<Rule>,
  pub readonly first_rest: Matches,
  pub readonly last_rest: Matches,

  // The heaps below this have their values.
  pub readonly known: Matches,

  // No other values matter to the heaps that can leave these rests.
  pub readonly open: Missing,

  // The sets are exact for the values that this seeks. They may keep others that a split reaches.
  pub readonly sieve: Sieve,

  // The fewest counts in any rule that splits. A heap that can split one rest can split this many
  // rests in a row.
  pub readonly spacing: Size,

  // The runs that every rest can search ahead of time, in the order to search them.
  shared_runs: List<u16>,
}
  claim @first_rest <= @known and @first_rest <= @last_rest < @first_rest + block_size
  claim @open.has_pages_of(@sieve.sought)
  claim are_below(truth(@rules), @known, @sieve.capacity())
  claim @spacing > 0
    and every rule in @rules { not rule.outcome.is_split or @spacing <= rule.counts() }
  claim @shared_runs.is_empty() or covers(@shared_runs, block_size, shared_end(@first_rest))

// Whether the set is the open values, less some that the splits of nearby rests have.
pub spec fn Block.is_sound(self, rest: Int, set: Missing) -> Bool {
  set.has_pages_of(@open) and set.is_within(@open) and every value: u16 {
    set.has(value) or not @open.has(value) or has_split_nearby(truth(@rules), rest, @spacing, value)
  }
}

// Whether the parts have the values of this many heaps, and the sieve can sift their splits.
pub spec fn Block.can_read(self, parts: Parts, heaps: Int) -> Bool {
  parts.holds(truth(@rules), heaps)
    and are_below(truth(@rules), heaps, @sieve.capacity())
    and @last_rest <= parts.last
}

pub fn Block.new(
  rules: [Rule],
  first_rest: Matches,
  last_rest: Matches,
  known: Matches,
  take open: Missing,
  take sieve: Sieve,
) -> Block {
  require first_rest <= known, first_rest <= last_rest < first_rest + block_size
  proved require open.has_pages_of(sieve.sought), are_below(truth(rules), known, sieve.capacity())
  claim result.rules == rules and result.first_rest == first_rest and result.last_rest == last_rest
  claim result.known == known and result.open == open and result.sieve == sieve

  spacing = rules.filter(rule => rule.outcome.is_split).map(rule => rule.counts()).min()
  shared_runs = if spacing is none {
    List<u16>()
  } else {
    scattered(runs_between(block_size, shared_end(first_rest)))
  }

  Block { rules, first_rest, last_rest, known, open, sieve, spacing: spacing else 1, shared_runs }
}

fn shared_end(first_rest: Matches) -> Size { split_count(first_rest) / run_size * run_size }

fn Block.size(self) -> Int { @last_rest + 1 - @first_rest }

pub fn Block.groups(self) -> Size { @size().ceil_div(group_size) }

// A group's first rest, and the one after its last.
pub fn Block.rests(self, group: Size) -> (Matches, Size) {
  (@first_rest + group * group_size, @first_rest + min((group + 1) * group_size, @size()))
}

// What the search of a group found. It names the group, since it may have come from another core.
pub type Found {
  block: Frozen<Block>? = none,
  group: Size = 0,

  // The group's sets, one after another.
  bytes: List<u8> = [],
}
  claim if @block is some(block) { block.is_found(@group, @bytes) }

pub fn Found.new() -> Found { Found {} }

pub fn Found.is_for(self, block: Frozen<Block>, group: Size) -> Bool {
  @group == group and @block is some(searched) and searched == block
}

pub spec fn Found.has_rest(self, block: Block, rest: Int) -> Bool {
  @block?.value == block and @group == (rest - block.first_rest) / group_size
}

// Reuses this one's memory.
pub fn Found.copy_from(edit self, other: Found) {
  (@block, @group) = (other.block, other.group)
  @bytes.clear()
  @bytes.extend(other.bytes)
}

// One core's scratch space.
pub type Searcher { marks: Marks, sets: List<Missing> }

pub fn Searcher.new() -> Searcher {
  Searcher { marks: Marks.new(), sets: List.filled(group_size, Missing {}) }
}

pub fn Searcher.search(
  edit self,
  block: Frozen<Block>,
  group: Size,
  parts: Parts,
  edit found: Found,
) {
  require group < block.groups(), block.last_rest <= parts.last
  proved require parts.holds(truth(block.rules), block.known)
  claim found.is_for(block, group)

  (first, end) = block.rests(group)
  block.search(parts, block.group(parts, first, end - 1), edit @marks, edit @sets[..end - first])

  (found.block, found.group) = (block, group)
  join(@sets[..end - first], proof_only(block.open.bytes.size), edit found.bytes)
  proof sets_are_found(block.value, group, @sets[..end - first], found.bytes)
}

fn join(sets: [Missing], size: ProofOnly<Size>, edit bytes: List<u8>) {
  proved require every set in sets { set.bytes.size == size }
  claim every at, set in sets { appears_at(bytes, set.bytes, at * size) }

  bytes.clear()
  for at, set in sets {
    invariant bytes.size == at * size

    bytes.extend(set.bytes)
  }
}

// Makes a rest's set from what its group found and the splits that had to wait. Every heap below
// `rest` has to have its value by now.
pub fn Block.finish(
  self,
  parts: Parts,
  rest: Matches,
  found: Found,
  edit hits: Hits,
  edit set: Missing,
) {
  proved require @first_rest <= rest <= @last_rest, @can_read(parts, rest), are_clear(hits, 0)
  proved require found.has_rest(self, rest)
  claim are_clear(hits, 0) and @is_sound(rest, set)
  claim every value: u16 {
    if @sieve.seeks(value) and has_split(truth(@rules), rest, value) { not set.has(value) }
  }

  set.bytes.clear()
  set.start = @open.start
  set.bytes.extend(found.bytes.chunk((rest - @first_rest) % group_size, @open.bytes.size))
  proof found_has_set(self, found.bytes, rest, set)
  proof parts_are_right(self, parts, rest, rest, 0)

  waiting = @waiting_splits(rest)
  if waiting > split_count(rest) or not @can_sift() {
    @try_each(parts, rest, 0, min(waiting, split_count(rest)), edit set)
  } else {
    @sift_runs(parts, rest, first_runs[..waiting / run_size], edit hits, edit set)
  }
}

// How many splits are left for `finish`. It's a whole number of runs, and the same for a group.
fn Block.waiting_splits(self, rest: Matches) -> Size {
  claim if rest >= @first_rest { result == @waiting(rest) }

  group_end = @first_rest + (rest - @first_rest + 1).round_up(group_size)
  max(group_end - @known, 1).round_up(run_size)
}

// The splits that a group of rests can search ahead of time.
type Group {
  first_rest: Matches,

  // The group's own runs come before and after those that it shares with the rest of the block.
  shared: List<u16>,
  own: List<u16>,

  // Each rest may have a few more splits, from this one on.
  after_runs: Size,
}

fn Block.group(self, parts: Parts, first_rest: Matches, last_rest: Matches) -> Group {
  proved require @is_group(first_rest, last_rest), @can_read(parts, @known)
  claim result.first_rest == first_rest
  claim every rest in first_rest..last_rest + 1 { @is_plan(parts, result, rest) } by {
    parts_are_right(self, parts, @known, rest, @waiting_splits(first_rest))
    prove @waiting(rest) == @waiting_splits(first_rest)
    unfold @is_plan(parts, result, rest)
  }

  (from, to) = (@waiting_splits(first_rest), split_count(first_rest))
  own = if @shared_runs.is_empty() {
    runs_between(from, to)
  } else {
    runs_between(from, block_size) + runs_between(min(shared_end(@first_rest), to - run_size), to)
  }

  // In a game such as Lasker's Nim, only the largest values are open, and few runs can reach those.
  shared = if @open.start == 0 {
    copy @shared_runs
  } else {
    parts.runs_that_may_reach(@open.start, first_rest, last_rest, @shared_runs)
  }

  Group { first_rest, shared, after_runs: if own.is_empty() { from } else { to }, own }
}

fn Block.can_sift(self) -> Bool { @sieve.pages <= most_sieved_pages }

// How many of the shared runs to mark. If only the largest values are open, a sample finds few.
fn Block.runs_to_sample(self, group: Group) -> Size {
  if not @can_sift() { return group.shared.size }
  if @open.start > 0 { return 0 }
  (@sieve.size / values_per_sampled_run - group.own.size).clamp(0, group.shared.size)
}

// A heap that can split a rest can also split one of any two that lie on both sides of it, if they
// are at most `spacing` apart. So a value that both of those reach needn't be sought in between.
fn Block.search(self, parts: Parts, group: Group, edit marks: Marks, edit sets: [Missing]) {
  proved require sets.size > 0, @is_plan_for(parts, group, sets.size)
  claim every at, set in sets { @is_searched(group.first_rest + at, set) }

  sampled = @runs_to_sample(group)
  sample = group.own + group.shared[..sampled]

  var searched = spaced(sets.size, if @can_sift() { @spacing } else { 1 })
  for at in searched {
    proof plan_is_readable(self, parts, group, group.first_rest + at, sample)
    @start_with(parts, group.first_rest + at, sample, edit marks, edit sets[at])
  }

  @sift(parts, group, searched, proof_only(sample), group.shared[sampled..], sample.size, edit sets)
  while searched.size < sets.size {
    invariant every at in searched { @is_searched(group.first_rest + at, sets[at]) }

    searched = @search_between(parts, group, searched, edit sets)
  }

  proof spread_is_full(searched, sets.size, @spacing)
}

// Every so many of a group's places, and its last.
fn spaced(count: Size, spacing: Size) -> List<Size> {
  require count > 0, spacing > 0
  claim is_spread(result, count, spacing)

  var places: List<Size> = [0], at: Size = 0
  while at < count - 1 {
    at = min(at + spacing, count - 1)
    places.push(at)
  }

  places
}

// Searches the rest in the middle of each gap, and returns all that have now been searched.
fn Block.search_between(
  self,
  parts: Parts,
  group: Group,
  searched: [Size],
  edit sets: [Missing],
) -> List<Size> {
  proved require @is_plan_for(parts, group, sets.size), is_spread(searched, sets.size, @spacing)
  proved require every at in searched { @is_searched(group.first_rest + at, sets[at]) }
  claim is_spread(result, sets.size, @spacing)
  claim every at in result { @is_searched(group.first_rest + at, sets[at]) }

  // So the gaps run out.
  claim result.size > searched.size or searched.size == sets.size

  var middles = List<Size>(), all: List<Size> = [0]
  for k in 1..searched.size {
    invariant is_spread(all, searched[k - 1] + 1, @spacing)
    invariant all.size > k or all.size == k == searched[k - 1] + 1
    invariant every at in all { searched.has(at) or middles.has(at) }
    invariant every at in searched { sets[at] == (old sets)[at] }

    // Each middle has a set to start from, though none of its runs has been searched.
    invariant every at in middles {
      at < sets.size and not searched.has(at) and @has_done(group.first_rest + at, sets[at], [])
    }

    (before, after) = (searched[k - 1], searched[k])
    if after - before > 1 {
      middle = (before + after) / 2
      sets.edit_three(middle, before, after, (set, left, right) => set.become_union(left, right))
      proof union_is_sound(self, group.first_rest, sets, before, middle, after)
      middles.push(middle)
      all.push(middle)
    }

    all.push(after)
  }

  @sift(
    parts,
    group,
    middles,
    proof_only([]),
    group.own + group.shared,
    most_sieved_runs / 4,
    edit sets,
  )
  all
}

// Finishes the search of the chosen rests. Each takes its turn with a few runs while those are in
// the first-level cache. A value can be hit many times in one turn, so the turns start short.
fn Block.sift(
  self,
  parts: Parts,
  group: Group,
  chosen: [Size],
  marked: ProofOnly<List<u16>>,
  runs: [u16],
  first_turn: Size,
  edit sets: [Missing],
) {
  require first_turn > 0 or runs.is_empty()
  proved require @is_plan_for(parts, group, sets.size), marked + runs == group.runs()
  proved require @have_done(group, chosen, sets, marked)
  claim every at in chosen { @is_searched(group.first_rest + at, sets[at]) }
  claim every at, set in sets { chosen.has(at) or set == (old sets)[at] }

  var hits: Hits = [0; most_sieved_runs], done: Size = 0
  while done < runs.size {
    decreases runs.size - done
    invariant are_clear(hits, 0) and done <= runs.size

    // Between turns, all the chosen rests have got equally far.
    invariant @have_done(group, chosen, sets, marked + runs[..done])

    turn = runs[done..].first_items(min(first_turn + done, most_sieved_runs))
    spec earlier = marked + runs[..done]
    for k, at in chosen {
      invariant are_clear(hits, 0) and @have_done(group, chosen, sets, earlier)
      invariant @have_done(group, chosen[..k], sets, earlier + turn)

      spec before = sets[at]
      proof plan_is_readable(self, parts, group, group.first_rest + at, turn)
      @sift_runs(parts, group.first_rest + at, turn, edit hits, edit sets[at])
      proof turns_add_up(self, group.first_rest + at, before, earlier, sets[at], turn)
    }

    done += turn.size
  }

  for at in chosen {
    invariant @have_done(group, chosen, sets, group.runs())

    @try_last_splits(parts, group, group.first_rest + at, edit sets[at])
  }
}

inline fn Block.start_with(
  self,
  parts: Parts,
  rest: Matches,
  runs: [u16],
  edit marks: Marks,
  edit set: Missing,
) {
  proved require @reads_runs(parts, rest, runs)
  claim @has_done(rest, set, runs)

  set.copy_from(@open)
  parts.mark(rest, runs, edit marks, edit set)
  proof runs_are_real(self, parts, rest, runs)
}

inline fn Block.sift_runs(
  self,
  parts: Parts,
  rest: Matches,
  runs: [u16],
  edit hits: Hits,
  edit set: Missing,
) {
  proved require @reads_runs(parts, rest, runs), @is_sound(rest, set), are_clear(hits, 0)
  claim are_clear(hits, 0) and set.is_within(old set)
  claim @is_sound(rest, set) and @has_tried_runs(rest, set, runs)

  proof runs_are_real(self, parts, rest, runs)
  parts.sift(rest, runs, @sieve, edit hits, edit set)
}

inline fn Block.try_each(
  self,
  parts: Parts,
  rest: Matches,
  from: Size,
  to: Size,
  edit set: Missing,
) {
  proved require @reads(parts, rest, from, to), @is_sound(rest, set)
  claim set.is_within(old set) and @is_sound(rest, set) and @has_tried(rest, set, from, to)

  parts.remove_each(rest, from, to, edit set)
}

inline fn Block.try_last_splits(
  self,
  parts: Parts,
  group: Group,
  rest: Matches,
  edit set: Missing,
) {
  proved require @is_plan(parts, group, rest), @has_done(rest, set, group.runs())
  claim @is_searched(rest, set) and @has_done(rest, set, group.runs())

  @try_each(parts, rest, group.after_runs, split_count(rest), edit set)
}
