// Finds the values that each rest's uneven splits don't reach, for a block of rests at a time.
//
// Nearly all of a block's splits are into heaps from before the block, so those can be searched
// ahead of time, on any core. Each rest's first few splits have to wait for their larger part.
import ./game { Matches, Rule }
import ./missing { Missing }
import ./schedule { covers, runs_between, scattered }
import ./xors { Hits, Marks, Parts, Sieve, most_sieved_runs, run_size, split_count }

pub const block_size = 512

// One core takes this many rests in a row, which read almost the same memory.
pub const group_size = 16

// Marking costs about 0.4 ns a split, and a sieve 0.04 ns for each page, plus 4 ns for each hit. So
// we mark a sample, with a run for each this many sought values, and sift the other runs.
const values_per_sampled_run = 20

// With more pages than this, it's quicker to mark every split. These figures are for AVX-512.
const most_sieved_pages = 8

const first_runs: List<u16> = runs_between(0, block_size)

pub type Block {
  pub readonly rules: List<Rule>,
  pub readonly first_rest: Matches,
  pub readonly last_rest: Matches,

  // The heaps below this have their values.
  pub readonly known: Matches,

  // No other values matter to the heaps that can leave these rests.
  pub readonly open: Missing,

  // The sets are exact for the values that this seeks. They may keep others that a split reaches.
  pub readonly sieve: Sieve,

  // The fewest counts in any rule that splits. A heap that can split one rest can split this many
  // rests in a row.
  spacing: Size,

  // The runs that every rest can search ahead of time, in the order to search them.
  shared_runs: List<u16>,
}

pub fn Block.new(
  rules: [Rule],
  first_rest: Matches,
  last_rest: Matches,
  known: Matches,
  take open: Missing,
  take sieve: Sieve,
) -> Block {
  spacing = rules.filter(rule => rule.outcome.is_split).map(rule => rule.counts()).min()
  shared_runs = if spacing is none {
    List<u16>()
  } else {
    scattered(runs_between(block_size, split_count(first_rest) / run_size * run_size))
  }

  Block { rules, first_rest, last_rest, known, open, sieve, spacing: spacing else 1, shared_runs }
}

fn Block.size(self) -> Int { @last_rest + 1 - @first_rest }

pub fn Block.groups(self) -> Size { @size().ceil_div(group_size) }

// A group's first rest, and the one after its last.
pub fn Block.rests(self, group: Size) -> (Matches, Size) {
  (@first_rest + group * group_size, @first_rest + min((group + 1) * group_size, @size()))
}

// What the search of a group found. It names the group, since it may have come from another core.
pub type Found {
  block: Frozen<Block>? = none,
  group: Size = 0,

  // The group's sets, one after another.
  bytes: List<u8> = [],
}

pub fn Found.new() -> Found { Found {} }

pub fn Found.is_for(self, block: Frozen<Block>, group: Size) -> Bool {
  @group == group and @block is some(searched) and searched == block
}

// Reuses this one's memory.
pub fn Found.copy_from(edit self, other: Found) {
  (@block, @group) = (other.block, other.group)
  @bytes.clear()
  @bytes.extend(other.bytes)
}

// One core's scratch space.
pub type Searcher { marks: Marks, sets: List<Missing> }

pub fn Searcher.new() -> Searcher {
  Searcher { marks: Marks.new(), sets: List.filled(group_size, Missing {}) }
}

pub fn Searcher.search(
  edit self,
  block: Frozen<Block>,
  group: Size,
  parts: Parts,
  edit found: Found,
) {
  (first, end) = block.rests(group)
  block.search(parts, block.group(parts, first, end - 1), edit @marks, edit @sets[..end - first])

  (found.block, found.group) = (block, group)
  found.bytes.clear()
  for set in @sets[..end - first] { found.bytes.extend(set.bytes) }
}

// Makes a rest's set from what its group found and the splits that had to wait. Every heap below
// `rest` has to have its value by now.
pub fn Block.finish(
  self,
  parts: Parts,
  rest: Matches,
  found: Found,
  edit hits: Hits,
  edit set: Missing,
) {
  set.bytes.clear()
  set.start = @open.start
  set.bytes.extend(found.bytes.chunk((rest - @first_rest) % group_size, @open.bytes.size))

  waiting = @waiting_splits(rest)
  if waiting > split_count(rest) or not @can_sift() {
    parts.remove_each(rest, 0, min(waiting, split_count(rest)), edit set)
  } else {
    parts.sift(rest, first_runs[..waiting / run_size], @sieve, edit hits, edit set)
  }
}

// How many splits are left for `finish`. It's a whole number of runs, and the same for a group.
fn Block.waiting_splits(self, rest: Matches) -> Size {
  group_end = @first_rest + (rest - @first_rest + 1).round_up(group_size)
  max(group_end - @known, 1).round_up(run_size)
}

// The splits that a group of rests can search ahead of time.
type Group {
  first_rest: Matches,

  // The group's own runs come before and after those that it shares with the rest of the block.
  shared: List<u16>,
  own: List<u16>,

  // Each rest may have a few more splits, from this one on.
  after_runs: Size,
}

fn Block.group(self, parts: Parts, first_rest: Matches, last_rest: Matches) -> Group {
  (from, to) = (@waiting_splits(first_rest), split_count(first_rest))
  own = if @shared_runs.is_empty() {
    runs_between(from, to)
  } else {
    shared_end = block_size + @shared_runs.size * run_size
    runs_between(from, block_size) + runs_between(min(shared_end, to - run_size), to)
  }

  // In a game such as Lasker's Nim, only the largest values are open, and few runs can reach those.
  shared = if @open.start == 0 {
    copy @shared_runs
  } else {
    parts.runs_that_may_reach(@open.start, first_rest, last_rest, @shared_runs)
  }

  Group { first_rest, shared, after_runs: if own.is_empty() { from } else { to }, own }
}

fn Block.can_sift(self) -> Bool { @sieve.pages <= most_sieved_pages }

// How many of the shared runs to mark. If only the largest values are open, a sample finds few.
fn Block.runs_to_sample(self, group: Group) -> Size {
  if not @can_sift() { return group.shared.size }
  if @open.start > 0 { return 0 }
  (@sieve.size / values_per_sampled_run - group.own.size).clamp(0, group.shared.size)
}

// A heap that can split a rest can also split one of any two that lie on both sides of it, if they
// are at most `spacing` apart. So a value that both of those reach needn't be sought in between.
fn Block.search(self, parts: Parts, group: Group, edit marks: Marks, edit sets: [Missing]) {
  sampled = @runs_to_sample(group)
  sample = group.own + group.shared[..sampled]

  var searched = List<Size>()
  for at in 0..sets.size {
    if not @can_sift() or at % @spacing == 0 or at == sets.size - 1 { searched.push(at) }
  }

  for at in searched {
    sets[at].copy_from(@open)
    parts.mark(group.first_rest + at, sample, edit marks, edit sets[at])
  }

  @sift(parts, group, searched, group.shared[sampled..], sample.size, edit sets)
  if searched.size == sets.size { return }

  all_runs = group.own + group.shared
  while searched.size < sets.size {
    var middles = List<Size>()
    for k in 1..searched.size {
      (before, after) = (searched[k - 1], searched[k])
      if after - before < 2 { continue }
      middle = (before + after) / 2
      sets.edit_three(middle, before, after, (set, left, right) => set.become_union(left, right))
      middles.push(middle)
    }

    @sift(parts, group, middles, all_runs, most_sieved_runs / 4, edit sets)
    searched = (searched + middles).sorted()
  }
}

// Finishes the search of the chosen rests. Each takes its turn with a few runs while those are in
// the first-level cache. A value can be hit many times in one turn, so the turns start short.
fn Block.sift(
  self,
  parts: Parts,
  group: Group,
  chosen: [Size],
  runs: [u16],
  first_turn: Size,
  edit sets: [Missing],
) {
  var hits: Hits = [0; most_sieved_runs], done = 0
  while done < runs.size {
    turn = runs[done..].first_items(min(first_turn + done, most_sieved_runs))
    for at in chosen {
      parts.sift(group.first_rest + at, turn, @sieve, edit hits, edit sets[at])
    }

    done += turn.size
  }

  for at in chosen {
    rest = group.first_rest + at
    parts.remove_each(rest, group.after_runs, split_count(rest), edit sets[at])
  }
}
