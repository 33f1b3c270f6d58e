// Finds the values that each rest's uneven splits don't reach, for a block of rests at a time.
//
// Nearly all of a block's splits are into heaps from before the block, so those are searched ahead
// of time, on all cores. The first few splits of each rest have to wait for their larger part.
import parallel
import ./game { Matches }
import ./missing { Missing }
import ./xors { Hits, Marks, Parts, Sieve, most_sieved_runs, run_size, split_count }

pub const block_size = 256

// One core takes this many rests in a row, which read almost the same memory. With larger groups,
// a core that finishes first waits long enough to fall asleep, and is slow to wake.
const group_size = 16
pub const groups_in_block = block_size / group_size

// Marking costs about 0.4 ns a split, and a sieve 0.04 ns for each page, plus 4 ns for each hit. So
// we mark a sample, with a run for each this many sought values, and sift the other runs.
const values_per_sampled_run = 20
const most_sieved_pages = 8

const first_runs: List<u16> = runs_between(0, block_size)

pub data Block {
  first_rest: Matches,
  size: Size,

  // The heaps below this have their values.
  known: Matches,

  // No other values matter to the heaps that can leave these rests.
  open: Missing,

  // The sets are exact for the values that this seeks. They may keep others that a split reaches.
  sieve: Sieve,
}

// `sets` has one for each rest of the block, and `marks` has one for each group.
pub fn Block.search_ahead(self, parts: Parts, edit marks: [Box<Marks>], edit sets: [Missing]) {
  shared_end = max(split_count(@first_rest) / run_size * run_size, block_size)
  shared = scattered(runs_between(block_size, shared_end))
  parallel.each_index(sets.size.ceil_div(group_size), at => {
    @search_group(
      parts,
      @first_rest + at * group_size,
      shared,
      edit marks[at],
      edit sets.chunk_up_to(at, group_size),
    )
  })
}

// Adds the splits that had to wait. Every heap below `rest` has to have its value by now.
pub fn Block.finish(self, parts: Parts, rest: Matches, edit hits: Hits, edit set: Missing) {
  waiting = @waiting_splits(rest)
  if waiting > split_count(rest) or @sieve.pages > most_sieved_pages {
    parts.remove_each(rest, 0, min(waiting, split_count(rest)), edit set)
  } else {
    parts.sift(rest, first_runs[..waiting / run_size], @sieve, edit hits, edit set)
  }
}

// How many splits are left for `finish`. It's a whole number of runs, and the same for a group.
fn Block.waiting_splits(self, rest: Matches) -> Size {
  group_end = @first_rest + (rest - @first_rest + 1).round_up(group_size)
  max(group_end - @known, 1).round_up(run_size)
}

// Every rest of the block has the `shared` runs. A group's own splits come before and after them.
fn Block.search_group(
  self,
  parts: Parts,
  first_rest: Matches,
  shared: [u16],
  edit marks: Marks,
  edit sets: [Missing],
) {
  (from, to) = (@waiting_splits(first_rest), split_count(first_rest))
  var sample = if shared.is_empty() {
    runs_between(from, to)
  } else {
    runs_between(from, block_size)
      + runs_between(min(block_size + shared.size * run_size, to - run_size), to)
  }

  after_runs = if sample.is_empty() { from } else { to }

  sampled = if @sieve.pages > most_sieved_pages {
    shared.size
  } else {
    (@sieve.size / values_per_sampled_run - sample.size).clamp(0, shared.size)
  }

  sample.extend(shared[..sampled])

  for at, edit set in sets {
    set.copy_from(@open)
    parts.remove_each(first_rest + at, after_runs, split_count(first_rest + at), edit set)
    parts.mark(first_rest + at, sample, edit marks, edit set)
  }

  // Every rest takes its turn with a few runs while they're in the first-level cache. A value can
  // be hit many times in one turn, so the turns start short.
  var hits: Hits = [0; most_sieved_runs], done = sampled
  while done < shared.size {
    turn = shared[done..].first_items(min(done + 4, most_sieved_runs))
    for at, edit set in sets {
      parts.sift(first_rest + at, turn, @sieve, edit hits, edit set)
    }

    done += turn.size
  }
}

// Nearby runs have much the same values, so this orders them by steps of the golden ratio. However
// many have been searched, they're then spread evenly.
fn scattered(runs: [u16]) -> List<u16> {
  var step = runs.size * 618 / 1000, at = 0
  while step.gcd(runs.size) != 1 { step += 1 }
  List.filled_by(runs.size, _ => {
    run = runs[at]
    at += step
    at -= runs.size * Int(at >= runs.size)
    run
  })
}

// Runs that cover exactly these splits, or none if there are too few. The last two may overlap.
fn runs_between(from: Size, to: Size) -> List<u16> {
  if to - from < run_size { return [] }
  List.filled_by((to - from).ceil_div(run_size), k => u16(min(from + k * run_size, to - run_size)))
}
