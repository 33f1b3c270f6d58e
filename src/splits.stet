// Finds the values that each rest's uneven splits don't reach, for a block of rests at a time.
//
// Nearly all of a block's splits are into heaps from before the block, so those are searched ahead
// of time, on all cores. The first few splits of each rest have to wait for their larger part.
import ./game { Matches }
import ./missing { Missing }
import ./xors { Marks, Parts, run_size, split_count }

pub const block_size = 256

// One core takes this many rests in a row. They read almost the same memory.
const group_size = 32

pub data Block {
  first_rest: Matches,
  size: Size,

  // The heaps below this have their values.
  known: Matches,

  // No other values matter to the heaps that can leave these rests.
  open: Missing,
}

// `sets` has one for each rest of the block.
pub fn Block.search_ahead(self, parts: Parts, edit sets: [Missing]) {
  sets.parallel_chunks(group_size, (at, edit group) => {
    @search_group(parts, @first_rest + at, edit group)
  })
}

// Adds the splits that had to wait. Every heap below `rest` has to have its value by now.
pub fn Block.finish(self, parts: Parts, rest: Matches, edit set: Missing) {
  parts.remove_each(rest, 0, min(@waiting_splits(rest), split_count(rest)), edit set)
}

// How many splits are left for `finish`. It's a whole number of runs, and the same for a group.
fn Block.waiting_splits(self, rest: Matches) -> Size {
  group_end = @first_rest + (rest - @first_rest + 1).round_up(group_size)
  max(group_end - @known, 1).round_up(run_size)
}

fn Block.search_group(self, parts: Parts, first_rest: Matches, edit sets: [Missing]) {
  from = @waiting_splits(first_rest)
  runs = runs_between(from, split_count(first_rest))
  after_runs = if runs.is_empty() { from } else { split_count(first_rest) }

  var marks: Marks = [0; 1 << 16]
  for at, edit set in sets {
    set.copy_from(@open)
    parts.remove_each(first_rest + at, after_runs, split_count(first_rest + at), edit set)
    parts.mark(first_rest + at, runs, edit marks, edit set)
  }
}

// Runs that cover exactly these splits, or none if there are too few. The last two may overlap.
fn runs_between(from: Size, to: Size) -> List<u16> {
  if to - from < run_size { return [] }
  List.filled_by((to - from).ceil_div(run_size), k => u16(min(from + k * run_size, to - run_size)))
}
