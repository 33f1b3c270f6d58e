// Why a block's search misses no split that matters, and finds none that isn't there.
part of splits

spec fn Block.split_value(self, rest: Int, split: Int) -> u16 {
  game.worth(truth(@rules), split + 1, rest - 1 - split)
}

spec fn Block.waiting(self, rest: Int) -> Int {
  group_end = @first_rest + ((rest - @first_rest) / group_size + 1) * group_size
  (max(group_end - @known, 1) + run_size - 1) / run_size * run_size
}

// Whether these are real splits, whose values the parts give rightly and the sieve can sift.
spec fn Block.reads(self, parts: Parts, rest: Int, from: Int, to: Int) -> Bool {
  0 <= from and to <= max(rest - 1, 0) / 2 and every split in from..to {
    @split_value(rest, split) == parts.split_value(rest, split) < @sieve.capacity()
  }
}

spec fn Block.reads_runs(self, parts: Parts, rest: Int, runs: [u16]) -> Bool {
  rest <= parts.last and every run in runs { @reads(parts, rest, run, run + run_size) }
}

proof fn parts_are_right(block: Block, parts: Parts, heaps: Int, rest: Int, from: Int) {
  require block.can_read(parts, heaps), from >= 0, rest - from <= heaps
  claim block.reads(parts, rest, from, max(rest - 1, 0) / 2)

  prove every split in from..(rest - 1) / 2 {
    block.split_value(rest, split) == parts.split_value(rest, split) < block.sieve.capacity()
  } by {
    prove parts.value(split + 1) == truth(block.rules)[split + 1]
    prove parts.value(rest - 1 - split) == truth(block.rules)[rest - 1 - split]
    model.xor_is_below(
      parts.value(split + 1),
      parts.value(rest - 1 - split),
      block.sieve.capacity(),
    )
  }
}

proof fn splits_are_real(block: Block, parts: Parts, rest: Int, from: Int, to: Int) {
  require block.reads(parts, rest, from, to)
  claim every value: u16 {
    if parts.splits_have(rest, from, to, value) { has_split(truth(block.rules), rest, value) }
  }

  claim every split in from..to {
    parts.splits_have(rest, from, to, block.split_value(rest, split))
  }
}

proof fn runs_are_real(block: Block, parts: Parts, rest: Int, runs: [u16]) {
  require block.reads_runs(parts, rest, runs)
  claim parts.can_sift(rest, runs, block.sieve.capacity())
  claim every value: u16 {
    if parts.runs_have(rest, runs, value) { has_split(truth(block.rules), rest, value) }
  }

  claim every run in runs {
    every split in Int(run)..run + run_size {
      parts.runs_have(rest, runs, block.split_value(rest, split))
    }
  }
}

// Whether the set has lost each sought value of these splits.
spec fn Block.has_tried(self, rest: Int, set: Missing, from: Int, to: Int) -> Bool {
  every split in from..to {
    not (@sieve.seeks(@split_value(rest, split)) and set.has(@split_value(rest, split)))
  }
}

spec fn Block.has_tried_runs(self, rest: Int, set: Missing, runs: [u16]) -> Bool {
  every run in runs { @has_tried(rest, set, run, run + run_size) }
}

spec fn Block.has_done(self, rest: Int, set: Missing, runs: [u16]) -> Bool {
  opaque

  claim if result { @is_sound(rest, set) }

  @is_sound(rest, set) and @has_tried_runs(rest, set, runs)
}

spec fn Block.have_done(self, group: Group, chosen: [Size], sets: [Missing], runs: [u16]) -> Bool {
  every at in chosen {
    at < sets.size and @has_done(group.first_rest + at, sets[at], runs)
  }
}

proof fn turns_add_up(
  block: Block,
  rest: Int,
  before: Missing,
  earlier: [u16],
  after: Missing,
  turn: [u16],
) {
  require block.has_done(rest, before, earlier), after.is_within(before)
  require block.is_sound(rest, after), block.has_tried_runs(rest, after, turn)
  claim block.has_done(rest, after, earlier) and block.has_done(rest, after, earlier + turn)

  unfold block.has_done(rest, before, earlier)
  prove block.has_tried_runs(rest, after, earlier)
  prove block.has_tried_runs(rest, after, earlier + turn)
}

// Whether only the splits that have to wait are left.
spec fn Block.is_searched(self, rest: Int, set: Missing) -> Bool {
  opaque

  claim if result { @is_sound(rest, set) }

  @is_sound(rest, set) and @has_tried(rest, set, @waiting(rest), (rest - 1) / 2)
}

proof fn all_are_tried(block: Block, rest: Matches, waiting: Int, ahead: Missing, set: Missing) {
  require block.is_searched(rest, ahead), set.is_within(ahead), waiting == block.waiting(rest)
  require block.has_tried(rest, set, 0, min(waiting, split_count(rest)))
  claim every value: u16 {
    if block.sieve.seeks(value) and has_split(truth(block.rules), rest, value) {
      not set.has(value)
    }
  }

  unfold block.is_searched(rest, ahead)
  prove block.has_tried(rest, set, 0, split_count(rest))
  prove every small in 1..(rest + 1) / 2 {
    game.worth(truth(block.rules), small, rest - small) == block.split_value(rest, small - 1)
  }
}

proof fn first_runs_cover(count: Int) {
  require 0 <= count <= block_size / run_size
  claim covers(first_runs[..count], 0, count * run_size)

  prove every split in 0..count * run_size { include(first_runs[..count], split) } by {
    prove first_runs[..count][split / run_size] == split / run_size * run_size
  }
}

spec fn Block.is_group(self, first: Int, last: Int) -> Bool {
  @first_rest <= first <= last <= @last_rest
    and last < first + group_size
    and (first - @first_rest) % group_size == 0
}

spec fn Group.runs(self) -> [u16] { @own + @shared }

// Whether the group only has splits that can be tried ahead of time, and has all of those that
// matter.
spec fn Block.is_plan(self, parts: Parts, group: Group, rest: Int) -> Bool {
  opaque

  (from, to) = (@waiting(rest), max(rest - 1, 0) / 2)
  rest <= parts.last
    and @reads(parts, rest, from, to)
    and lie_within(group.own, from, to)
    and lie_within(group.shared, from, to)
    and from <= group.after_runs
    and every split in from..group.after_runs {
      include(group.own, split)
        or include(group.shared, split)
        or parts.split_value(rest, split) < @open.start
    }
}

spec fn Block.is_plan_for(self, parts: Parts, group: Group, count: Int) -> Bool {
  every rest in group.first_rest..group.first_rest + count { @is_plan(parts, group, rest) }
}

proof fn plan_is_readable(block: Block, parts: Parts, group: Group, rest: Int, runs: [u16]) {
  require block.is_plan(parts, group, rest), every run in runs { group.runs().has(run) }
  claim block.reads_runs(parts, rest, runs)

  unfold block.is_plan(parts, group, rest)
  prove lie_within(runs, block.waiting(rest), max(rest - 1, 0) / 2)
}

proof fn plan_is_enough(
  block: Block,
  parts: Parts,
  group: Group,
  rest: Matches,
  before: Missing,
  after: Missing,
) {
  require block.is_plan(parts, group, rest), block.has_done(rest, before, group.runs())
  require after.is_within(before), block.is_sound(rest, after)
  require block.has_tried(rest, after, group.after_runs, split_count(rest))
  claim block.is_searched(rest, after) and block.has_done(rest, after, group.runs())

  unfold block.is_plan(parts, group, rest)
  unfold block.has_done(rest, before, group.runs())
  prove block.has_tried_runs(rest, after, group.runs())
  prove block.has_tried_runs(rest, after, group.own)
    and block.has_tried_runs(rest, after, group.shared)
  unfold block.is_searched(rest, after)
}

// Whether these places go up from the first of `count` to the last, at most `spacing` at a time.
spec fn is_spread(places: [Size], count: Int, spacing: Int) -> Bool {
  places.size > 0
    and places[0] == 0
    and places[places.size - 1] == count - 1
    and (every at in places { at < count })
    and (every k in 1..places.size { places[k] <= places[k - 1] + spacing })
    and every k in 0..places.size {
      every j in 0..k { places[j] < places[k] }
    }
}

proof fn spread_is_full(places: [Size], count: Int, spacing: Int) {
  require is_spread(places, count, spacing), places.size >= count
  claim every at in 0..count { places.has(at) }

  pigeonhole_in_range(places, at => at, 0, count)
}

proof fn union_is_sound(
  block: Block,
  first: Int,
  sets: [Missing],
  before: Int,
  middle: Int,
  after: Int,
) {
  require 0 <= before < middle < after < sets.size, after <= before + block.spacing
  require block.is_searched(first + before, sets[before]),
    block.is_searched(first + after, sets[after])
  require sets[middle].has_pages_of(sets[before])
  require every value: u16 {
    sets[middle].has(value) == (sets[before].has(value) or sets[after].has(value))
  }

  claim block.has_done(first + middle, sets[middle], [])

  prove every value: u16 {
    sets[middle].has(value)
      or not block.open.has(value)
      or has_split_nearby(truth(block.rules), first + middle, block.spacing, value)
  } by {
    model.nearby_on_both_sides(
      truth(block.rules),
      first + before,
      first + middle,
      first + after,
      block.spacing,
      value,
    )
  }
}

// Whether these are the bytes of a searched set for each of the group's rests.
spec fn Block.is_found(self, group: Int, bytes: [u8]) -> Bool {
  opaque

  first = @first_rest + group * group_size
  every at in 0..min(group_size, @last_rest + 1 - first) {
    every set: Missing {
      if set.has_pages_of(@open) and appears_at(bytes, set.bytes, at * @open.bytes.size) {
        @is_searched(first + at, set)
      }
    }
  }
}

proof fn sets_are_found(block: Block, group: Int, sets: [Missing], bytes: [u8]) {
  spec first = block.first_rest + group * group_size

  require sets.size == min(group_size, block.last_rest + 1 - first)
  require every at, set in sets {
    block.is_searched(first + at, set) and appears_at(bytes, set.bytes, at * block.open.bytes.size)
  }

  claim block.is_found(group, bytes)

  prove every at in 0..sets.size {
    every set: Missing {
      if set.has_pages_of(block.open) and appears_at(bytes, set.bytes, at * block.open.bytes.size) {
        block.is_searched(first + at, set)
      }
    }
  } by {
    prove set == sets[at]
  }
}

proof fn found_has_set(block: Block, bytes: [u8], rest: Int, set: Missing) {
  require block.first_rest <= rest <= block.last_rest,
    block.is_found((rest - block.first_rest) / group_size, bytes)
  require set.has_pages_of(block.open),
    appears_at(bytes, set.bytes, (rest - block.first_rest) % group_size * block.open.bytes.size)
  claim block.is_searched(rest, set)

  unfold block.is_found((rest - block.first_rest) / group_size, bytes)
}
