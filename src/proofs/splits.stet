// Why a block's search misses no split that matters, and finds none that isn't there.
part of splits

spec fn Block.split_value(self, rest: Int, split: Int) -> u16 {
  game.worth(truth(@rules), split + 1, rest - 1 - split)
}

spec fn Block.waiting(self, rest: Int) -> Int {
  group_end = @first_rest + ((rest - @first_rest) / group_size + 1) * group_size
  (max(group_end - @known, 1) + run_size - 1) / run_size * run_size
}

// Whether these are real splits, whose values the parts give rightly and the sieve can sift.
spec fn Block.reads(self, parts: Parts, rest: Int, from: Int, to: Int) -> Bool {
  0 <= from and to <= max(rest - 1, 0) / 2 and every split in from..to {
    @split_value(rest, split) == parts.split_value(rest, split) < @sieve.capacity()
  }
}

spec fn Block.reads_runs(self, parts: Parts, rest: Int, runs: [u16]) -> Bool {
  rest <= parts.last and every run in runs { @reads(parts, rest, run, run + run_size) }
}

proof fn parts_are_right(block: Block, parts: Parts, heaps: Int, rest: Int, from: Int) {
  require block.can_read(parts, heaps), from >= 0, rest - from <= heaps
  claim block.reads(parts, rest, from, max(rest - 1, 0) / 2)

  prove every split in from..(rest - 1) / 2 {
    block.split_value(rest, split) == parts.split_value(rest, split) < block.sieve.capacity()
  } by {
    model.xor_is_below(
      parts.value(split + 1),
      parts.value(rest - 1 - split),
      block.sieve.capacity(),
    )
  }
}

proof fn runs_are_real(block: Block, parts: Parts, rest: Int, runs: [u16]) {
  require block.reads_runs(parts, rest, runs)
  claim parts.can_sift(rest, runs, block.sieve.capacity())
  claim every value: u16 {
    if parts.runs_have(rest, runs, value) { has_split(truth(block.rules), rest, value) }
  }

  claim every run in runs {
    every split in Int(run)..run + run_size {
      parts.runs_have(rest, runs, block.split_value(rest, split))
    }
  }
}

// Whether the set has lost each sought value of these splits.
spec fn Block.has_tried(self, rest: Int, set: Missing, from: Int, to: Int) -> Bool {
  every split in from..to {
    not (@sieve.seeks(@split_value(rest, split)) and set.has(@split_value(rest, split)))
  }
}

spec fn Block.has_tried_runs(self, rest: Int, set: Missing, runs: [u16]) -> Bool {
  every run in runs { @has_tried(rest, set, run, run + run_size) }
}

spec fn Block.has_done(self, rest: Int, set: Missing, runs: [u16]) -> Bool {
  opaque

  claim if result { @is_sound(rest, set) }

  @is_sound(rest, set) and @has_tried_runs(rest, set, runs)
}

spec fn Block.have_done(self, group: Group, chosen: [Size], sets: [Missing], runs: [u16]) -> Bool {
  every at in chosen {
    at < sets.size and @has_done(group.first_rest + at, sets[at], runs)
  }
}

proof fn turns_add_up(
  block: Block,
  rest: Int,
  before: Missing,
  earlier: [u16],
  after: Missing,
  turn: [u16],
) {
  require block.has_done(rest, before, earlier), after.is_within(before)
  require block.is_sound(rest, after), block.has_tried_runs(rest, after, turn)
  claim block.has_done(rest, after, earlier) and block.has_done(rest, after, earlier + turn)
}

// Whether only the splits that have to wait are left.
spec fn Block.is_searched(self, rest: Int, set: Missing) -> Bool {
  opaque

  claim if result { @is_sound(rest, set) }

  @is_sound(rest, set) and @has_tried(rest, set, @waiting(rest), (rest - 1) / 2)
}

spec fn Block.is_group(self, first: Int, last: Int) -> Bool {
  @first_rest <= first <= last <= @last_rest
    and last < first + group_size
    and (first - @first_rest) % group_size == 0
}

spec fn Group.runs(self) -> [u16] { @own + @shared }

// Whether the group only has splits that can be tried ahead of time, and has all of those that
// matter.
spec fn Block.is_plan(self, parts: Parts, group: Group, rest: Int) -> Bool {
  opaque

  (from, to) = (@waiting(rest), max(rest - 1, 0) / 2)
  rest <= parts.last
    and @reads(parts, rest, from, to)
    and lie_within(group.own, from, to)
    and lie_within(group.shared, from, to)
    and from <= group.after_runs
    and every split in from..group.after_runs {
      include(group.own, split)
        or include(group.shared, split)
        or parts.split_value(rest, split) < @open.start
    }
}

spec fn Block.is_plan_for(self, parts: Parts, group: Group, count: Int) -> Bool {
  every rest in group.first_rest..group.first_rest + count { @is_plan(parts, group, rest) }
}

proof fn plan_is_readable(block: Block, parts: Parts, group: Group, rest: Int, runs: [u16]) {
  require block.is_plan(parts, group, rest), every run in runs { group.runs().has(run) }
  claim block.reads_runs(parts, rest, runs)
}

// Whether these places go up from the first of `count` to the last, at most `spacing` at a time.
spec fn is_spread(places: [Size], count: Int, spacing: Int) -> Bool {
  places.size > 0
    and places[0] == 0
    and places[places.size - 1] == count - 1
    and (every at in places { at < count })
    and (every k in 1..places.size { places[k] <= places[k - 1] + spacing })
    and every k in 0..places.size {
      every j in 0..k { places[j] < places[k] }
    }
}

proof fn spread_is_full(places: [Size], count: Int, spacing: Int) {
  require is_spread(places, count, spacing), places.size >= count
  claim every at in 0..count { places.has(at) }

  pigeonhole_in_range(places, at => at, 0, count)
}

// Any `spacing` rests in a row that include the middle one also include one of its neighbors.
proof fn union_is_sound(
  block: Block,
  first: Int,
  sets: [Missing],
  before: Int,
  middle: Int,
  after: Int,
) {
  require 0 <= before < middle < after < sets.size, after <= before + block.spacing
  require block.is_searched(first + before, sets[before]),
    block.is_searched(first + after, sets[after])
  require sets[middle].has_pages_of(sets[before])
  require every value: u16 {
    sets[middle].has(value) == (sets[before].has(value) or sets[after].has(value))
  }

  claim block.has_done(first + middle, sets[middle], [])
}

// Whether these are the bytes of a searched set for each of the group's rests.
spec fn Block.is_found(self, group: Int, bytes: [u8]) -> Bool {
  opaque

  first = @first_rest + group * group_size
  every at in 0..min(group_size, @last_rest + 1 - first) {
    every set: Missing {
      if set.has_pages_of(@open) and appears_at(bytes, set.bytes, at * @open.bytes.size) {
        @is_searched(first + at, set)
      }
    }
  }
}

proof fn sets_are_found(block: Block, group: Int, sets: [Missing], bytes: [u8]) {
  spec first = block.first_rest + group * group_size

  require sets.size == min(group_size, block.last_rest + 1 - first)
  require every at, set in sets {
    block.is_searched(first + at, set) and appears_at(bytes, set.bytes, at * block.open.bytes.size)
  }

  claim block.is_found(group, bytes)
}

proof fn found_has_set(block: Block, bytes: [u8], rest: Int, set: Missing) {
  require block.first_rest <= rest <= block.last_rest,
    block.is_found((rest - block.first_rest) / group_size, bytes)
  require set.has_pages_of(block.open),
    appears_at(bytes, set.bytes, (rest - block.first_rest) % group_size * block.open.bytes.size)
  claim block.is_searched(rest, set)
}
