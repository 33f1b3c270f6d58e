// What the solver knows as it goes, and why its answer meets the plain definition.
part of grundy

// Whether the game's table starts with these values, and each of them fits.
spec fn are_right(rules: [Rule], known: [u16]) -> Bool {
  known.is_prefix_of(truth(rules))
    and every heap, value in known { not has_move(rules, heap, value) }
}

spec fn stay_below(rules: [Rule], from: Int, to: Int, limit: Int) -> Bool {
  every heap in max(from, 0)..min(to, truth(rules).size) { truth(rules)[heap] < limit }
}

// Whether a split can have this value before some heap from `known` on has reached the limit.
spec fn may_come_up(rules: [Rule], known: Int, last_rest: Int, limit: Int, value: Int) -> Bool {
  opaque

  any rest in 0..last_rest + 1 {
    stay_below(rules, known, rest, limit) and has_split(truth(rules), rest, value)
  }
}

spec fn Solver.solves(self, rules: [Rule], last: Int) -> Bool {
  @reach.rules == rules and @last == last
}

spec fn Solver.exact_below(self) -> Size {
  if @is_brief() { @limit } else { value_count }
}

spec fn Solver.has_room_for_recent_values(self) -> Bool {
  ceiling.goes_on_below(truth(@reach.rules), @values, @limit, @values.size)
}

spec fn Solver.is_between_blocks(self) -> Bool {
  @reach.has_sets(@values.size, @values.size, @exact_below())
}

// Whether the block leaves open, and seeks, all the values that it has to.
spec fn Solver.can_use(self, block: Block) -> Bool {
  block.rules == @reach.rules
    and block.known <= block.last_rest <= @last
    and @width <= block.sieve.capacity()
    and every value: u16 {
      if not block.open.has(value) {
        @reach.until(value) >= min(block.last_rest + @longest(), @last)
      } else {
        block.sieve.seeks(value)
          or value >= @exact_below()
          or not may_come_up(block.rules, block.known, block.last_rest, @limit, value)
      }
    }
}

// Whether it has worked through the block's rests below this one.
spec fn Solver.is_at(self, block: Block, rest: Int) -> Bool {
  @can_use(block)
    and (block.last_rest <= @parts.last or not @has_splits())
    and @values.size == max(rest, block.known)
    and stay_below(block.rules, block.known, rest, @limit)
    and @reach.has_sets(@values.size, rest, @exact_below())
}

spec fn Solver.overflows_next(self, heap: Int) -> Bool {
  heap == @values.size <= @last
    and every value in 0..value_count { has_move(@reach.rules, heap, value) }
}

proof fn finished_set_suits(solver: Solver, block: Block, rest: Int, set: Missing) {
  require solver.is_at(block, rest), 0 <= rest <= block.last_rest, block.is_sound(rest, set)
  require every value: u16 {
    if block.sieve.seeks(value) and has_split(truth(block.rules), rest, value) {
      not set.has(value)
    }
  }

  claim solver.reach.suits(set, rest, solver.values.size, solver.exact_below())

  heap = solver.values.size

  prove every rule in block.rules {
    every value: u16 {
      if rule.outcome.is_split and not set.has(value) {
        is_reached(
          block.rules,
          value,
          max(heap, rest + rule.least),
          min(rest + rule.largest(), solver.last),
        )
      }
    }
  } by {
    if block.open.has(value) {
      nearby_split_is_reached(block.rules, rule, rest, block.spacing, value)
    } else {
      // Moves to earlier rests already reach a value that isn't open.
      reach.until_is_sound(solver.reach, heap, value)
    }
  }
}

// A heap that can split one rest can split `spacing` rests in a row.
proof fn nearby_split_is_reached(rules: [Rule], rule: Rule, rest: Int, spacing: Int, value: Int) {
  require rules.has(rule), rule.outcome.is_split, 0 < spacing <= rule.counts()
  require model.has_split_nearby(truth(rules), rest, spacing, value)
  claim is_reached(rules, value, rest + rule.least, rest + rule.largest())

  prove every heap in rest + rule.least..rest + rule.largest() + 1 {
    has_move(rules, heap, value)
  } by {
    first = max(heap - rule.largest(), rest - spacing + 1)
    prove model.has_split_among(truth(rules), first, first + spacing, value)
  }
}

proof fn next_value_is_right(rules: [Rule], known: [u16], value: u16) {
  require are_right(rules, known),
    known.size <= game.max_matches,
    not has_move(rules, known.size, value)
  require every lower in 0..Int(value) { has_move(rules, known.size, lower) }
  claim truth(rules)[known.size] == value and are_right(rules, known + [value])

  model.truth_is_smallest_unreached(rules, known.size)
}

// Whether `usable` only leaves out rules that take more than any of these heaps has.
spec fn are_usable(rules: [Rule], usable: [Rule], last: Int) -> Bool {
  (every rule in usable { rules.has(rule) })
    and every rule in rules { rule.least > last or usable.has(rule) }
}

proof fn has_the_same_moves(rules: [Rule], usable: [Rule], last: Int, known: [u16], heap: Int) {
  require are_usable(rules, usable, last),
    known.is_prefix_of(truth(usable)),
    heap <= min(last, known.size)
  claim every value in 0..value_count {
    game.reaches(rules, known, heap, value) == has_move(usable, heap, value)
  } by {
    unfold has_move(usable, heap, value)
  }
}

proof fn right_values_are_values(rules: [Rule], usable: [Rule], last: Int, known: [u16]) {
  require are_usable(rules, usable, last), are_right(usable, known), known.size <= last + 1
  claim are_values(rules, known)

  prove every heap, value in known {
    not game.reaches(rules, known, heap, value)
      and game.reaches_all_below(rules, known, heap, value)
  } by {
    has_the_same_moves(rules, usable, last, known, heap)
    model.truth_is_smallest_unreached(usable, heap)
  }
}

proof fn overflow_is_real(rules: [Rule], usable: [Rule], last: Int, known: [u16]) {
  require are_usable(rules, usable, last), are_right(usable, known), known.size <= last
  require every value in 0..value_count { has_move(usable, known.size, value) }
  claim overflows_at(rules, known.size)

  right_values_are_values(rules, usable, last, known)
  has_the_same_moves(rules, usable, last, known, known.size)
}
