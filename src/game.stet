// What a game is, and which moves it allows.

pub const max_matches = 100_000
pub const max_heap_size = 1_000_000_000

// The size of a heap whose value we can work out, or a number of matches in a rule.
pub type Matches = Int where 0 <= it <= max_matches

// The size of a heap in a position.
pub type HeapSize = Int where 0 <= it <= max_heap_size

// What a move does with the matches that it doesn't take.
pub table Outcome | is_split: Bool {
  clear           | false  // There are none.
  shrink          | false  // They stay as one heap.
  split           | true   // They become two heaps.
  uneven          | true   // They become two heaps of different sizes.
}

// A player may take from `least` to `most` matches, with no upper limit if `most` is none.
// A move that takes nothing has to split, or the game could go on forever.
pub data Rule { least: Matches, most: Matches?, outcome: Outcome }
  where (least > 0 or outcome.is_split) and least <= (most else least)

// The most that the rule takes from any heap that we work out.
pub fn Rule.largest(self) -> Matches { @most else max_matches }

// How many different counts that allows.
pub fn Rule.counts(self) -> Size { @largest() - @least + 1 }

// A move on one heap, given by the two parts that it leaves. A part of 0 stands for no heap.
pub data Move { small: HeapSize, large: HeapSize }

pub spec fn leaves(outcome: Outcome, small: Int, large: Int) -> Bool {
  match outcome {
    :clear => 0 == small == large
    :shrink => 0 == small < large
    :split => 0 < small <= large
    :uneven => 0 < small < large
  }
}

pub spec fn allows(rule: Rule, heap: Int, small: Int, large: Int) -> Bool {
  taken = heap - small - large
  rule.least <= taken <= (rule.most else taken) and leaves(rule.outcome, small, large)
}

// Whether the rule lets a player take this many matches, with this outcome.
pub spec fn Rule.offers(self, outcome: Outcome, taken: Int) -> Bool {
  @outcome == outcome and @least <= taken <= (@most else taken)
}

pub spec fn offers(rules: [Rule], outcome: Outcome, taken: Int) -> Bool {
  any rule in rules { rule.offers(outcome, taken) }
}

pub spec fn is_legal(rules: [Rule], heap: Int, small: Int, large: Int) -> Bool {
  // Every move leaves smaller heaps, so every game ends.
  claim if result { 0 <= small <= large < heap }

  any rule in rules { allows(rule, heap, small, large) }
}

// The combined value of the two parts that a move leaves.
pub spec fn worth(values: [u16], small: Int, large: Int) -> u16 {
  (values.get(small) else 0) ^ (values.get(large) else 0)
}

pub spec fn reaches(rules: [Rule], values: [u16], heap: Int, value: Int) -> Bool {
  any large in 0..heap {
    any small in 0..large + 1 {
      is_legal(rules, heap, small, large) and worth(values, small, large) == value
    }
  }
}

// Whether the heap's moves reach every value below this one, so that its own is no lower.
pub spec fn reaches_all_below(rules: [Rule], values: [u16], heap: Int, value: Int) -> Bool {
  every lower in 0..value { reaches(rules, values, heap, lower) }
}

// Whether these are the game's Sprague-Grundy values: each is the smallest that no move reaches.
pub spec fn are_values(rules: [Rule], values: [u16]) -> Bool {
  every heap in 0..values.size {
    not reaches(rules, values, heap, values[heap])
      and every lower in 0..Int(values[heap]) { reaches(rules, values, heap, lower) }
  }
}

// Whether this is the first heap whose value doesn't fit in 16 bits.
pub spec fn overflows_at(rules: [Rule], heap: Int) -> Bool {
  any values: List<u16> {
    values.size == heap
      and are_values(rules, values)
      and reaches_all_below(rules, values, heap, 1 << 16)
  }
}
