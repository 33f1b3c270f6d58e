// What a game is, and which moves it allows.

pub const max_matches = 100_000

// The size of a heap, or a number of matches taken from one.
pub type Matches = Int where 0 <= it <= max_matches

// What a move does with the matches that it doesn't take.
pub table Outcome | is_split: Bool {
  clear           | false  // There are none.
  shrink          | false  // They stay as one heap.
  split           | true   // They become two heaps.
  uneven          | true   // They become two heaps of different sizes.
}

// A player may take from `least` to `most` matches, with no upper limit if `most` is none.
// A move that takes nothing has to split, or the game could go on forever.
pub data Rule { least: Matches, most: Matches?, outcome: Outcome }
  where (least > 0 or outcome.is_split) and least <= (most else least)

// A move on one heap, given by the two parts that it leaves. A part of 0 stands for no heap.
pub data Move { small: Matches, large: Matches }

pub spec fn leaves(outcome: Outcome, small: Int, large: Int) -> Bool {
  match outcome {
    :clear => 0 == small == large
    :shrink => 0 == small < large
    :split => 0 < small <= large
    :uneven => 0 < small < large
  }
}

pub spec fn allows(rule: Rule, heap: Int, small: Int, large: Int) -> Bool {
  taken = heap - small - large
  rule.least <= taken <= (rule.most else taken) and leaves(rule.outcome, small, large)
}

pub spec fn is_legal(rules: [Rule], heap: Int, small: Int, large: Int) -> Bool {
  // Every move leaves smaller heaps, so every game ends.
  claim if result { 0 <= small <= large < heap }

  any rule in rules { allows(rule, heap, small, large) }
}
