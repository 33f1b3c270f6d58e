// Finds a winning move, by the steps that the sheet gives its reader.
import ./game { Matches, Move, Outcome, Rule }

// Make this move on the heap at index `at`.
pub data Advice { at: Size, move: Move }

// The exclusive-or of the heaps' values. The player to move is lost exactly when it's 0.
pub fn total(values: [u16], heaps: [Matches]) -> u16 {
  var sum: u16 = 0
  for heap in heaps { sum ^= values[heap] }
  sum
}

// Returns none if the position is lost. Every heap has to have a value.
pub fn winning_move(rules: [Rule], values: [u16], heaps: [Matches]) -> Advice? {
  sum = total(values, heaps)

  // The heaps whose value this lowers are those that have the total's highest bit.
  at = try heaps.find_where(heap => (values[heap] ^ sum) < values[heap])
  heap = heaps[at]
  Advice { at, move: try move_to(rules, values, heap, values[heap] ^ sum) }
}

// Returns a move that leaves parts whose values combine to `target`, if there is one.
fn move_to(rules: [Rule], values: [u16], heap: Matches, target: u16) -> Move? {
  for rule in rules {
    for taken in rule.least..min(rule.most else heap, heap) + 1 {
      if parts_worth(rule.outcome, values, heap - taken, target) is some(move) { return move }
    }
  }

  none
}

fn parts_worth(outcome: Outcome, values: [u16], rest: Matches, target: u16) -> Move? {
  (first, last) = smaller_parts(outcome, rest)
  for small in first..last + 1 {
    if (values[small] ^ values[rest - small]) == target {
      return Move { small, large: rest - small }
    }
  }

  none
}

// The first and last size that the smaller part can have. If there's none, the last is lower.
fn smaller_parts(outcome: Outcome, rest: Matches) -> (Int, Int) {
  match outcome {
    :clear => (0, if rest == 0 { 0 } else { -1 })
    :shrink => (0, if rest > 0 { 0 } else { -1 })
    :split => (1, rest / 2)
    :uneven => (1, (rest - 1) / 2)
  }
}
