// Chooses a position, and works through it by the sheet's steps.
import ./game { Matches, Move, Rule }
import ./move_list { MoveList }
import ./page { Page, series }
import ./strategy { Advice, total, winning_move }

// The example is made of this many of the smallest heaps that are worth anything.
const heaps_to_try = 10

// Returns an instructive position whose heaps are all in the table. It's a win if any such is.
pub fn choose(rules: [Rule], values: [u16], table_end: Matches) -> List<Matches> {
  var useful = List<Matches>()
  for heap in 1..=table_end {
    if values[heap] != 0 and useful.size < heaps_to_try { useful.push(heap) }
  }

  var positions = List<List<Matches>>()
  for i in 0..useful.size {
    for j in i..useful.size {
      for k in j..useful.size { positions.push([useful[i], useful[j], useful[k]]) }
    }
  }

  best = positions.max_by(heaps => interest(rules, values, heaps)) else return [table_end]
  best
}

// Scores a position by how many of the sheet's ideas it shows.
fn interest(rules: [Rule], values: [u16], heaps: [Matches]) -> Int {
  advice = winning_move(rules, values, heaps) else return -1
  sum = total(values, heaps)
  features = [
    advice.move.small > 0,                        // The move is a split.
    values[heaps[advice.at]] != sum,              // The target isn't just 0.
    sum != heaps.sum(heap => Int(values[heap])),  // Some pieces are crossed out.
    Set.of(heaps).size == heaps.size,
    Set.of(heaps.map(heap => values[heap])).size == heaps.size,
  ]

  features.count(is_shown => is_shown)
}

// A list of moves has no say in which heap to move on, but gives the move if it covers that heap.
fn advise(rules: [Rule], values: [u16], heaps: [Matches], list: MoveList?) -> Advice? {
  proved require if list is some(moves) { moves.is_right(rules, values) }

  // Unless the total is 0 already, there's a move, which is legal and makes it 0.
  claim if game.are_values(rules, values) { (result is none) == (total(values, heaps) == 0) }
  claim if result is some(Advice { at, move }) {
    at < heaps.size
      and game.is_legal(rules, heaps[at], move.small, move.large)
      and strategy.sum_after(values, heaps, at, move) == 0
  }

  claim if result is some(Advice { at, move }) {
    winning_move(rules, values, heaps) is some(usual)
      and at == usual.at
      and if list is some(moves) and moves.covers(heaps[at]) {
        moves.look_up(heaps[at], values[heaps[at]] ^ total(values, heaps)) is some(entry)
          and move == entry.on(heaps[at])
      } else {
        move == usual.move
      }
  }

  advice = try winning_move(rules, values, heaps)
  heap = heaps[advice.at]
  listed = list?.move_for(heap, values[heap] ^ total(values, heaps))
  Advice { at: advice.at, move: listed else advice.move }
}

pub fn write(rules: [Rule], values: [u16], heaps: [Matches], list: MoveList?, edit sheet: Page) {
  // So a total above 0 has a winning move.
  proved require game.are_values(rules, values)
  proved require if list is some(moves) { moves.is_right(rules, values) }

  sheet.paragraph("It is your turn, and you face {heap_list(heaps)}.")
  for heap in heaps {
    sheet.paragraph("Heap {heap} is worth {in_pieces(values[heap])}.", "   ")
  }

  sum = total(values, heaps)
  if sum == 0 {
    sheet.paragraph("The total is 0, so you lose against perfect play.")
    return
  }

  advice = advise(rules, values, heaps, list) else panic("a total above 0 has a winning move")
  heap = heaps[advice.at]
  sheet.paragraph(
    "Crossing out pairs leaves a total of {in_pieces(sum)}, so you can win. Its largest piece is"
      + " {1 << (sum.bit_width() - 1)}, which heap {heap} has. The target is {values[heap]}"
      + " combined with {sum}, which is {values[heap] ^ sum}."
  )
  sheet.paragraph(move_text(values, heap, advice.move), "=> ")

  var left = copy heaps
  left[advice.at] = advice.move.large
  left.insert(advice.at, advice.move.small)
  left.retain(size => size > 0)
  sheet.paragraph("Your opponent faces {heap_list(left)}.")
  sheet.paragraph("The total is now {total(values, left)}, so they lose.")
}

fn move_text(values: [u16], heap: Matches, move: Move) -> Text {
  Move { small, large } = move
  taken = heap - small - large
  start = "Take {if taken == 0 { "nothing" } else { "{taken}" }} from heap {heap}"
  if large == 0 { return "{start}, which clears it." }
  if small == 0 {
    return "{start}, leaving {large}, which is worth {values[large]}."
  }

  "{start} and split the rest into {small} and {large}. They are worth {values[small]} and"
    + " {values[large]}, which combine to {values[small] ^ values[large]}."
}

fn heap_list(heaps: [Matches]) -> Text {
  match heaps {
    [] => "no heaps"
    [heap] => "a heap of {heap}"
    else => "heaps of {series(heaps.map(heap => "{heap}"), "and")}"
  }
}

// Such as "6 (4+2)", or just "4".
fn in_pieces(value: u16) -> Text {
  var pieces = List<Text>()
  for bit in reverse 0..16 {
    if ((value >> bit) & 1) == 1 { pieces.push("{1 << bit}") }
  }

  if pieces.size > 1 { "{value} ({pieces.join("+")})" } else { "{value}" }
}
