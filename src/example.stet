// Chooses a position, and works through it by the sheet's steps.
import ./game { HeapSize, Matches, Move }
import ./move_list { MoveList }
import ./page { Page, series }
import ./solution { Solution }
import ./strategy { Advice, total, winning_move }

// The example is made of this many of the smallest heaps that are worth anything.
const heaps_to_try = 10

// This heap is past the last that was worked out, and no pattern was proved.
pub data TooLarge { heap: HeapSize }

// Returns an instructive position whose heaps are all in the table. It's a win if any such is.
pub fn choose(solved: Solution, table_end: Matches) -> List<HeapSize> {
  var useful = List<HeapSize>()
  for heap in 1..=table_end {
    if solved.value(heap) != 0 and useful.size < heaps_to_try { useful.push(heap) }
  }

  var positions = List<List<HeapSize>>()
  for i in 0..useful.size {
    for j in i..useful.size {
      for k in j..useful.size { positions.push([useful[i], useful[j], useful[k]]) }
    }
  }

  best = positions.max_by(heaps => interest(solved, heaps)) else return [table_end]
  best
}

// Scores a position by how many of the sheet's ideas it shows.
fn interest(solved: Solution, heaps: [HeapSize]) -> Int {
  advice = winning_move(solved, heaps) else return -1
  sum = total(solved, heaps)
  features = [
    advice.move.small > 0,                              // The move is a split.
    solved.value(heaps[advice.at]) != sum,              // The target isn't just 0.
    sum != heaps.sum(heap => Int(solved.value(heap))),  // Some pieces are crossed out.
    Set.of(heaps).size == heaps.size,
    Set.of(heaps.map(heap => solved.value(heap))).size == heaps.size,
  ]

  features.count(is_shown => is_shown)
}

// A list of moves has no say in which heap to move on, but gives the move if it covers that heap.
fn advise(solved: Solution, heaps: [HeapSize], list: MoveList?) -> Advice? {
  proved require if list is some(moves) { moves.is_right(solved.rules, solved.all_values()) }

  // Unless the total is 0 already, there's a move, which is legal and makes it 0.
  claim (result is none) == (total(solved, heaps) == 0)
  claim if result is some(Advice { at, move }) {
    at < heaps.size
      and game.is_legal(solved.rules, heaps[at], move.small, move.large)
      and strategy.sum_after(solved.all_values(), heaps, at, move) == 0
  }

  claim if result is some(Advice { at, move }) {
    winning_move(solved, heaps) is some(usual)
      and at == usual.at
      and if list is some(moves) and moves.covers(heaps[at]) {
        moves.look_up(heaps[at], solved.value(heaps[at]) ^ total(solved, heaps)) is some(entry)
          and move == entry.on(heaps[at])
      } else {
        move == usual.move
      }
  }

  advice = try winning_move(solved, heaps)
  heap = heaps[advice.at]
  listed = list?.move_for(heap, solved.value(heap) ^ total(solved, heaps))
  Advice { at: advice.at, move: listed else advice.move }
}

pub fn write(solved: Solution, heaps: [HeapSize], list: MoveList?, edit page: Page) {
  proved require if list is some(moves) { moves.is_right(solved.rules, solved.all_values()) }

  // A position is refused just if one of its heaps has no value.
  claim succeeds == every heap in heaps { solved.has_value(heap) }
  claim if fails TooLarge { heap } { heaps.has(heap) and not solved.has_value(heap) }

  if heaps.first_where(heap => not solved.has_value(heap)) is some(heap) { fail TooLarge { heap } }

  page.paragraph("It is your turn, and you face {heap_list(heaps)}.")
  for heap in heaps {
    page.paragraph("Heap {heap} is worth {in_pieces(solved.value(heap))}.", "   ")
  }

  sum = total(solved, heaps)
  if sum == 0 {
    page.paragraph("The total is 0, so you lose against perfect play.")
    return
  }

  advice = advise(solved, heaps, list) else panic("a total above 0 has a winning move")
  heap = heaps[advice.at]
  page.paragraph(
    "Crossing out pairs leaves a total of {in_pieces(sum)}, so you can win. Its largest piece is"
      + " {1 << (sum.bit_width() - 1)}, which heap {heap} has. The target is {solved.value(heap)}"
      + " combined with {sum}, which is {solved.value(heap) ^ sum}."
  )
  page.paragraph(move_text(solved, heap, advice.move), "=> ")

  var left = copy heaps
  left[advice.at] = advice.move.large
  left.insert(advice.at, advice.move.small)
  left.retain(size => size > 0)
  page.paragraph("Your opponent faces {heap_list(left)}.")
  page.paragraph("The total is now {total(solved, left)}, so they lose.")
}

fn move_text(solved: Solution, heap: HeapSize, move: Move) -> Text {
  Move { small, large } = move
  taken = heap - small - large
  start = "Take {if taken == 0 { "nothing" } else { "{taken}" }} from heap {heap}"
  if large == 0 { return "{start}, which clears it." }
  if small == 0 {
    return "{start}, leaving {large}, which is worth {solved.value(large)}."
  }

  "{start} and split the rest into {small} and {large}. They are worth {solved.value(small)} and"
    + " {solved.value(large)}, which combine to {solved.value(small) ^ solved.value(large)}."
}

fn heap_list(heaps: [HeapSize]) -> Text {
  match heaps {
    [] => "no heaps"
    [heap] => "a heap of {heap}"
    else => "heaps of {series(heaps.map(heap => "{heap}"), "and")}"
  }
}

// Such as "6 (4+2)", or just "4".
fn in_pieces(value: u16) -> Text {
  var pieces = List<Text>()
  for bit in reverse 0..16 {
    if ((value >> bit) & 1) == 1 { pieces.push("{1 << bit}") }
  }

  if pieces.size > 1 { "{value} ({pieces.join("+")})" } else { "{value}" }
}
