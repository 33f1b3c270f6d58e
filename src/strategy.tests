import ./grundy
import ./plain { SmallGame, rules_of }

test "a winning move in Nim, and a lost position" {
  rules = rules_of("1+")
  values = grundy.values(rules, 5)
  expect winning_move(rules, values, [3, 4, 5])
    == Advice { at: 0, move: Move { small: 0, large: 1 } }
  expect winning_move(rules, values, [1, 4, 5]) is none
  expect winning_move(rules, values, []) is none
}

type SmallHeap = Int where 1 <= it <= 6
type Position = List<SmallHeap> where it.size <= 3

test "the advice agrees with playing the game out" (game: SmallGame, position: Position) {
  rules = plain.expanded(game)
  heaps = position.map(heap => Int(heap))
  advice = winning_move(rules, grundy.values(rules, 6), position.map(heap => Matches(heap)))

  var known = Map<List<Int>, Bool>()
  expect (advice is not none) == plain.can_win(rules, heaps, edit known)

  Advice { at, move } = advice else return
  parts = [Int(move.small), Int(move.large)].filter(part => part > 0)
  expect plain.moves(rules, heaps[at]).has(parts)
  expect not plain.can_win(rules, plain.after(heaps, at, parts), edit known)
}
