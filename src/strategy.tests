import ./grundy
import ./plain { SmallGame, rules_of }

test "a winning move in Nim, and a lost position" {
  rules = rules_of("1+")
  values = grundy.values(rules, 5)
  solved = Solution.new(rules, values)
  expect winning_move(solved, [3, 4, 5]) == Advice { at: 0, move: Move { small: 0, large: 1 } }
  expect winning_move(solved, [1, 4, 5]) is none
  expect winning_move(solved, []) is none
}

type SmallHeap = Int where 1 <= it <= 6
type Position = List<SmallHeap> where it.size <= 3

test "the advice agrees with playing the game out" (game: SmallGame, position: Position) {
  rules = plain.expanded(game)
  heaps = position.map(heap => Int(heap))
  values = grundy.values(rules, 6)
  advice = winning_move(Solution.new(rules, values), position.map(heap => HeapSize(heap)))

  var known = Map<List<Int>, Bool>()
  expect (advice is not none) == plain.can_win(rules, heaps, edit known)

  Advice { at, move } = advice else return
  parts = [Int(move.small), Int(move.large)].filter(part => part > 0)
  expect plain.moves(rules, heaps[at]).has(parts)
  expect not plain.can_win(rules, plain.after(heaps, at, parts), edit known)
}

// Compares each move with the one that is found when three times as many heaps are worked out.
fn expect_same_moves(rules: [Rule], last: Matches) {
  values = plain.many_values(rules, 3 * last)
  solved = Solution.new(rules, values[..last + 1])
  for heap, value in values {
    if not solved.has_value(heap) { return }
    for target in 0..value {
      expect move_on_any_heap(solved, heap, target) == move_to(rules, values, heap, target)
    }
  }
}

type Last = Int where 1 <= it <= 80

test "a heap past the last gets the move that a search of it finds" (game: SmallGame, last: Last) {
  expect_same_moves(plain.expanded(game), last)
}

test "a heap past the last gets a search's split as soon as the pattern is proved" {
  rules = rules_of(each("0.77", "0.54", "0.75", "0.26", "1 1:uneven", "4.3", "2,4 1,4:split"))
  values = grundy.values(rules, 200)
  var last = 1
  while not Solution.new(rules, values[..last + 1]).has_value(last + 1) { last += 1 }
  expect_same_moves(rules, last)
}
