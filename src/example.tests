import ./game { Rule }
import ./grundy
import ./plain { SmallGame, rules_of }
import ./printed { unwrapped }

fn worked(line: Str, heaps: [HeapSize]) -> Text { prose_of(rules_of(line), heaps) }

fn prose_of(rules: [Rule], heaps: [HeapSize]) -> Text {
  var page = Page.new()
  write(Solution.new(rules, grundy.values(rules, 20)), heaps, none, edit page)
  unwrapped(page.text)
}

test "the example explains a win by taking" {
  expect worked("1+", [3, 4, 5])
    == "It is your turn, and you face heaps of 3, 4 and 5."
      + " Heap 3 is worth 3 (2+1). Heap 4 is worth 4. Heap 5 is worth 5 (4+1)."
      + " Crossing out pairs leaves a total of 2, so you can win. Its largest piece is 2, which heap"
      + " 3 has. The target is 3 combined with 2, which is 1."
      + " => Take 2 from heap 3, leaving 1, which is worth 1."
      + " Your opponent faces heaps of 1, 4 and 5."
      + " The total is now 0, so they lose."
}

test "the example words a cleared heap, a split and a lost position" {
  expect worked("1+", [7]).ends_with(
    "Take 7 from heap 7, which clears it. Your opponent faces no heaps."
      + " The total is now 0, so they lose."
  )
  expect worked("0.77", [5]).contains("Take 1 from heap 5 and split the rest into 2 and 2.")
  expect worked("0:uneven", [3])
    .contains("Take nothing from heap 3 and split the rest into 1 and 2")
  expect worked("1-3", [8]).ends_with("The total is 0, so you lose against perfect play.")
}

type TableEnd = Int where 1 <= it <= 20

test "the chosen position is in the table, and a win if possible" (game: SmallGame, end: TableEnd) {
  rules = plain.expanded(game)
  values = grundy.values(rules, end)
  solved = Solution.new(rules, values)
  heaps = choose(solved, end)
  expect heaps.all(heap => 1 <= heap <= end)
  expect (total(solved, heaps) != 0) == values.any(value => value != 0)
}

// The numbers from this phrase to the end of its sentence.
fn numbers_after(prose: Str, phrase: Str) -> List<Int> {
  rest = prose.cut_text(phrase).1 else panic("the example doesn't say: {phrase}")
  rest.cut('.').0.words().filter_map(word => word.trim_suffix(",").to_int())
}

// Returns the heap that the printed move is on, and the heaps that it leaves.
fn printed_move(prose: Str, values: [Int]) -> (Int, List<Int>) {
  move: (Int, Int, List<Int>) = match numbers_after(prose.replace("nothing", "0"), "=> Take") {
    [count, from] if prose.contains("clears it") => (count, from, [])
    [count, from, rest, _] if prose.contains("leaving {rest}, which is worth {values[rest]}.") =>
      (count, from, [rest])
    [count, from, a, b]
      if prose.contains("{a} and {b}. They are worth {values[a]} and {values[b]},") =>
        (count, from, [a, b])
    else => panic("no move in: {prose}")
  }

  (taken, heap, parts) = move
  expect taken + parts.sum() == heap
  (heap, parts)
}

type SmallHeap = Int where 1 <= it <= 20
type Position = List<SmallHeap> where 1 <= it.size <= 4

test "the printed move is legal, and leaves the opponent lost" (game: SmallGame, start: Position) {
  rules = plain.expanded(game)
  values = plain.values(rules, 20)
  heaps = start.map(size => Int(size))
  prose = prose_of(rules, start.map(size => HeapSize(size)))
  expect numbers_after(prose, "you face") == heaps
  for size in heaps {
    expect numbers_after(prose, "Heap {size} is worth") == [values[size]]
  }

  sum = plain.total(values, heaps)
  expect prose.contains("you lose") == (sum == 0) and prose.contains("you can win") == (sum != 0)
  if sum == 0 { return }

  (heap, parts) = printed_move(prose, values)
  expect numbers_after(prose, "a total of") == [sum]
  expect numbers_after(prose, "The target is") == [values[heap], sum, plain.total(values, parts)]
  expect plain.moves(rules, heap).has(parts)

  left = plain.after(heaps, heaps.find(heap) else panic("there's no heap of {heap}"), parts)
  expect numbers_after(prose, "Your opponent faces").sorted() == left.sorted()
  expect plain.total(values, left) == 0
}

test "every value's pieces are different powers of two that add up to it" {
  for value in 0..1 << 16 {
    (number, listed) = in_pieces(u16(value)).cut(' ')
    pieces = (listed else number).trim_prefix("(")
      .trim_suffix(")")
      .split('+')
      .filter_map(word => word.to_int())
    expect number == "{value}" and pieces.sum() == value
    expect Set.of(pieces).size == pieces.size and pieces.all(piece => piece.count_ones() <= 1)
  }
}
