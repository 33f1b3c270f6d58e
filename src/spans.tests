import ./grundy
import ./plain { SmallGame }

test "a span ends at the first heap that has another value, or none" {
  values: List<u16> = [0, 1, 0, 1, 2, 1]
  expect Spans(values, 2).by_heap == [4, 6, 2, 4, 2, 2]
  expect Spans(values, 9).by_heap == [9, 9, 9, 9, 9, 9]
  expect Spans(values, none).by_heap == [1, 1, 1, 1, 1, 1]
}

type ShortPeriod = Int where 1 <= it <= 24

// One that's too long gives no wrong move, but has the rest searched in vain by each heap.
test "the longest span is one that a split has" (game: SmallGame, period: ShortPeriod?) {
  last = 24
  values = grundy.values(plain.expanded(game), last)
  var spans = Spans(values, period)
  for rest in reverse 0..=last {
    for target in 0..8 {
      var longest: u32 = 0
      for small in 1..rest {
        large = rest - small
        if small < large and (values[small] ^ values[large]) == target {
          longest = max(longest, spans.by_heap[large])
        }
      }

      expect spans.longest(rest, target) == longest
    }
  }
}
