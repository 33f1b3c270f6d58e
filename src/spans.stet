// Rules out moves that can't stand for larger heaps, without trying them on each one.
//
// A period later, the same move leaves a larger part that has grown by the period. So the move only
// goes on working for as long as that part keeps its value.
import ./game { Matches, worth }
import ./pattern { Period }

// How many matches must be added to a heap, a period at a time, before its value changes or it's
// past the last heap. With no period, every span is 1.
pub spec fn span(values: [u16], heap: Int, period: Period?) -> Int {
  claim result >= (period else 1)
  decreases max(values.size - heap, 0)

  step = period else return 1
  is_kept = heap + step < values.size and values.get(heap + step) == values.get(heap)
  if is_kept { step + span(values, heap + step, period) } else { step }
}

pub type Spans {
  pub readonly values: [u16],
  pub readonly period: Period?,
  pub readonly by_heap: List<u32>,
  by_rest: List<List<u32>?> = [],  // The longest for each value, once the rest is asked about.
}
  claim are_spans(@values, @period, @by_heap)
  claim every rest, known in @by_rest {
    if known is some(longest) { bounds_splits(@values, @by_heap, rest, longest) }
  }

spec fn are_spans(values: [u16], period: Period?, spans: [u32]) -> Bool {
  spans.size == values.size and every heap, length in spans { length == span(values, heap, period) }
}

// Whether the span of each uneven split's larger part is at most `longest` at the split's value.
spec fn bounds_splits(values: [u16], spans: [u32], rest: Int, longest: [u32]) -> Bool {
  every part in 1..(rest + 1) / 2 {
    (spans.get(rest - part) else 0) <= (longest.get(worth(values, part, rest - part)) else 0)
  }
}

pub fn Spans.new(values: [u16], period: Period?) -> Spans {
  claim result.values == values and result.period == period

  var by_heap = List.filled(values.size, u32(period else 1))
  if period is some(step) {
    for heap in reverse 0..max(values.size - step, 0) {
      invariant by_heap.size == values.size and every at, length in by_heap {
        length == if at < heap { step } else { span(values, at, period) }
      }

      if values[heap + step] == values[heap] { by_heap[heap] += by_heap[heap + step] }
    }
  }

  Spans { values, period, by_heap }
}

// The longest span of a larger part, among the uneven splits of the rest that are worth the target.
// It's 0 if none is.
pub inline fn Spans.longest(edit self, rest: Matches, target: Int) -> u32 {
  require rest < @values.size
  claim @values == old @values and @period == old @period
  claim every part in 1..(rest + 1) / 2 {
    if worth(@values, part, rest - part) == target { span(@values, rest - part, @period) <= result }
  }

  if rest >= @by_rest.size { @by_rest.grow_to(rest + 1, none) }
  if @by_rest[rest] is none { @by_rest[rest] = longest_by_value(@values, @by_heap, rest) }
  @by_rest[rest]?.get(target) else 0
}

fn longest_by_value(values: [u16], spans: [u32], rest: Matches) -> List<u32> {
  require rest < values.size, spans.size == values.size
  claim bounds_splits(values, spans, rest, result)

  var longest = List<u32>()
  for large in rest / 2 + 1..rest {
    value = Int(values[rest - large] ^ values[large])
    if value >= longest.size { longest.grow_to(value + 1, 0) }
    if spans[large] > longest[value] { longest[value] = spans[large] }
  }

  longest
}
