// The list in which a reader looks up a move, by its heap and its target.
import ./entries { Entry, Finder }
import ./game { Matches, Move, Rule }
import ./page { Page }

pub const max_entries = 20_000

pub type TooManyMoves {}

pub type MoveList {
  rows: List<List<Entry>>,  // A heap that's worth 0 has an empty row.
  step_back: Matches?,      // What a reader keeps subtracting, if heaps past the list are covered.
}

// The last three parameters are the sheet's. It has a period if it says to keep subtracting one.
pub fn MoveList.new(
  rules: [Rule],
  values: [u16],
  table_end: Matches,
  period: Matches?,
  largest_covered: Int?,
) -> MoveList {
  room = heaps_that_fit(values)
  if table_end >= room { fail TooManyMoves {} }

  var finder = Finder.new(rules, values)
  end = match period {
    some(step) => first_end(edit finder, table_end, step, room) else fail TooManyMoves {}
    none => table_end
  }

  var rows = List<List<Entry>>()
  for heap in 0..end + 1 {
    repeat = if period is some(step) and heap > end - step { period } else { none }
    rows.push(finder.row(heap, repeat) else panic("each target has an entry"))
  }

  MoveList { rows, step_back: if largest_covered == end { none } else { period } }
}

// How many heaps, from 0 on, a list has room for. Each has as many entries as its value.
fn heaps_that_fit(values: [u16]) -> Size {
  var count = 0
  for heap, value in values {
    count += value
    if count > max_entries { return heap }
  }

  values.size
}

// The first heap from the table's end on, and below `room`, that ends a period's worth of rows
// which can stand for larger heaps.
fn first_end(edit finder: Finder, table_end: Matches, period: Matches, room: Size) -> Matches? {
  var end: Int = table_end
  for heap in table_end - period + 1..room {
    if finder.row(heap, period) is none { end = heap + period }
    if heap == end { return heap }
  }

  none
}

fn MoveList.end(self) -> Int { @rows.size - 1 }

// The move that a reader makes on the real heap, or none if the list has no row for it.
pub fn MoveList.move_for(self, heap: Matches, target: u16) -> Move? {
  var size: Int = heap
  while size > @end() { size -= try @step_back }
  @rows[size][target].on(heap)
}

pub fn MoveList.write(self, has_splits: Bool, edit sheet: Page) {
  var key = "Each row is a heap, with a move for each target. For a target of 0, 0=2 says to take"
    + " 2 matches, and 0=all says to take the whole heap."
  if has_splits {
    key.add(" 0=2/5 says to take 2, and then split 5 off the rest.")
  }

  sheet.paragraph(key)

  if @rows.all(row => row.is_empty()) {
    sheet.line("Every heap here is worth 0.")
    return
  }

  for heap, row in @rows {
    if row.is_empty() { continue }
    cells = List.filled_by(row.size, target => "{target}={row[target].text()}")
    sheet.paragraph(cells.join(" "), "{"{heap}".pad_start(4)}: ")
  }

  if @step_back is some(period) {
    end = @end().with_commas()
    sheet.paragraph(
      "For a heap above {end}, keep subtracting {period.with_commas()} until it is {end} or less."
        + " Make that row's move on your real heap."
    )
  }
}
