// The list in which a reader looks up a move, by its heap and its target.
import ./entries { Entry, Finder, has_row, is_row, lasts, works }
import ./game { HeapSize, Matches, Move, Rule, are_values }
import ./page { Page }
import ./pattern { Period, kept_subtracting, stepped_back }

pub const max_entries = 20_000

pub data TooManyMoves { table_end: Matches }

pub type MoveList {
  pub readonly rows: List<List<Entry>>,  // A heap that's worth 0 has an empty row.
  pub readonly step_back: Period?,       // It's none if no heap past the list is covered.
}

pub spec fn MoveList.covers(self, heap: Int) -> Bool { heap < @rows.size or @step_back is not none }

// "Find that heap in the list", and "keep subtracting … until it is … or less".
pub spec fn MoveList.look_up(self, heap: Int, target: Int) -> Entry? {
  decreases max(heap + 1, 0)

  if heap < @rows.size { return (try @rows.get(heap)).get(target) }
  @look_up(heap - (try @step_back), target)
}

// "Make that row's move on your real heap."
pub spec fn MoveList.gives_move(
  self,
  rules: [Rule],
  values: [u16],
  heap: Int,
  target: Int,
) -> Bool {
  @look_up(heap, target) is some(entry) and works(rules, values, entry, heap, target)
}

pub spec fn MoveList.is_right(self, rules: [Rule], values: [u16]) -> Bool {
  every heap, value in values {
    every target in 0..Int(value) {
      if @covers(heap) { @gives_move(rules, values, heap, target) }
    }
  }
}

// Whether the last rows of a list that ends here can stand for the larger heaps.
spec fn can_end(rules: [Rule], values: [u16], end: Int, period: Period?) -> Bool {
  every heap in end - (period else 0) + 1..end + 1 { has_row(rules, values, heap, period) }
}

// Whether each entry is the first that works on all the heaps that its row stands for.
spec fn are_rows(rules: [Rule], values: [u16], rows: [List<Entry>], period: Period?) -> Bool {
  every heap, row in rows {
    is_row(rules, values, row, heap, if heap + (period else 0) < rows.size { none } else { period })
  }
}

// Whether subtracting the period from a heap past the table leaves its value as it was.
spec fn steps_back(values: [u16], table_end: Int, period: Period) -> Bool {
  period <= table_end
    and every heap in table_end + 1..values.size { values[heap] == values[heap - period] }
}

// The last three parameters are the sheet's. It has a period if it says to keep subtracting one.
pub fn MoveList.new(
  rules: [Rule],
  values: [u16],
  table_end: Matches,
  period: Period?,
  largest_covered: Int?,
) -> MoveList {
  require table_end < values.size
  proved require if period is some(step) { steps_back(values, table_end, step) }

  // Each heap that the sheet covers gets a legal move to each of its targets.
  claim if succeeds {
    result.is_right(rules, values)
      and result.covers(table_end)
      and result.rows.size <= values.size
      and result.step_back == if largest_covered == result.end() { none } else { period }
  }

  // The list ends as soon as it can, and has the first entries that work.
  claim if succeeds {
    are_rows(rules, values, result.rows, period)
      and every sooner in table_end..result.end() { not can_end(rules, values, sooner, period) }
  }

  // It's refused just if it would be too long.
  claim if succeeds { values[..result.rows.size].sum() <= 20_000 }
  claim if succeeds { values[..table_end + 1].sum() <= 20_000 }
  claim if fails {
    every last in table_end..values.size {
      if can_end(rules, values, last, period) { values[..last + 1].sum() > 20_000 }
    }
  }

  room = heaps_that_fit(values)
  if table_end >= room { fail TooManyMoves { table_end } }

  var finder = Finder.new(rules, values, period)
  end = match period {
    some(step) => first_end(edit finder, table_end, step, room) else fail TooManyMoves { table_end }
    none => table_end
  }

  var rows = List<List<Entry>>()
  for heap in 0..end + 1 {
    invariant rows.size == heap and every earlier, row in rows {
      is_row(
        rules,
        values,
        row,
        earlier,
        if earlier + (period else 0) <= end { none } else { period },
      )
    }

    is_repeated = period is some(step) and heap > end - step
    rows.push(finder.row(heap, is_repeated) else panic("each target has an entry"))
  }

  list = MoveList { rows, step_back: if largest_covered == end { none } else { period } }
  proof rows_are_right(rules, values, list, table_end, period)
  list
}

// Whether a list has room for the table's own rows. It may still have to run past them.
pub fn has_room(values: [u16], table_end: Size) -> Bool {
  require table_end < values.size
  claim result == (values[..table_end + 1].sum() <= 20_000)

  table_end < heaps_that_fit(values)
}

// How many heaps, from 0 on, a list has room for. Each has as many entries as its value.
fn heaps_that_fit(values: [u16]) -> Size {
  claim result <= values.size
  claim every size in 0..values.size + 1 {
    (size <= result) == (values[..size].sum() <= max_entries)
  }

  var count = 0
  for heap, value in values {
    count += value
    if count > max_entries { return heap }
  }

  values.size
}

// The first heap from the table's end on, and below `room`, that ends a period's worth of rows
// which can stand for larger heaps.
fn first_end(edit finder: Finder, table_end: Matches, period: Period, room: Size) -> Matches? {
  spec rules = (old finder).rules
  spec values = (old finder).values

  require table_end < room <= finder.values.size
  proved require finder.period == period, steps_back(finder.values, table_end, period)
  claim finder.rules == rules and finder.values == values and finder.period == period
  claim if result is some(first) {
    table_end <= first < room and can_end(rules, values, first, period)
  }

  claim every sooner in table_end..(result else room) { not can_end(rules, values, sooner, period) }

  // Most lists end at the table or soon after, so this doubles its way up before it bisects.
  var low: Int = table_end, high: Int = room, end: Int = table_end
  while low < high {
    // The first end is from `low` to `high`, where `room` stands for none.
    invariant table_end <= low <= high <= room and (low == high or low <= end < high)

    // A list can end at `high`.
    invariant high == room or can_end(rules, values, high, period)

    // It can't end below `low`.
    invariant every sooner in table_end..low { not can_end(rules, values, sooner, period) }

    proof can_end_later(rules, values, table_end, period, end)
    if has_last_rows(edit finder, end) { high = end } else { low = end + 1 }
    end = min(2 * low, (low + high) / 2)
  }

  if high < room { high } else { none }
}

fn has_last_rows(edit finder: Finder, end: Matches) -> Bool {
  claim finder.rules == old finder.rules and finder.values == old finder.values
  claim finder.period == old finder.period
  claim result == can_end(finder.rules, finder.values, end, finder.period)

  for heap in end - (finder.period else 0) + 1..end + 1 {
    if finder.row(heap, is_repeated: true) is none { return false }
  }

  true
}

fn MoveList.end(self) -> Int { @rows.size - 1 }

// The move that a reader makes on the real heap, or none if the list has no row for it.
pub fn MoveList.move_for(self, heap: HeapSize, target: u16) -> Move? {
  claim (result is not none) == @covers(heap)
  claim if result is some(move) {
    @look_up(heap, target) is some(entry)
      and move.small == entry.small()
      and move.large == entry.large(heap)
  }

  proof looks_up_stepped_back(self, heap, target)
  size = if heap <= @end() { heap } else { stepped_back(heap, @end(), try @step_back) }
  @rows[size][target].on(heap)
}

pub fn MoveList.write(self, has_splits: Bool, edit page: Page) {
  var key = "Each row is a heap, with a move for each target. For a target of 0, 0=2 says to take"
    + " 2 matches, and 0=all says to take the whole heap."
  if has_splits {
    key.add(" 0=2/5 says to take 2, and then split 5 off the rest.")
  }

  page.paragraph(key)

  if @rows.all(row => row.is_empty()) {
    page.line("Every heap here is worth 0.")
    return
  }

  for heap, row in @rows {
    if row.is_empty() { continue }
    cells = List.filled_by(row.size, target => "{target}={row[target].text()}")
    page.paragraph(cells.join(" "), "{"{heap}".pad_start(4)}: ")
  }

  if @step_back is some(period) {
    end = @end().with_commas()
    page.paragraph(
      "For a heap above {end}, keep subtracting {period.with_commas()} until it is {end} or less."
        + " Make that row's move on your real heap."
    )
  }
}

proof fn looks_up_stepped_back(list: MoveList, heap: Int, target: Int) {
  claim if list.step_back is some(period) {
    list.look_up(heap, target)
      == list.look_up(kept_subtracting(heap, list.rows.size - 1, period), target)
  }

  decreases max(heap + 1, 0)

  if heap >= list.rows.size and list.step_back is some(period) {
    looks_up_stepped_back(list, heap - period, target)
  }
}

proof fn rows_are_right(
  rules: [Rule],
  values: [u16],
  list: MoveList,
  table_end: Int,
  period: Period?,
) {
  require are_rows(rules, values, list.rows, period), table_end < list.rows.size
  require if list.step_back is some(step) { period == step and steps_back(values, table_end, step) }
  claim list.is_right(rules, values)

  prove every heap, value in values {
    every target in 0..Int(value) {
      if list.covers(heap) { list.gives_move(rules, values, heap, target) }
    }
  } by {
    if heap >= list.rows.size and list.step_back is some(step) {
      entry_still_lasts(rules, values, list, step, heap, target)
    }
  }
}

proof fn entry_still_lasts(
  rules: [Rule],
  values: [u16],
  list: MoveList,
  period: Period,
  heap: Int,
  target: Int,
) {
  require list.step_back == period, steps_back(values, list.rows.size - 1, period)
  require are_rows(rules, values, list.rows, period)
  require list.rows.size - period <= heap < values.size, 0 <= target < values[heap]
  claim list.look_up(heap, target) is some(entry)
    and lasts(rules, values, entry, heap, target, period)
  decreases heap

  if heap >= list.rows.size {
    entry_still_lasts(rules, values, list, period, heap - period, target)
  }
}

// A list that could end sooner can end here too, since an entry that lasts also does a period
// later.
proof fn can_end_later(rules: [Rule], values: [u16], table_end: Int, period: Period, end: Int) {
  require steps_back(values, table_end, period), end < values.size
  claim every sooner in table_end..end {
    if can_end(rules, values, sooner, period) { can_end(rules, values, end, period) }
  }

  decreases max(end - table_end, 0)

  if end > table_end { can_end_later(rules, values, table_end, period, end - 1) }
}
