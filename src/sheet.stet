// Lays out the cheat sheet.
part reader

import ./example
import ./game { HeapSize, Matches }
import ./move_list { MoveList }
import ./page { Page, width }
import ./pattern { Pattern, Period }
import ./solution { Solution }
import ./wording

const usual_columns = 10

// Unless the user chooses, the table grows to hold a pattern of up to 20 rows. Otherwise it has 10.
const longest_table_end = 199
const usual_table_end = 99

pub type Sheet { pub readonly solved: Solution, table_end: Matches }
  where table_end < solved.values.size

pub fn Sheet.new(take solved: Solution, table_end: Matches?) -> Sheet {
  claim result.solved == solved
  claim if table_end is some(asked) { result.table_end == asked }

  end = table_end else min(pocket_table_end(solved.finding.pattern()), solved.last())
  Sheet { solved, table_end: end }
}

fn pocket_table_end(pattern: Pattern?) -> Int {
  match pattern?.end() {
    some(end) if end <= longest_table_end => (end + 1).round_up(usual_columns) - 1
    else => usual_table_end
  }
}

// Unlike `Solution.has_value`, this goes past a billion, so that the promises to a reader do too.
spec fn Sheet.has_value(self, heap: Int) -> Bool {
  heap < @solved.values.size or @solved.finding is :forever(_)
}

// The pattern, if the table holds all of it.
fn Sheet.usable_pattern(self) -> Pattern? {
  pattern = try @solved.finding.pattern()
  if pattern.end() <= @table_end { pattern } else { none }
}

// The largest heap whose value a reader can find, or none if there's no limit.
fn Sheet.largest_covered(self) -> Int? {
  // A sheet covers at least its table.
  claim if result is some(heap) { heap >= @table_end }

  if @usable_pattern() is none { return @table_end }
  if @solved.finding is :forever(_) { none } else { @solved.last() }
}

// What a reader keeps subtracting from a heap that's past the table, if any such heap is covered.
fn Sheet.step_back(self) -> Period? {
  pattern = try @usable_pattern()
  if @largest_covered() == @table_end { none } else { pattern.period }
}

// How far a reader has to search among splits. That keeps it short, even in a huge heap.
fn Sheet.largest_small_part(self) -> Int? { @usable_pattern()?.end() }

pub fn Sheet.list_moves(self) -> MoveList {
  claim if succeeds { result.is_right(@solved.rules, @solved.values) }

  // The list covers the heaps that the sheet does, and no others that have a value.
  claim if succeeds {
    every heap: Int {
      if heap >= 0 and @has_value(heap) { result.covers(heap) == @covers(heap) }
    }
  }

  MoveList.new(@solved.rules, @solved.values, @table_end, @step_back(), @largest_covered())
}

// The example works through `position`, or else through one that we choose.
pub fn Sheet.text(self, name: Str, position: [HeapSize]? = none, list: MoveList? = none) -> Text {
  proved require if list is some(moves) { moves.is_right(@solved.rules, @solved.all_values()) }

  // A heap past the last is refused just if no pattern was proved.
  claim if succeeds and position is some(heaps) {
    every heap in heaps { @has_value(heap) }
  }

  claim if fails example.TooLarge { heap } {
    not @has_value(heap) and if position is some(heaps) { heaps.has(heap) }
  }

  // The example is for this game, and for the user's real heaps.
  claim before example.write(solved, worked, _, _) {
    solved == @solved and if position is some(heaps) { worked == heaps }
  }

  // The example goes by the list that was printed, if any was.
  claim before example.write(_, _, used, _) {
    if used is some(moves) {
      MoveList.write(moves, _, _) called
    } else {
      MoveList.write never called
    }
  }

  var page = Page.new()
  @write_rules(name, edit page)
  @write_values(has_moves: list is not none, edit page)
  @write_steps(has_moves: list is not none, edit page)
  if list is some(moves) { @write_list(moves, edit page) }
  @write_example(position else example.choose(@solved, @table_end), list, edit page)
  page.text
}

fn Sheet.write_rules(self, name: Str, edit page: Page) {
  page.line("=".repeat(width))
  page.paragraph("MATCHSTICK CHEAT SHEET: {name}")
  page.line("=".repeat(width))

  page.line("On your turn, pick one heap and make one move:")
  for move in wording.moves(@solved.rules) { page.paragraph(move, " * ") }
  page.line("Whoever moves last wins.")
}

fn Sheet.write_values(self, has_moves: Bool, edit page: Page) {
  page.heading("WHAT EACH HEAP IS WORTH")
  @write_table(edit page)
  page.line("")
  page.paragraph(@pattern_status())
  page.paragraph(@coverage(has_moves))
}

fn Sheet.write_table(self, edit page: Page) {
  shown = @solved.values[..@table_end + 1]
  label_width = max("{@table_end}".size, "heap".size)
  cell_width = 1 + max(shown.map(value => "{value}".size).max() else panic("heap 0 is shown"), 3)
  is_too_wide = label_width + " |".size + usual_columns * cell_width > width
  columns = if is_too_wide { usual_columns / 2 } else { usual_columns }

  header = List.filled_by(columns, column => "+{column}".pad_start(cell_width)).join("")
  page.line("{"heap".pad_start(label_width)} |{header}")
  page.line("{"-".repeat(label_width)}-+{"-".repeat(header.size)}")
  for row, values in shown.chunks(columns) {
    cells = values.map(value => "{value}".pad_start(cell_width)).join("")
    page.line("{"{row * columns}".pad_start(label_width)} |{cells}")
  }
}

fn Sheet.pattern_status(self) -> Text {
  last = @solved.last().with_commas()
  match @solved.finding {
    :forever(pattern) => "Proved to last forever: {repetition(pattern)}."
    :so_far(pattern) => "Not proved, and only checked up to heap {last}: {repetition(pattern)}."
    :no_pattern => "Checked up to heap {last}, and found no repeating pattern."
  }
}

fn repetition(pattern: Pattern) -> Text {
  "from heap {pattern.start.with_commas()} on, the values repeat every {pattern.period.with_commas()}"
}

fn Sheet.coverage(self, has_moves: Bool) -> Text {
  var text = match @largest_covered() {
    some(heap) => "This sheet covers heaps of up to {heap.with_noun("match", "matches")}."
    none => "This sheet covers heaps of any size."
  }

  if @step_back() is some(period) {
    text.add(" For a heap above {@table_end.with_commas()}, keep subtracting")
    text.add(" {period.with_commas()} until it is in the table.")
  } else if @solved.finding.pattern() is some(pattern) and pattern.end() > @table_end {
    text.add(" To print the whole pattern, use --table {pattern.end()}")
    if has_moves and not move_list.has_room(@solved.values, pattern.end()) {
      text.add(" without --moves")
    }

    text.add(".")
  }

  text
}

fn Sheet.write_steps(self, has_moves: Bool, edit page: Page) {
  page.heading("HOW TO WIN")
  for at, step in @steps(has_moves) { page.paragraph(step, "{at + 1}. ") }
}

fn Sheet.steps(self, has_moves: Bool) -> List<Text> {
  last_step: Text = if has_moves {
    "Find that heap in the list of moves below, and make the move that it gives for your target."
  } else {
    "Try that heap's moves until what you leave of it is worth the target. One always is."
      + " An empty heap is worth 0.{@split_advice()}"
  }

  [
    "Look up each heap's value, and break it into different pieces from 1, 2, 4, 8, 16 and so on.",
    "Combine the values: cross out equal pieces in pairs, and add up what is left. That is the"
      + " total. So 5 (4+1) and 6 (4+2) combine to 3.",
    "If the total is 0, you lose against perfect play. Make any move you can, and hope.",
    "Otherwise pick a heap whose value has the total's largest piece. Combine its value with the"
      + " total. That is your target.",
    last_step,
  ]
}

fn Sheet.has_splits(self) -> Bool { @solved.rules.any(rule => rule.outcome.is_split) }

fn Sheet.split_advice(self) -> Text {
  if not @has_splits() { return "" }
  advice = " For a split, combine the values of both parts."
  largest = @largest_small_part() else return advice
  "{advice} The smaller part never has to be above {largest.with_commas()}."
}

fn Sheet.write_list(self, list: MoveList, edit page: Page) {
  page.heading("WHICH MOVE TO MAKE")
  list.write(@has_splits(), edit page)
}

fn Sheet.write_example(self, heaps: [HeapSize], list: MoveList?, edit page: Page) {
  proved require if list is some(moves) { moves.is_right(@solved.rules, @solved.all_values()) }

  page.heading("EXAMPLE")
  if @largest_covered() is some(covered) and heaps.any(heap => heap > covered) {
    page.paragraph("(This uses values that the sheet doesn't cover.)")
  }

  example.write(@solved, heaps, list, edit page)
}
