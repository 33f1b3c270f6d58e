// The cheat sheet: which heaps it covers, and the order of its sections.
part reader, sections/values, sections/directions, sections/moves, sections/worked_example

import ./example
import ./game { HeapSize, Matches }
import ./move_list { MoveList }
import ./page { Page, width }
import ./pattern { Pattern, Period }
import ./solution { Solution }
import ./wording

const usual_columns = 10

// Unless the user chooses, the table grows to hold a pattern of up to 20 rows. Otherwise it has 10.
const longest_table_end = 199
const usual_table_end = 99

pub type Sheet { pub readonly solved: Solution, table_end: Matches }
  where table_end < solved.values.size

pub fn Sheet.new(take solved: Solution, table_end: Matches?) -> Sheet {
  claim result.solved == solved
  claim if table_end is some(asked) { result.table_end == asked }

  end = table_end else min(pocket_table_end(solved.finding.pattern()), solved.last())
  Sheet { solved, table_end: end }
}

fn pocket_table_end(pattern: Pattern?) -> Int {
  match pattern?.end() {
    some(end) if end <= longest_table_end => (end + 1).round_up(usual_columns) - 1
    else => usual_table_end
  }
}

// Unlike `Solution.has_value`, this goes past a billion, so that the promises to a reader do too.
spec fn Sheet.has_value(self, heap: Int) -> Bool {
  heap < @solved.values.size or @solved.finding is :forever(_)
}

// The pattern, if the table holds all of it.
fn Sheet.usable_pattern(self) -> Pattern? {
  pattern = try @solved.finding.pattern()
  if pattern.end() <= @table_end { pattern } else { none }
}

// The largest heap whose value a reader can find, or none if there's no limit.
fn Sheet.largest_covered(self) -> Int? {
  // A sheet covers at least its table.
  claim if result is some(heap) { heap >= @table_end }

  if @usable_pattern() is none { return @table_end }
  if @solved.finding is :forever(_) { none } else { @solved.last() }
}

// What a reader keeps subtracting from a heap that's past the table, if any such heap is covered.
fn Sheet.step_back(self) -> Period? {
  pattern = try @usable_pattern()
  if @largest_covered() == @table_end { none } else { pattern.period }
}

// How far a reader has to search among splits. That keeps it short, even in a huge heap.
fn Sheet.largest_small_part(self) -> Int? { @usable_pattern()?.end() }

fn Sheet.has_splits(self) -> Bool { @solved.rules.any(rule => rule.outcome.is_split) }

// The example works through `position`, or else through one that we choose.
pub fn Sheet.text(self, name: Str, position: [HeapSize]? = none, list: MoveList? = none) -> Text {
  proved require if list is some(moves) { moves.is_right(@solved.rules, @solved.all_values()) }

  // A heap past the last is refused just if no pattern was proved.
  claim if succeeds and position is some(heaps) {
    every heap in heaps { @has_value(heap) }
  }

  claim if fails example.TooLarge { heap } {
    not @has_value(heap) and if position is some(heaps) { heaps.has(heap) }
  }

  // The example is for this game, and for the user's real heaps.
  claim before example.write(solved, worked, _, _) {
    solved == @solved and if position is some(heaps) { worked == heaps }
  }

  // The example goes by the list that was printed, if any was.
  claim before example.write(_, _, used, _) {
    if used is some(moves) {
      MoveList.write(moves, _, _) called
    } else {
      MoveList.write never called
    }
  }

  var page = Page.new()
  @write_rules(name, edit page)
  @write_values(has_moves: list is not none, edit page)
  @write_steps(has_moves: list is not none, edit page)
  if list is some(moves) { @write_list(moves, edit page) }
  @write_example(position else example.choose(@solved, @table_end), list, edit page)
  page.text
}

fn Sheet.write_rules(self, name: Str, edit page: Page) {
  page.line("=".repeat(width))
  page.paragraph("MATCHSTICK CHEAT SHEET: {name}")
  page.line("=".repeat(width))

  page.line("On your turn, pick one heap and make one move:")
  for move in wording.moves(@solved.rules) { page.paragraph(move, " * ") }
  page.line("Whoever moves last wins.")
}
