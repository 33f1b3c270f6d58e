// "What each heap is worth": the table, the pattern, and which heaps the sheet covers.
part of sheet

fn Sheet.write_values(self, has_moves: Bool, edit page: Page) {
  page.heading("WHAT EACH HEAP IS WORTH")
  @write_table(edit page)
  page.line("")
  page.paragraph(@pattern_status())
  page.paragraph(@coverage(has_moves))
}

fn Sheet.write_table(self, edit page: Page) {
  shown = @solved.values[..@table_end + 1]
  label_width = max("{@table_end}".size, "heap".size)
  cell_width = 1 + max(shown.map(value => "{value}".size).max() else panic("heap 0 is shown"), 3)
  is_too_wide = label_width + " |".size + usual_columns * cell_width > width
  columns = if is_too_wide { usual_columns / 2 } else { usual_columns }

  header = List.filled_by(columns, column => "+{column}".pad_start(cell_width)).join("")
  page.line("{"heap".pad_start(label_width)} |{header}")
  page.line("{"-".repeat(label_width)}-+{"-".repeat(header.size)}")
  for row, values in shown.chunks(columns) {
    cells = values.map(value => "{value}".pad_start(cell_width)).join("")
    page.line("{"{row * columns}".pad_start(label_width)} |{cells}")
  }
}

fn Sheet.pattern_status(self) -> Text {
  last = @solved.last().with_commas()
  match @solved.finding {
    :forever(pattern) => "Proved to last forever: {repetition(pattern)}."
    :so_far(pattern) => "Not proved, and only checked up to heap {last}: {repetition(pattern)}."
    :no_pattern => "Checked up to heap {last}, and found no repeating pattern."
  }
}

fn repetition(pattern: Pattern) -> Text {
  "from heap {pattern.start.with_commas()} on, the values repeat every {pattern.period.with_commas()}"
}

fn Sheet.coverage(self, has_moves: Bool) -> Text {
  var text = match @largest_covered() {
    some(heap) => "This sheet covers heaps of up to {heap.with_noun("match", "matches")}."
    none => "This sheet covers heaps of any size."
  }

  if @step_back() is some(period) {
    text.add(" For a heap above {@table_end.with_commas()}, keep subtracting")
    text.add(" {period.with_commas()} until it is in the table.")
  } else if @solved.finding.pattern() is some(pattern) and pattern.end() > @table_end {
    text.add(" To print the whole pattern, use --table {pattern.end()}")
    if has_moves and not move_list.has_room(@solved.values, pattern.end()) {
      text.add(" without --moves")
    }

    text.add(".")
  }

  text
}
