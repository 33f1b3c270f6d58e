// "Example": a position, with a warning if the sheet doesn't cover it.
part of sheet

fn Sheet.write_example(self, heaps: [HeapSize], list: MoveList?, edit page: Page) {
  proved require if list is some(moves) { moves.is_right(@solved.rules, @solved.all_values()) }

  page.heading("EXAMPLE")
  if @largest_covered() is some(covered) and heaps.any(heap => heap > covered) {
    page.paragraph("(This uses values that the sheet doesn't cover.)")
  }

  example.write(@solved, heaps, list, edit page)
}
