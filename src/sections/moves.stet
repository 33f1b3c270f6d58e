// "Which move to make": the list for the heaps that the sheet covers.
part of sheet

pub fn Sheet.list_moves(self) -> MoveList {
  claim if succeeds { result.is_right(@solved.rules, @solved.values) }

  // The list covers the heaps that the sheet does, and no others that have a value.
  claim if succeeds {
    every heap: Int {
      if heap >= 0 and @has_value(heap) { result.covers(heap) == @covers(heap) }
    }
  }

  MoveList.new(@solved.rules, @solved.values, @table_end, @step_back(), @largest_covered())
}

fn Sheet.write_list(self, list: MoveList, edit page: Page) {
  page.heading("WHICH MOVE TO MAKE")
  list.write(@has_splits(), edit page)
}
