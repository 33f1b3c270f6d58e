// "How to win": the steps that reader.stet restates for the proofs.
part of sheet

fn Sheet.write_steps(self, has_moves: Bool, edit page: Page) {
  page.heading("HOW TO WIN")
  for at, step in @steps(has_moves) { page.paragraph(step, "{at + 1}. ") }
}

fn Sheet.steps(self, has_moves: Bool) -> List<Text> {
  last_step: Text = if has_moves {
    "Find that heap in the list of moves below, and make the move that it gives for your target."
  } else {
    "Try that heap's moves until what you leave of it is worth the target. One always is."
      + " An empty heap is worth 0.{@split_advice()}"
  }

  [
    "Look up each heap's value, and break it into different pieces from 1, 2, 4, 8, 16 and so on.",
    "Combine the values: cross out equal pieces in pairs, and add up what is left. That is the"
      + " total. So 5 (4+1) and 6 (4+2) combine to 3.",
    "If the total is 0, you lose against perfect play. Make any move you can, and hope.",
    "Otherwise pick a heap whose value has the total's largest piece. Combine its value with the"
      + " total. That is your target.",
    last_step,
  ]
}

fn Sheet.split_advice(self) -> Text {
  if not @has_splits() { return "" }
  advice = " For a split, combine the values of both parts."
  largest = @largest_small_part() else return advice
  "{advice} The smaller part never has to be above {largest.with_commas()}."
}
