// Says what a game's moves are, in English.
import ./game { Outcome, Rule }
import ./page { series }

// Returns a sentence for each kind of move.
pub fn moves(rules: [Rule]) -> List<Text> {
  var sentences = List<Text>()

  // Most games don't care whether a move empties the heap, and then one sentence says both.
  is_simple = counts(rules, :clear) == counts(rules, :shrink)
  for outcome in Outcome.all {
    count = counts(rules, outcome) else continue
    match outcome {
      :clear if is_simple => {}
      :shrink if is_simple => sentences.push("Take {count}.")
      :clear => sentences.push("Take {count}, if that is the whole heap.")
      :shrink => sentences.push("Take {count}, if that leaves at least one.")
      :split => sentences.push("Take {count} and split the rest into two heaps.")
      :uneven => sentences.push("Take {count} and split the rest into two unequal heaps.")
    }
  }

  sentences
}

// Such as "1, 2 or 5 to 9 matches". It's none if no rule has this outcome.
fn counts(rules: [Rule], outcome: Outcome) -> Text? {
  ranges = rules.filter(rule => rule.outcome == outcome).flat_map(range_items)
  match ranges {
    [] => none
    ["0"] => "no matches"
    ["1"] => "1 match"
    else => "{series(ranges, "or")} matches"
  }
}

// These have no commas in their numbers, since commas separate them.
fn range_items(rule: Rule) -> List<Text> {
  match rule.most {
    none => ["{rule.least} or more"]
    some(most) if most == rule.least => ["{most}"]
    some(most) if most == rule.least + 1 => ["{rule.least}", "{most}"]
    some(most) => ["{rule.least} to {most}"]
  }
}
