// Says what a game's moves are, in English.
import ./game { Matches, Outcome, Rule, offers }
import ./page { series }

// Returns a sentence for each kind of move.
pub fn moves(rules: [Rule]) -> List<Text> { sentences(rules).map(sentence => sentence.text()) }

// One item in a list of counts.
type Count = exactly(Matches) | between(Matches, Matches) | at_least(Matches)

// A sentence with no outcome is about both clearing a heap and shrinking it.
data Sentence { counts: List<Count>, outcome: Outcome? }

spec fn Count.has(self, taken: Int) -> Bool {
  match self {
    :exactly(count) => taken == count
    :between(least, most) => least <= taken <= most
    :at_least(least) => taken >= least
  }
}

spec fn lists(items: [Count], taken: Int) -> Bool {
  any item in items { item.has(taken) }
}

spec fn Sentence.offers(self, outcome: Outcome, taken: Int) -> Bool {
  lists(@counts, taken)
    and if @outcome is some(only) { outcome == only } else { outcome is :clear | :shrink }
}

fn sentences(rules: [Rule]) -> List<Sentence> {
  // The sentences offer the game's moves, and no others.
  claim every outcome: Outcome {
    every taken: Int {
      offers(rules, outcome, taken) == any sentence in result { sentence.offers(outcome, taken) }
    }
  }

  // Most games don't care whether a move empties the heap, and then one sentence says both.
  is_simple = counts(rules, :clear) == counts(rules, :shrink)
  var kept = List<Sentence>()
  for outcome in Outcome.all {
    items = counts(rules, outcome)
    if items.is_empty() { continue }
    match outcome {
      :clear if is_simple => {}
      :shrink if is_simple => kept.push(Sentence { counts: items, outcome: none })
      else => kept.push(Sentence { counts: items, outcome })
    }
  }

  kept
}

fn counts(rules: [Rule], outcome: Outcome) -> List<Count> {
  claim every taken: Int { lists(result, taken) == offers(rules, outcome, taken) }

  rules.filter(rule => rule.outcome == outcome).flat_map(range_items)
}

fn range_items(rule: Rule) -> List<Count> {
  claim every taken: Int { lists(result, taken) == rule.offers(rule.outcome, taken) }

  match rule.most {
    none => [:at_least(rule.least)]
    some(most) if most == rule.least => [:exactly(most)]
    some(most) if most == rule.least + 1 => [:exactly(rule.least), :exactly(most)]
    some(most) => [:between(rule.least, most)]
  }
}

fn Sentence.text(self) -> Text {
  count = match @counts {
    [:exactly(0)] => "no matches"
    [:exactly(1)] => "1 match"
    else => "{series(@counts.map(item => item.text()), "or")} matches"
  }

  outcome = @outcome else return "Take {count}."
  match outcome {
    :clear => "Take {count}, if that is the whole heap."
    :shrink => "Take {count}, if that leaves at least one."
    :split => "Take {count} and split the rest into two heaps."
    :uneven => "Take {count} and split the rest into two unequal heaps."
  }
}

// These have no commas in their numbers, since commas separate them.
fn Count.text(self) -> Text {
  match self {
    :exactly(count) => "{count}"
    :between(least, most) => "{least} to {most}"
    :at_least(least) => "{least} or more"
  }
}
