import ./plain { SmallGame, rules_of }

expect moves(rules_of("1,2,5-9,20+")) == ["Take 1, 2, 5 to 9 or 20 or more matches."]
expect moves(rules_of("0:uneven")) == ["Take no matches and split the rest into two unequal heaps."]

expect moves(rules_of("0.6")) == [
  "Take 1 match, if that leaves at least one.",
  "Take 1 match and split the rest into two heaps.",
]

expect moves(rules_of("0.137")) == [
  "Take 1 to 3 matches, if that is the whole heap.",
  "Take 2 or 3 matches, if that leaves at least one.",
  "Take 3 matches and split the rest into two heaps.",
]

// Turns a sentence back into a word of the command line.
fn read_back(sentence: Str) -> Text {
  (start, some(ending)) = sentence.cut_text(" match") else panic("no count in {sentence}")
  outcomes = match ending.trim_prefix("es") {
    "." => "clear,shrink"
    ", if that is the whole heap." => "clear"
    ", if that leaves at least one." => "shrink"
    " and split the rest into two heaps." => "split"
    " and split the rest into two unequal heaps." => "uneven"
    else => panic("no outcome in {sentence}")
  }

  ranges = start.trim_prefix("Take ").replace(" or more", "+").replace(" to ", "-")
  "{ranges.replace("no", "0").replace(" or ", ",").replace(" ", "")}:{outcomes}"
}

fn as_word(rule: Rule) -> Text {
  "{rule.least}{rule.most.map(most => "-{most}") else "+"}:{rule.outcome.name}"
}

fn expect_same_game(line: Str) {
  rules = rules_of(line)
  expect rules_of(moves(rules).map(sentence => read_back(sentence)).join(" ")) == rules
}

test "the sentences read back as the same game" (game: SmallGame) {
  expect_same_game(plain.expanded(game).map(as_word).join(" "))
}

test "large counts, and counts that nearly agree, read back too" {
  expect_same_game(each("1000,2000-2001,99998+", "1-3 5:clear", "1-2 4+:shrink", "0-1:split 1"))
}
