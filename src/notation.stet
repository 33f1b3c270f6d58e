// Reads a game from the words of a command line. README.md describes the notation.
import ./game { HeapSize, Matches, Outcome, Rule, offers }

pub table Problem | message: Str {
  bad_count       | "expected counts such as 2, 1-3, 1,3,4 or 2+, and none above 100000"
  leading_zero    | "a count can't start with 0: write 1000 with no comma, and a code as 0.77"
  backwards       | "a range has to start with its smaller count"
  bad_outcome     | "after the colon, list clear, shrink, split or uneven, or write just any"
  passes          | "a move that takes no matches has to split the heap, as in 0:split"
  bad_octal       | "expected an octal code that starts with 0. or 4., such as 0.77"
  bad_heaps       | "expected sizes such as 3,5,7, each from 1 to 1000000000"
  no_moves        | "this code allows no moves"
}

pub data BadWord { word: Text, problem: Problem }

// Returns the rules by outcome and then by count, with ranges that touch joined into one.
pub fn parse(words: [Text]) -> List<Rule> {
  // One bad word refuses the game, and nothing else does.
  claim succeeds == every word in words { parse_word(word) succeeds }

  // The game has each word's moves, and no others.
  claim if succeeds {
    every outcome: Outcome {
      every taken: Int {
        offers(result, outcome, taken)
          == any word in words { offers(parse_word(word), outcome, taken) }
      }
    }
  }

  var rules = List<Rule>()
  for word in words {
    rules.append(parse_word(word) catch problem { fail BadWord { word, problem } })
  }

  joined(rules)
}

// Reads a position, such as 3,5,7.
pub fn parse_heaps(word: Str) -> List<HeapSize> {
  var heaps = List<HeapSize>()
  for digits in word.split(',') {
    number = parse_number(digits) catch _ { fail BadWord { word, problem: :bad_heaps } }
    heap = HeapSize.of(number) else fail BadWord { word, problem: :bad_heaps }
    if heap == 0 { fail BadWord { word, problem: :bad_heaps } }
    heaps.push(heap)
  }

  heaps
}

fn parse_word(word: Str) -> List<Rule> {
  if word.cut('.') is (before, some(digits)) { return parse_octal(before, digits) }

  (counts, names) = word.cut(':')
  outcomes = parse_outcomes(names else "clear,shrink")
  var rules = List<Rule>()
  for range in counts.split(',') {
    (least, most) = parse_range(range)
    for outcome in outcomes { rules.push(checked_rule(least, most, outcome)) }
  }

  rules
}

fn parse_outcomes(names: Str) -> List<Outcome> {
  if names == "any" { return [:clear, :shrink, :split] }
  var outcomes = List<Outcome>()
  for name in names.split(',') {
    outcomes.push(Outcome.from_name(name) else fail Problem.bad_outcome)
  }

  outcomes
}

fn parse_range(range: Str) -> (Matches, Matches?) {
  if range.strip_suffix("+") is some(least) { return (parse_count(least), none) }
  (first, last) = range.cut('-')
  (parse_count(first), parse_count(last else first))
}

fn parse_count(digits: Str) -> Matches {
  Matches.of(parse_number(digits)) else fail Problem.bad_count
}

fn parse_number(digits: Str) -> Int {
  number = digits.parse_digits(10) else fail Problem.bad_count

  // It's the end of a number such as 1,000, or an octal code that has lost its point.
  if digits.size > 1 and digits.starts_with("0") { fail Problem.leading_zero }
  number
}

// Digit k after the point is for taking k matches, and the one before it is for taking none.
fn parse_octal(before: Str, digits: Str) -> List<Rule> {
  var rules = List<Rule>()
  match before {
    "" | "0" => {}
    "4" => rules.push(Rule { least: 0, most: 0, outcome: :split })
    else => fail Problem.bad_octal
  }

  for at, character in digits.bytes {
    digit = character.to_digit(8) else fail Problem.bad_octal
    count = Matches.of(at + 1) else fail Problem.bad_count
    for bit, outcome in [Outcome.clear, Outcome.shrink, Outcome.split] {
      if ((digit >> bit) & 1) == 1 { rules.push(Rule { least: count, most: count, outcome }) }
    }
  }

  if rules.is_empty() { fail Problem.no_moves }
  rules
}

fn checked_rule(least: Matches, most: Matches?, outcome: Outcome) -> Rule {
  if least > (most else least) { fail Problem.backwards }
  if least == 0 and not outcome.is_split { fail Problem.passes }
  Rule { least, most, outcome }
}

fn joined(rules: [Rule]) -> List<Rule> {
  // Joining neither adds a move nor loses one.
  claim every outcome: Outcome {
    every taken: Int {
      offers(result, outcome, taken) == offers(rules, outcome, taken)
    }
  }

  sorted = rules.sorted_by(rule => (Int(rule.outcome), rule.least))
  var kept = List<Rule>()
  for at, rule in sorted {
    invariant if kept.last() is some(last) {
      at > 0 and last.outcome == sorted[at - 1].outcome and last.least <= sorted[at - 1].least
    }

    invariant every outcome: Outcome {
      every taken: Int {
        offers(kept, outcome, taken) == offers(sorted[..at], outcome, taken)
      }
    }

    if kept.last() is some(last) and union(last, rule) is some(both) {
      kept[kept.size - 1] = both
    } else {
      kept.push(rule)
    }
  }

  kept
}

// Returns one rule that does the work of both, if `next` starts inside `first` or just after it.
fn union(first: Rule, next: Rule) -> Rule? {
  proved require first.outcome != next.outcome or first.least <= next.least
  claim if result is some(both) {
    every outcome: Outcome {
      every taken: Int {
        both.offers(outcome, taken) == (first.offers(outcome, taken) or next.offers(outcome, taken))
      }
    }
  }

  if first.outcome != next.outcome { return none }
  first_most = first.most else return first
  if next.least > first_most + 1 { return none }
  Rule { ..first, most: next.most.map(most => max(most, first_most)) }
}
