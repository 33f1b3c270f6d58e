import ./plain { rules_of }

test "counts with no outcome take from a heap, or take all of it" {
  expect rules_of("1-3")
    == [Rule { least: 1, most: 3, outcome: :clear }, Rule { least: 1, most: 3, outcome: :shrink }]
}

test "lists, open ranges and outcomes" {
  expect rules_of("0:uneven 7+,2:split") == [
    Rule { least: 2, most: 2, outcome: :split },
    Rule { least: 7, most: none, outcome: :split },
    Rule { least: 0, most: 0, outcome: :uneven },
  ]
}

test "octal codes" {
  expect rules_of("0.77") == rules_of("1-2:any")
  expect rules_of(".137") == rules_of("1:clear 2 3:any")
  expect rules_of("4.06") == rules_of("0:split 2:shrink,split")
}

test "ranges that touch or overlap are joined" {
  expect rules_of("3,1,2") == rules_of("1-3")
  expect rules_of("1-9 2-3") == rules_of("1-9")
  expect rules_of("5 2+ 1") == rules_of("1+")
}

test "rules that make no sense are refused" {
  expect parse([
    each("", "x", "1,", "-1", "1-", "1-2-3", "1-2+", "100001", "99999999999999999999"),
  ]) fails BadWord { problem: :bad_count, .. }
  expect rules_of("1 3-2") fails BadWord { word: "3-2", problem: :backwards }
  expect rules_of(each("1:", "1:halve", "1:split,")) fails BadWord { problem: :bad_outcome, .. }
  expect rules_of(each("0", "0-2:any", "0+:shrink")) fails BadWord { problem: :passes, .. }
  expect rules_of(each("0.8", "1.7", "0.7.7", "0.7:split")) fails BadWord {
    problem: :bad_octal,
    ..,
  }

  expect rules_of(each(".", "0.00")) fails BadWord { problem: :no_moves, .. }
}

test "a thousands comma, or a code without its point, isn't read as other numbers" {
  expect rules_of(each("1,000:split", "1-2,048", "077")) fails BadWord {
    problem: :leading_zero,
    ..,
  }

  expect parse_heaps("10,050") fails BadWord { problem: :bad_heaps, .. }
}

test "a position is heaps from 1 to a billion, with commas between them" {
  expect parse_heaps("3,100000,3") == [3, 100_000, 3]
  expect parse_heaps("100001,1000000000") == [100_001, 1_000_000_000]
  expect parse_heaps(
    each("", "0", "3,", "1-3", "1000000001", "99999999999999999999")
  ) fails BadWord { problem: :bad_heaps, .. }
}

test "any word is read or refused without a panic" (word: Text) {
  rules = parse([word]) catch _ { return }
  expect not rules.is_empty()
}

type Digit = Int where 0 <= it <= 9
type Digits = List<Digit> where 1 <= it.size <= 11

test "a number is read only if it's spelled as the sheet would spell it" (digits: Digits) {
  word = digits.map(digit => "{digit}").join("")
  var number = 0
  for digit in digits { number = 10 * number + digit }
  meant = if word == "{number}" { Matches.of(number) } else { none }

  for counts in ["{word}", "5,{word}", "{word}+", "{word}-100000"] {
    expect (parse_word("{counts}:split").last()?.least catch _ { none }) == meant
  }

  expect (parse_word("0-{word}:split")[0].most catch _ { none }) == meant

  heap = if word == "{number}" and 1 <= number <= 1_000_000_000 { some(number) } else { none }
  expect (parse_heaps("5,{word}").last() catch _ { none }) == heap
}

type Small = Int where 1 <= it <= 9

fn has_count(rules: [Rule], outcome: Outcome, count: Int) -> Bool {
  rules.any(rule => rule.outcome == outcome and rule.least <= count <= (rule.most else count))
}

test "joining neither adds a move nor loses one" (ranges: List<(Small, Small?, Outcome)>) {
  rules = ranges.map(((least, span, outcome)) => {
    Rule { least, most: span.map(size => least + size - 1), outcome }
  })

  kept = joined(rules)
  for outcome in Outcome.all {
    for count in 0..20 {
      expect has_count(kept, outcome, count) == has_count(rules, outcome, count)
    }
  }
}

type Range = one(Small) | between(Small, Small) | from(Small)
type Ranges = List<Range> where 1 <= it.size <= 4
type Outcomes = List<Outcome> where 1 <= it.size <= 4

fn Range.word(self) -> Text {
  match self {
    :one(count) => "{count}"
    :between(a, b) => "{min(a, b)}-{max(a, b)}"
    :from(least) => "{least}+"
  }
}

fn Range.has(self, count: Int) -> Bool {
  match self {
    :one(only) => count == only
    :between(a, b) => min(a, b) <= count <= max(a, b)
    :from(least) => count >= least
  }
}

test "a word means each of its counts with each of its outcomes" (ranges: Ranges, ends: Outcomes) {
  counts = ranges.map(range => range.word()).join(",")
  rules = rules_of("{counts}:{ends.map(outcome => outcome.name).join(",")}")
  for outcome in Outcome.all {
    for count in 0..12 {
      expect has_count(rules, outcome, count)
        == (ends.has(outcome) and ranges.any(range => range.has(count)))
    }
  }
}

test "each octal digit means the usual outcomes, wherever it stands" {
  (digit, names) = each(
    (1, "clear"),
    (2, "shrink"),
    (3, "clear,shrink"),
    (4, "split"),
    (5, "clear,split"),
    (6, "shrink,split"),
    (7, "clear,shrink,split"),
  )
  for count in [1, 2, 9, game.max_matches] {
    expect rules_of("0.{"0".repeat(count - 1)}{digit}") == rules_of("{count}:{names}")
  }
}
