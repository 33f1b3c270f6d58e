// The slow and obvious version, which tries every move, and games to try it on.
import sim
import ./game { Outcome, Rule }
import ./notation

pub fn rules_of(line: Str) -> List<Rule> { notation.parse(line.words().map(word => "{word}")) }

// Returns the heaps that each move leaves.
pub fn moves(rules: [Rule], heap: Int) -> List<List<Int>> {
  var found = List<List<Int>>()
  for rule in rules {
    for taken in rule.least..=min(rule.most else heap, heap) {
      rest = heap - taken
      match rule.outcome {
        :clear => if rest == 0 { found.push([]) }
        :shrink => if rest > 0 { found.push([rest]) }
        :split | :uneven => for part in 1..=rest / 2 {
          if rule.outcome is :split or part != rest - part { found.push([part, rest - part]) }
        }
      }
    }
  }

  found
}

pub fn total(values: [Int], heaps: [Int]) -> Int {
  var sum = 0
  for heap in heaps { sum ^= values[heap] }
  sum
}

pub fn values(rules: [Rule], last: Int) -> List<Int> {
  var known = List<Int>()
  for heap in 0..=last {
    reached = Set.of(moves(rules, heap).map(parts => total(known, parts)))
    var value = 0
    while reached.has(value) { value += 1 }
    known.push(value)
  }

  known
}

// The same without a list for each move, which is quick enough for a few thousand heaps.
pub fn many_values(rules: [Rule], last: Int) -> List<u16> {
  var known = List<u16>(), reached_from = List.filled(1 << 16, -1)
  for heap in 0..=last {
    for rule in rules {
      for taken in rule.least..=min(rule.most else heap, heap) {
        rest = heap - taken
        match rule.outcome {
          :clear => if rest == 0 { reached_from[0] = heap }
          :shrink => if rest > 0 { reached_from[known[rest]] = heap }
          :split | :uneven => for part in 1..=(rest - Int(rule.outcome is :uneven)) / 2 {
            reached_from[known[part] ^ known[rest - part]] = heap
          }
        }
      }
    }

    known.push(u16(reached_from.find_where(from => from != heap) else panic("too large")))
  }

  known
}

type Count = Int where 0 <= it <= 7

// A rule for tests to generate. Its counts are small, so that rules overlap and patterns show
// early.
pub data SmallRule { least: Count, extra: Count?, outcome: Outcome }
  where least > 0 or outcome.is_split

pub type SmallGame = List<SmallRule> where 1 <= it.size <= 5

pub fn expanded(game: SmallGame) -> List<Rule> {
  game.map(rule => Rule {
    least: rule.least,
    most: rule.extra.map(extra => rule.least + extra),
    outcome: rule.outcome,
  })
}

// A game whose counts may be as large as `last`.
pub fn any_game(last: Int) -> Text {
  List.filled_by(1 + Sim.below(4), _ => any_rule(last)).join(" ")
}

fn any_rule(last: Int) -> Text {
  least = Sim.below(sim.one_of([4, 4, 36, last]))
  if least > 0 and Sim.below(2) == 0 {
    return sim.one_of(["{least}", "{least}+", "{least}-{least + Sim.below(last)}", "{least}:clear"])
  }

  "{least}-{least + sim.one_of([0, 0, 0, 1, 2, 5, 33])}:{sim.one_of(["split", "uneven"])}"
}

// Plays the whole game out, without any values, and says whether the player to move can win.
pub fn can_win(rules: [Rule], heaps: [Int], edit known: Map<List<Int>, Bool>) -> Bool {
  position = heaps.sorted()
  if known.get(position) is some(answer) { return answer }

  for at, heap in position {
    for parts in moves(rules, heap) {
      if not can_win(rules, after(position, at, parts), edit known) {
        known[position] = true
        return true
      }
    }
  }

  known[position] = false
  false
}

pub fn after(heaps: [Int], at: Size, parts: [Int]) -> List<Int> {
  var left = copy heaps
  _ = left.remove(at)
  left.extend(parts)
  left
}

// An entry in the list of moves. It takes the whole heap if `taken` is none.
pub data Entry { taken: Int?, part: Int? = none }

pub fn Entry.text(self) -> Text {
  taken = @taken else return "all"
  if @part is some(part) { "{taken}/{part}" } else { "{taken}" }
}

// The heaps that it leaves.
pub fn Entry.parts(self, heap: Int) -> List<Int> {
  rest = heap - (@taken else heap)
  if @part is some(part) { [part, rest - part] } else if rest == 0 { [] } else { [rest] }
}

pub fn Entry.works(self, rules: [Rule], values: [Int], heap: Int, target: Int) -> Bool {
  parts = @parts(heap)
  taken = @taken else heap
  parts.all(part => part > 0) and total(values, parts) == target and rules.any(rule => {
    rule.least <= taken <= (rule.most else taken) and match rule.outcome {
      :clear => parts.size == 0
      :shrink => parts.size == 1
      :split => parts.size == 2
      :uneven => parts is [a, b] and a != b
    }
  })
}

// For each target, the first entry that works on all these heaps. The row's own heap comes first.
pub fn row(rules: [Rule], values: [Int], heaps: [Int]) -> List<Text>? {
  own = heaps[0]
  var entries: List<Entry> = [Entry { taken: none }]
  for taken in 1..=own { entries.push(Entry { taken }) }
  for taken in 0..=own {
    for part in 1..=(own - taken) / 2 { entries.push(Entry { taken, part }) }
  }

  var found = List<Text>()
  for target in 0..values[own] {
    first =
      entries.first_where(entry => heaps.all(heap => entry.works(rules, values, heap, target)))
    found.push((try first).text())
  }

  found
}

// This heap, and those up to `last` that come down to it by subtracting the period.
pub fn stood_for(heap: Int, period: Int, last: Int) -> List<Int> {
  List.filled_by((last - heap) / period + 1, times => heap + times * period)
}

// The list of moves, with a row for each heap up to its end. `values` has every heap that's
// covered.
pub fn list(rules: [Rule], values: [Int], table_end: Int, period: Int?) -> List<List<Text>> {
  var end = table_end
  while period is some(step) and last_rows(rules, values, end, step) is none { end += 1 }

  var rows = List<List<Text>>()
  for heap in 0..=end - (period else 0) {
    rows.push(row(rules, values, [heap]) else panic("heap {heap} lacks a move"))
  }

  rows + (last_rows(rules, values, end, period else 0) else panic("the list ended too soon"))
}

fn last_rows(rules: [Rule], values: [Int], end: Int, period: Int) -> List<List<Text>>? {
  var rows = List<List<Text>>()
  for heap in end - period + 1..=end {
    rows.push(try row(rules, values, stood_for(heap, period, values.size - 1)))
  }

  rows
}
