// Finds the entries for a row in the list of moves.
import ./game { Matches, Move, Outcome, Rule }

// A move, put so that it can be tried on a heap of any size.
pub type Entry =
  | all                                   // Take the whole heap.
  | count(taken: Matches, part: Matches)  // Take this many, and split any part off the rest.

// The two parts that the entry leaves of a heap that's large enough for it.
pub fn Entry.on(self, heap: Matches) -> Move {
  match self {
    :all => Move { small: 0, large: 0 }
    :count(taken, part) => Move { small: part, large: heap - taken - part }
  }
}

pub fn Entry.text(self) -> Text {
  match self {
    :all => "all"
    :count(taken, 0) => "{taken}"
    :count(taken, part) => "{taken}/{part}"
  }
}

// A game may have thousands of rules, or only huge counts, so this indexes its rules by count.
pub type Finder {
  values: [u16],
  offered: List<[Bool; 4]>,  // Whether some rule allows each count, with each outcome.
  counts: List<Matches>,     // The counts that have an outcome, from the fewest up.
  splits: SplitWorths,
}

pub fn Finder.new(rules: [Rule], values: [u16]) -> Finder {
  var offered = List.filled(values.size, [false; 4])
  for rule in rules {
    for taken in rule.least..min(rule.largest() + 1, values.size) {
      offered[taken][Int(rule.outcome)] = true
    }
  }

  var counts = List<Matches>()
  for taken, outcomes in offered {
    if outcomes.has(true) { counts.push(taken) }
  }

  Finder { values, offered, counts, splits: SplitWorths { values } }
}

// Returns the first entry that works for each target below the heap's value. With a period, each
// also has to work on the heaps that come down to this one, so there may be no such row.
pub fn Finder.row(edit self, heap: Matches, period: Matches?) -> List<Entry>? {
  var row = List<Entry>()
  for target in 0..Int(@values[heap]) { row.push(try @first_entry(heap, target, period)) }
  row
}

fn Finder.first_entry(edit self, heap: Matches, target: Int, period: Matches?) -> Entry? {
  if @lasts(:all, heap, target, period) { return :all }

  for taken in @counts {
    if taken > heap { break }
    if @lasts(:count(taken, 0), heap, target, period) { return :count(taken, 0) }
  }

  for taken in @counts {
    if taken > heap { break }
    if not (@offers(:split, taken) or @offers(:uneven, taken)) { continue }
    if not @splits.has(heap - taken, target) { continue }
    for part in 1..(heap - taken) / 2 + 1 {
      if @lasts(:count(taken, part), heap, target, period) { return :count(taken, part) }
    }
  }

  none
}

// Whether the entry works on this heap, and a period apart from there to the last one with a value.
// A pattern is only proved once its values go so far that such an entry works forever.
fn Finder.lasts(self, entry: Entry, heap: Matches, target: Int, period: Matches?) -> Bool {
  var size: Int = heap
  while size < @values.size {
    if not @works(entry, size, target) { return false }
    size += period else return true
  }

  true
}

fn Finder.works(self, entry: Entry, heap: Matches, target: Int) -> Bool {
  Move { small, large } = entry.on(heap)
  if (@values[small] ^ @values[large]) != target { return false }

  taken = heap - small - large
  if small == 0 {
    return @offers(if large == 0 { :clear } else { :shrink }, taken)
  }

  @offers(:split, taken) or (small < large and @offers(:uneven, taken))
}

fn Finder.offers(self, outcome: Outcome, taken: Matches) -> Bool { @offered[taken][Int(outcome)] }

// What the splits of each rest are worth. Under a wide rule, thousands of heaps can leave the same
// rest, and would each search it in vain.
type SplitWorths { values: [u16], by_rest: List<List<Bool>> = [] }

fn SplitWorths.has(edit self, rest: Matches, target: Int) -> Bool {
  while @by_rest.size <= rest { @by_rest.push(split_worths(@values, @by_rest.size)) }
  @by_rest[rest].get(target) == true
}

// Whether some split of the rest has each value, up to the largest that one does.
fn split_worths(values: [u16], rest: Matches) -> List<Bool> {
  var found = List<Bool>()
  for part in 1..rest / 2 + 1 {
    value = Int(values[part] ^ values[rest - part])
    if value >= found.size { found.grow_to(value + 1, false) }
    found[value] = true
  }

  found
}
