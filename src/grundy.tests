import ./game { are_values }
import ./plain { SmallGame, rules_of }

fn expect_plain(rules: [Rule], last: Matches) {
  expect values(rules, last).map(value => Int(value)) == plain.values(rules, last)
}

test "published values" {
  expect values(rules_of("0.77"), 12) == [0, 1, 2, 3, 1, 4, 3, 2, 1, 4, 2, 6, 4]  // Kayles
  expect values(rules_of("0.137"), 10) == [0, 1, 1, 2, 0, 3, 1, 1, 0, 3, 3]  // Dawson's chess
  expect values(rules_of("0:uneven"), 13) == [0, 0, 0, 1, 0, 2, 1, 0, 2, 1, 0, 2, 1, 3]  // Grundy's
  expect values(rules_of("1+ 0:split"), 8) == [0, 1, 2, 4, 3, 5, 6, 8, 7]  // Lasker's Nim
}

type Last = Int where 0 <= it <= 50

test "generated games match the plain version" (game: SmallGame, last: Last) {
  expect_plain(plain.expanded(game), last)
}

test "every octal game of two digits matches the plain version" {
  before = each("0", "4")
  for code in 1..64 { expect_plain(rules_of("{before}.{code.to_radix(8, 2)}"), 40) }
}

test "values that outgrow one word match the plain version" {
  rules = rules_of(each("1+ 0:split", "1-40 3,9,70:uneven", "1-33 0,2:split"))
  expect (values(rules, 300).max() else 0) >= 32
  expect_plain(rules, 300)
}

test "ranges on each side of wide, and of a stretch" {
  most = each(33, 34, 257, 258)
  expect_plain(rules_of("1 2-{most}:{each("split", "uneven")}"), most + 60)
}

test "counts that are larger than every heap" {
  expect_plain(rules_of("100000:any 2-100000:any"), each(0, 1, 2, 30))
}

test "a certain pattern is carried on to the last heap" {
  expect_plain(
    rules_of(each("0.77", "0.137", "1-3", "1,100", "2:clear")),
    each(256, 257, 512, 513, 700, 1100),
  )
}

test "games that are long enough to sift" {
  rules = rules_of(each("0.6", "0.007", "0:uneven", "1,3,4 2:split", "0.56", "0.127", "1+ 0:split"))
  expect values(rules, 1800) == plain.many_values(rules, 1800)
}

test "values that leap past the guess at how large they'll be" {
  rules = rules_of(each("1-2:any 900+", "3,31:any 700-760", "1-3:uneven 1 800-1000", "40:any 900+"))
  expect values(rules, 1300) == plain.many_values(rules, 1300)
}

test "ranges of counts, whose rests lean on their neighbors" {
  rules = rules_of(each("0.76", "1-3:any", "1-10:any", "1 2-4:uneven 9-13:split"))
  expect values(rules, 1100) == plain.many_values(rules, 1100)
}

test "more than a whole group of rests is searched again after a guess was too low" {
  rules = rules_of("2:any 1-297 1902+:shrink 26:uneven")
  expect values(rules, 2500) == plain.many_values(rules, 2500)
}

test "games that leave whole pages of values behind" {
  rules = rules_of(each("1+ 0:split", "1+ 0,40:uneven"))
  expect values(rules, 2600) == plain.many_values(rules, 2600)
}

test "splitting doesn't change Nim if it always takes a match" {
  expect values(rules_of("1+:any"), 9000) == List.filled_by(9001, heap => u16(heap))
}

test "the solver stops at the first value that's too large, and not before" {
  (line, heap) = each(("1+", 65_536), ("1-65536", 65_536), ("1+:shrink", 65_537))
  expect values(rules_of(line), heap - 1).last() == 65_535
  expect values(rules_of(line), heap) fails Overflow { heap: stopped } and stopped == heap
}

test "values that turn back at the largest that fits" {
  expect values(rules_of("1-65535"), 66_000) == List.filled_by(66_001, heap => u16(heap % 65_536))
}

test "generated games of several blocks" (extra: u8) {
  set_time_limit(120s)
  last = 1100 + Int(extra)
  line = plain.any_game(last)
  trace(line)
  expect values(rules_of(line), last) == plain.many_values(rules_of(line), last)
}

type ShortLast = Int where 0 <= it <= 14

// This runs `are_values`, on which all the proofs rest, against values that other tests confirm.
fn solved(game: SmallGame, last: ShortLast) -> List<u16> {
  tested claim if succeeds { are_values(plain.expanded(game), result) }

  values(plain.expanded(game), last)
}

test "the values meet the definition that the proofs use" (game: SmallGame) {
  expect solved(game, 14).size == 15
}
