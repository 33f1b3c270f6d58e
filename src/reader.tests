import ./grundy
import ./plain
import ./printed { Reader }

const longest_heap = 120

// Checks every value that the reader can look up, and every choice that step 4 leaves open.
fn expect_good_advice(sheet: Sheet, position: [u8]) {
  rules = sheet.solved.rules
  truth = grundy.values(rules, longest_heap)
  reader = Reader.new(sheet.text("game"))
  largest = reader.largest_heap else longest_heap
  true_values = truth.map(value => Int(value))
  for heap in 0..=largest { expect reader.value(heap) == true_values[heap] }

  heaps = position.map(size => largest - Int(size) % largest)
  sum = reader.total(heaps)
  if sum == 0 { return }

  largest_piece = 1 << (sum.bit_width() - 1)
  expect heaps.any(heap => (reader.value(heap) & largest_piece) != 0)
  for at, heap in heaps {
    if (reader.value(heap) & largest_piece) == 0 { continue }
    target = reader.value(heap) ^ sum
    parts = plain.moves(rules, heap)
        .first_where(left => reader.would_try(left) and reader.total(left) == target)
      else panic("no move from heap {heap} is worth {target}")
    expect plain.total(true_values, plain.after(heaps, at, parts)) == 0
  }
}

type Position = List<u8> where it.size <= 3

test "a reader who follows the printed sheet wins" (small: SmallSheet, position: Position) {
  expect_good_advice(small.sheet(), position)
}

test "a reader wins with splits of heaps that are past the table" {
  sheet = sheet_of(each("0.75", "0.26", "1 1:uneven", "4.3"), 80)
  for size in 0..8 { expect_good_advice(sheet, [u8(size), 117]) }
}
