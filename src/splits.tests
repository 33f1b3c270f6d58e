test "a set of every value can be reused for a block whose values start higher" {
  open = Missing { start: missing.page_size }
  sieve = Sieve.new(open, 16)
  block = Block.new([], 0, 0, 0, open, sieve)
  var set = Missing {}, hits: Hits = [0; most_sieved_runs]
  set.grow_to(1 << 16)
  block.finish(Parts.new([], 1), 0, Found(), edit hits, edit set)
  expect set == open
}
