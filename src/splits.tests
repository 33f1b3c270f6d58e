test "a set of every value can be reused for a block whose values start higher" {
  open = Missing { start: missing.page_size }
  sieve = Sieve.new(open, 16)
  block = Block { first_rest: 0, size: 1, known: 0, open, sieve, spacing: 1, shared_runs: [] }
  var set = Missing {}, hits: Hits = [0; most_sieved_runs]
  set.grow_to(1 << 16)
  block.finish(Parts.new([], 1), 0, [], edit hits, edit set)
  expect set == open
}
