import sim
import ./plain { rules_of }
import ./missing

test "helpers and their leader agree with one core, however they take turns" {
  rules = rules_of(each("0.007", "1-2:any 600+"))
  expected = grundy.values(rules, 1100)
  simulate(() => {
    expect values_with(rules, 1100, helpers: 3, from_heap: 1) == expected
  })
}

test "helpers that join a generated game at any block give the plain values" (extra: u8) {
  set_time_limit(120s)
  last = 1100 + Int(extra)
  line = "{plain.any_game(last)} {Sim.below(4)}:uneven"
  trace(line)
  solved = values_with(rules_of(line), last, helpers: 1 + Sim.below(3), from_heap: Sim.below(1024))
  expect solved == plain.many_values(rules_of(line), last)
}

test "helpers stop, even if the leader finishes almost at once" {
  rules = rules_of("0.6")
  expected = grundy.values(rules, 70)
  simulate(() => {
    expect values_with(rules, 70, helpers: 2, from_heap: 0) == expected
  })
}

fn small_block(known: Matches, line: Str = "0.77") -> Frozen<Block> {
  open = missing.Missing {}
  Frozen.of(Block.new(rules_of(line), 2, 18, known, open, xors.Sieve.new(open, 16)))
}

fn searched(block: Frozen<Block>, group: Size) -> Found {
  var searcher = Searcher.new(), found = Found()
  searcher.search(block, group, Parts.new([0, 1, 2], 18), edit found)
  found
}

test "each group is handed out once, and work for an abandoned block is ignored" {
  var board = Board.new(), found = Found()
  board.open(News { block: small_block(2), values: [0, 1] })
  expect board.next_job(1, 2) is :search(Ticket { round: 1, group: 0 })

  board.open(News { block: small_block(3), values: [2] })
  expect board.next_job(1, 2) is :catch_up(2, news) and news.values == [2]
  expect board.next_job(2, 3) is :search(Ticket { round: 2, group: 0 })
  board.hand_in(Ticket { round: 1, group: 0 }, searched(small_block(2), 0))
  expect board.collect(0, edit found) == :meanwhile(Ticket { round: 2, group: 1 })
  expect board.collect(0, edit found) == :pending and board.next_job(2, 3) is :wait

  board.hand_in(Ticket { round: 2, group: 0 }, searched(small_block(3), 0))
  expect board.collect(0, edit found) == :ready and found.is_for(small_block(3), 0)
  expect not found.is_for(small_block(2), 0) and not found.is_for(small_block(3), 1)
  board.close()
  expect board.next_job(2, 3) is :stop
}

test "news has to carry on from the last block, in the same game" {
  news = News { block: small_block(3), values: [2] }
  expect news.follows(small_block(2))
  expect not news.follows(none) and not news.follows(small_block(3))
  expect not news.follows(small_block(2, "0.6"))
}
