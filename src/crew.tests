import ./plain { rules_of }
import ./missing

test "helpers and their leader agree with one core, however they take turns" {
  rules = rules_of(each("0.007", "1-2:any 600+"))
  expected = grundy.values(rules, 1100)
  simulate(() => {
    expect values_with(rules, 1100, helpers: 3, from_heap: 1) == expected
  })
}

test "helpers stop, even if the leader finishes almost at once" {
  rules = rules_of("0.6")
  expected = grundy.values(rules, 70)
  simulate(() => {
    expect values_with(rules, 70, helpers: 2, from_heap: 0) == expected
  })
}

fn small_block() -> Block {
  open = missing.Missing {}
  sieve = xors.Sieve.new(open, 16)
  Block { first_rest: 2, size: 17, known: 2, open, sieve, spacing: 1, shared_runs: [] }
}

test "each group is handed out once, and work for an abandoned block is ignored" {
  var board = Board.new(), found = [u8(0)]
  board.open(small_block(), [0, 1])
  expect board.next_job(1, 2) is :search(Ticket { round: 1, group: 0 })

  board.open(small_block(), [2])
  expect board.next_job(1, 2) is :catch_up(news) and news.round == 2 and news.values == [2]
  expect board.next_job(2, 3) is :search(Ticket { round: 2, group: 0 })
  board.hand_in(Ticket { round: 1, group: 0 }, [1])
  expect board.collect(0, edit found) == :meanwhile(Ticket { round: 2, group: 1 })
  expect board.collect(0, edit found) == :pending and board.next_job(2, 3) is :wait

  board.hand_in(Ticket { round: 2, group: 0 }, [2])
  expect board.collect(0, edit found) == :ready and found == [2]
  board.close()
  expect board.next_job(2, 3) is :stop
}
