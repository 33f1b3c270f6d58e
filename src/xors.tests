import random

fn everything(start: Size, end: Size) -> Missing {
  var set = Missing { start }
  set.grow_to(max(end, missing.page_size))
  set
}

fn plain_removal(values: [u16], runs: [u16], take set: Missing) -> Missing {
  for run in runs {
    for small in run + 1..=run + 64 { set.remove(values[small] ^ values[values.size - small]) }
  }

  set
}

test "marking, at every width and with counts around the end of the buffer" {
  (start, width) = each((0, 32), (0, 64), (0, 512), (1024, 4096), (0, 65_536))
  var marks = Marks.new(), rng = random.new(1)  // It's reused, since old marks mustn't matter.
  values = List.filled_by(3000, _ => u16(rng.below(width)))
  parts = Parts.new(values, values.size)
  for count in [33, 0, 1, 15, 16, 17] {
    runs = List.filled_by(count, _ => u16(rng.below(1400)))
    var set = everything(start, width)
    parts.mark(values.size, runs, edit marks, edit set)
    expect set == plain_removal(values, runs, everything(start, width))
  }
}

test "a value that only one split makes is found, wherever that split is" {
  width = each(32, 65_536)
  var marks = Marks.new(), parts = Parts.new([], 3000), expected = everything(0, width)
  expected.remove(0)
  expected.remove(u16(width - 1))
  runs = List.filled_by(18, at => u16(at * run_size))
  for heap in 1..=runs.size * run_size {
    parts.record(heap, u16(width - 1))
    var set = everything(0, width)
    parts.mark(3000, runs, edit marks, edit set)
    expect set == expected
    parts.record(heap, 0)
  }
}

test "a sieve removes just the sought values that the splits have" {
  (start, limit, width) = each(
    (0, 16, 16),
    (0, 300, 512),
    (0, 700, 1024),
    (0, 1024, 8192),
    (0, 1025, 8192),
    (0, 2049, 4096),
    (0, 4096, 4096),
    (0, 5000, 8192),
    (0, 6000, 8192),
    (0, 7000, 8192),
    (0, 8192, 8192),
    (0, 900, 16_384),
    (33_792, 40_000, 65_536),
  )
  var hits: Hits = [0; most_sieved_runs], rng = random.new(1), sought = everything(start, width)
  sought.remove_from(limit)
  values = List.filled_by(3000, _ => u16(rng.below(width)))
  (parts, sieve) = (Parts.new(values, values.size), Sieve.new(sought, width))
  for count in [most_sieved_runs, 0, 1, 9, most_sieved_runs - 1] {
    runs = List.filled_by(count, _ => u16(rng.below(1400)))
    var set = everything(start, width), expected = plain_removal(values, runs, set)
    for at, edit byte in expected.bytes { byte |= ~sought.bytes[at] }
    parts.sift(values.size, runs, sieve, edit hits, edit set)
    expect set == expected
  }
}

test "a run's bound allows for each of its parts" {
  var parts = Parts.new([], 3000)
  expect parts.runs_that_may_reach(1, 1000, 1015, [64]) == []
  for heap in List.filled_by(64, k => 65 + k) + List.filled_by(79, k => 872 + k) {
    parts.record(heap, 2048)
    expect parts.runs_that_may_reach(2048, 1000, 1015, [64]) == [64]
    expect parts.runs_that_may_reach(2049, 1000, 1015, [64]) == []
    parts.record(heap, 0)
  }
}
