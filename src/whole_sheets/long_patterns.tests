// Whole sheets whose table is too short for the pattern, and the `--table` that they suggest.
import server/scenarios
import ./expected { Expected, expect_sheet }

// The values of this game's whole pattern add up to more than a list can hold.
const short_0156 = Expected {
  title: "MATCHSTICK CHEAT SHEET: 0.156",
  rules: """
     * Take 1 or 2 matches, if that is the whole heap.
     * Take 3 matches, if that leaves at least one.
     * Take 2 or 3 matches and split the rest into two heaps.
    """,
  has_splits: true,
  table: "   0 |   0   1   1   0   2   2",
  pattern: """
    Proved to last forever: from heap 3,479 on, the values
    repeat every 349.
    """,
  coverage: """
    This sheet covers heaps of up to 5 matches. To print the
    whole pattern, use --table 3827.
    """,
  example: """
    It is your turn, and you face heaps of 1, 2 and 4.
       Heap 1 is worth 1.
       Heap 2 is worth 1.
       Heap 4 is worth 2.
    Crossing out pairs leaves a total of 2, so you can win. Its
    largest piece is 2, which heap 4 has. The target is 2
    combined with 2, which is 0.
    => Take 2 from heap 4 and split the rest into 1 and 1. They
       are worth 1 and 1, which combine to 0.
    Your opponent faces heaps of 1, 2, 1 and 1.
    The total is now 0, so they lose.
    """,
}

test "a sheet suggests the table that holds its pattern" with scenarios {
  expect_sheet("0.156 --table 5", short_0156)
}

test "a sheet with a list says to leave out --moves if the pattern is too long for them"
    with scenarios {
  expected = Expected {
    ..short_0156,
    coverage: """
      This sheet covers heaps of up to 5 matches. To print the
      whole pattern, use --table 3827 without --moves.
      """,
    list: """
         1: 0=all
         2: 0=all
         4: 0=2/1 1=3
         5: 0=2/1 1=3
      """,
  }

  expect_sheet("0.156 --moves --table 5", expected)
}

// Each heap that can be cleared is worth 1, so this pattern's list would be just full.
const clear_20000 = Expected {
  title: "MATCHSTICK CHEAT SHEET: 1-20000:clear",
  rules: " * Take 1 to 20000 matches, if that is the whole heap.",
  table: "   0 |   0   1   1   1",
  pattern: """
    Not proved, and only checked up to heap 30,000: from heap
    20,001 on, the values repeat every 1.
    """,
  coverage: """
    This sheet covers heaps of up to 3 matches. To print the
    whole pattern, use --table 20001.
    """,
  list: """
       1: 0=all
       2: 0=all
       3: 0=all
    """,
  example: """
    It is your turn, and you face heaps of 1, 2 and 3.
       Heap 1 is worth 1.
       Heap 2 is worth 1.
       Heap 3 is worth 1.
    Crossing out pairs leaves a total of 1, so you can win. Its
    largest piece is 1, which heap 1 has. The target is 1
    combined with 1, which is 0.
    => Take 1 from heap 1, which clears it.
    Your opponent faces heaps of 2 and 3.
    The total is now 0, so they lose.
    """,
}

test "a pattern whose values add up to 20,000 is suggested with --moves" with scenarios {
  expect_sheet("1-20000:clear --moves --table 3", clear_20000)
}

test "a pattern whose values add up to 20,001 is suggested without --moves" with scenarios {
  expected = Expected {
    ..clear_20000,
    title: "MATCHSTICK CHEAT SHEET: 1-20001:clear",
    rules: " * Take 1 to 20001 matches, if that is the whole heap.",
    pattern: """
      Not proved, and only checked up to heap 30,000: from heap
      20,002 on, the values repeat every 1.
      """,
    coverage: """
      This sheet covers heaps of up to 3 matches. To print the
      whole pattern, use --table 20002 without --moves.
      """,
  }

  expect_sheet("1-20001:clear --moves --table 3", expected)
}

test "a huge heap gets its move beside a list that is too short for the pattern" with scenarios {
  expected = Expected {
    title: "MATCHSTICK CHEAT SHEET: 1-200",
    rules: " * Take 1 to 200 matches.",
    table: "   0 |   0   1   2   3   4",
    pattern: """
      Proved to last forever: from heap 1 on, the values repeat
      every 201.
      """,
    coverage: """
      This sheet covers heaps of up to 4 matches. To print the
      whole pattern, use --table 201 without --moves.
      """,
    list: """
         1: 0=all
         2: 0=all 1=1
         3: 0=all 1=2 2=1
         4: 0=all 1=3 2=2 3=1
      """,
    example: """
      (This uses values that the sheet doesn't cover.)
      It is your turn, and you face heaps of 3 and 1000000.
         Heap 3 is worth 3 (2+1).
         Heap 1000000 is worth 25 (16+8+1).
      Crossing out pairs leaves a total of 26 (16+8+2), so you can
      win. Its largest piece is 16, which heap 1000000 has. The
      target is 25 combined with 26, which is 3.
      => Take 22 from heap 1000000, leaving 999978, which is worth
         3.
      Your opponent faces heaps of 3 and 999978.
      The total is now 0, so they lose.
      """,
  }

  expect_sheet("1-200 --moves --table 4 --heaps 3,1000000", expected)
}
