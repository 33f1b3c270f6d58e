// Whole sheets for heaps above 100,000.
import server/scenarios
import ./expected { Expected, expect_sheet }
import ./games { kayles, listed_054, one_to_three }

test "a heap of over a million changes only the example" with scenarios {
  expected = Expected {
    ..one_to_three,
    example: """
      It is your turn, and you face a heap of 1000001.
         Heap 1000001 is worth 1.
      Crossing out pairs leaves a total of 1, so you can win. Its
      largest piece is 1, which heap 1000001 has. The target is 1
      combined with 1, which is 0.
      => Take 1 from heap 1000001, leaving 1000000, which is worth
         0.
      Your opponent faces a heap of 1000000.
      The total is now 0, so they lose.
      """,
  }

  expect_sheet("1-3 --heaps 1000001", expected)
}

test "a Kayles heap of a billion is split" with scenarios {
  expected = Expected {
    ..kayles,
    example: """
      It is your turn, and you face heaps of 999999999, 5 and
      1000000000.
         Heap 999999999 is worth 8.
         Heap 5 is worth 4.
         Heap 1000000000 is worth 1.
      Crossing out pairs leaves a total of 13 (8+4+1), so you can
      win. Its largest piece is 8, which heap 999999999 has. The
      target is 8 combined with 13, which is 5.
      => Take 2 from heap 999999999 and split the rest into 1 and
         999999996. They are worth 1 and 4, which combine to 5.
      Your opponent faces heaps of 1, 999999996, 5 and 1000000000.
      The total is now 0, so they lose.
      """,
  }

  expect_sheet("0.77 --heaps 999999999,5,1000000000", expected)
}

test "a huge heap gets the list's move" with scenarios {
  expected = Expected {
    ..listed_054,
    example: """
      It is your turn, and you face heaps of 123456789 and 2.
         Heap 123456789 is worth 1.
         Heap 2 is worth 0.
      Crossing out pairs leaves a total of 1, so you can win. Its
      largest piece is 1, which heap 123456789 has. The target is
      1 combined with 1, which is 0.
      => Take 2 from heap 123456789 and split the rest into 3 and
         123456784. They are worth 1 and 1, which combine to 0.
      Your opponent faces heaps of 3, 123456784 and 2.
      The total is now 0, so they lose.
      """,
  }

  expect_sheet("0.54 --moves --heaps 123456789,2", expected)
}

test "a position with a huge heap can be lost" with scenarios {
  expected = Expected {
    title: "MATCHSTICK CHEAT SHEET: 1,3,4",
    rules: " * Take 1, 3 or 4 matches.",
    table: "   0 |   0   1   0   1   2   3   2   0   1   0",
    pattern: """
      Proved to last forever: from heap 1 on, the values repeat
      every 7.
      """,
    coverage: """
      This sheet covers heaps of any size. For a heap above 9,
      keep subtracting 7 until it is in the table.
      """,
    example: """
      It is your turn, and you face heaps of 700000004 and 6.
         Heap 700000004 is worth 2.
         Heap 6 is worth 2.
      The total is 0, so you lose against perfect play.
      """,
  }

  expect_sheet("1,3,4 --heaps 700000004,6", expected)
}

test "a huge heap gets its value from a pattern that the table doesn't hold" with scenarios {
  expected = Expected {
    title: "MATCHSTICK CHEAT SHEET: 0.156",
    rules: """
       * Take 1 or 2 matches, if that is the whole heap.
       * Take 3 matches, if that leaves at least one.
       * Take 2 or 3 matches and split the rest into two heaps.
      """,
    has_splits: true,
    table: """
         0 |   0   1   1   0   2   2   2   4   4   1
        10 |   1   1   3   2   2   4   4   4   6   6
        20 |   6   2   1   1   1   5   7   6   6   8
        30 |   8   1   1   1   2   6   5   5   5   8
        40 |   1   1   2   2  12   5   4   5   6   6
        50 |   1   1   1   4   5   5   6   6   6   1
        60 |   1   1   2   2  11   6   6   6   1   1
        70 |   1   2   2   8   5   5  11   8  11   1
        80 |   2   2  13   5   5   6   6   8   1   1
        90 |   1  13   2   5   5   6   8   1   1   1
      """,
    pattern: """
      Proved to last forever: from heap 3,479 on, the values
      repeat every 349.
      """,
    coverage: """
      This sheet covers heaps of up to 99 matches. To print the
      whole pattern, use --table 3827.
      """,
    example: """
      (This uses values that the sheet doesn't cover.)
      It is your turn, and you face heaps of 987654321 and 40.
         Heap 987654321 is worth 8.
         Heap 40 is worth 1.
      Crossing out pairs leaves a total of 9 (8+1), so you can
      win. Its largest piece is 8, which heap 987654321 has. The
      target is 8 combined with 9, which is 1.
      => Take 2 from heap 987654321 and split the rest into 172
         and 987654147. They are worth 7 and 6, which combine to
         1.
      Your opponent faces heaps of 172, 987654147 and 40.
      The total is now 0, so they lose.
      """,
  }

  expect_sheet("0.156 --heaps 987654321,40", expected)
}

// This pattern is only proved near heap 100,000.
test "a huge heap has 100,000 heaps worked out, whatever --up-to says" with scenarios {
  set_time_limit(120s)
  expected = Expected {
    title: "MATCHSTICK CHEAT SHEET: 0.127",
    rules: """
       * Take 1 or 3 matches, if that is the whole heap.
       * Take 2 or 3 matches, if that leaves at least one.
       * Take 3 matches and split the rest into two heaps.
      """,
    has_splits: true,
    table: """
         0 |   0   1   0   2   2   1   0   4   4   1
        10 |   2   2   0   1   4   4   6   1   7   7
        20 |   0   1   2   2   6   1   4   4   8   1
        30 |   2   7   8   1   0   7   2   6   8   1
        40 |   4   9   8   1   2   6   0   1   4   6
        50 |   2   1   8   9   0   1   6   2   2   7
        60 |   0   1   8   3   2   1   4   4   8   9
        70 |   2   7   8   1   0   9   2   2   6   4
        80 |   4   1   8   3   2   1   0   4   8   5
        90 |   2   1   8   5   0   1   6   2   8   4
      """,
    pattern: """
      Proved to last forever: from heap 46,578 on, the values
      repeat every 4.
      """,
    coverage: """
      This sheet covers heaps of up to 99 matches. To print the
      whole pattern, use --table 46581.
      """,
    example: """
      (This uses values that the sheet doesn't cover.)
      It is your turn, and you face a heap of 100001.
         Heap 100001 is worth 1.
      Crossing out pairs leaves a total of 1, so you can win. Its
      largest piece is 1, which heap 100001 has. The target is 1
      combined with 1, which is 0.
      => Take 3 from heap 100001 and split the rest into 1 and
         99997. They are worth 1 and 1, which combine to 0.
      Your opponent faces heaps of 1 and 99997.
      The total is now 0, so they lose.
      """,
  }

  expect_sheet("0.127 --up-to 50 --heaps 100001", expected)
}
