// Whole sheets with no list of moves, and no heap above 100,000.
import server/scenarios
import ./expected { Expected, expect_sheet }
import ./games { kayles, one_to_three }

test "a lost position gets no move" with scenarios {
  expected = Expected {
    ..one_to_three,
    example: """
      It is your turn, and you face heaps of 4 and 4.
         Heap 4 is worth 0.
         Heap 4 is worth 0.
      The total is 0, so you lose against perfect play.
      """,
  }

  expect_sheet("1-3 --heaps 4,4", expected)
}

test "the example that is chosen for Kayles shows a split" with scenarios {
  expected = Expected {
    ..kayles,
    example: """
      It is your turn, and you face heaps of 1, 3 and 5.
         Heap 1 is worth 1.
         Heap 3 is worth 3 (2+1).
         Heap 5 is worth 4.
      Crossing out pairs leaves a total of 6 (4+2), so you can
      win. Its largest piece is 4, which heap 5 has. The target is
      4 combined with 6, which is 2.
      => Take 1 from heap 5 and split the rest into 1 and 3. They
         are worth 1 and 3, which combine to 2.
      Your opponent faces heaps of 1, 3, 1 and 3.
      The total is now 0, so they lose.
      """,
  }

  expect_sheet("0.77", expected)
}

test "several rules make one sentence, and --table can end in the middle of a row" with scenarios {
  expected = Expected {
    title: "MATCHSTICK CHEAT SHEET: 1 3 4",
    rules: " * Take 1, 3 or 4 matches.",
    table: """
         0 |   0   1   0   1   2   3   2   0   1   0
        10 |   1   2   3
      """,
    pattern: """
      Proved to last forever: from heap 1 on, the values repeat
      every 7.
      """,
    coverage: """
      This sheet covers heaps of any size. For a heap above 12,
      keep subtracting 7 until it is in the table.
      """,
    example: """
      It is your turn, and you face heaps of 3 and 5.
         Heap 3 is worth 1.
         Heap 5 is worth 3 (2+1).
      Crossing out pairs leaves a total of 2, so you can win. Its
      largest piece is 2, which heap 5 has. The target is 3
      combined with 2, which is 1.
      => Take 4 from heap 5, leaving 1, which is worth 1.
      Your opponent faces heaps of 3 and 1.
      The total is now 0, so they lose.
      """,
  }

  expect_sheet("1 3 4 --heaps=3,5 --up-to 50 --table 12", expected)
}

test "a rule after a bare -- joins the game if no option came first" with scenarios {
  expected = Expected {
    title: "MATCHSTICK CHEAT SHEET: 1-3 4",
    rules: " * Take 1 to 4 matches.",
    table: "   0 |   0   1   2   3   4   0   1   2   3   4",
    pattern: """
      Proved to last forever: from heap 1 on, the values repeat
      every 5.
      """,
    coverage: """
      This sheet covers heaps of any size. For a heap above 9,
      keep subtracting 5 until it is in the table.
      """,
    example: """
      It is your turn, and you face heaps of 1, 3 and 4.
         Heap 1 is worth 1.
         Heap 3 is worth 3 (2+1).
         Heap 4 is worth 4.
      Crossing out pairs leaves a total of 6 (4+2), so you can
      win. Its largest piece is 4, which heap 4 has. The target is
      4 combined with 6, which is 2.
      => Take 2 from heap 4, leaving 2, which is worth 2.
      Your opponent faces heaps of 1, 3 and 2.
      The total is now 0, so they lose.
      """,
  }

  expect_sheet("1-3 -- 4", expected)
}

test "Kayles' pattern is used but not proved, one heap short of its proof" with scenarios {
  expected = Expected {
    ..kayles,
    pattern: """
      Not proved, and only checked up to heap 178: from heap 71
      on, the values repeat every 12.
      """,
    coverage: """
      This sheet covers heaps of up to 178 matches. For a heap
      above 89, keep subtracting 12 until it is in the table.
      """,
    example: """
      It is your turn, and you face heaps of 97 and 150.
         Heap 97 is worth 1.
         Heap 150 is worth 7 (4+2+1).
      Crossing out pairs leaves a total of 6 (4+2), so you can
      win. Its largest piece is 4, which heap 150 has. The target
      is 7 combined with 6, which is 1.
      => Take 2 from heap 150, leaving 148, which is worth 1.
      Your opponent faces heaps of 97 and 148.
      The total is now 0, so they lose.
      """,
  }

  expect_sheet("0.77 --up-to 178 --heaps 97,150", expected)
}

test "a long rule wraps, and a heap past --up-to is checked but not covered" with scenarios {
  primes = "2,3,5,7,11,13,17,19,23,29,31,37,41,43,47,53,59,61,67,71,73,79,83,89,97"
  expected = Expected {
    title: """
      MATCHSTICK CHEAT SHEET:
      2,3,5,7,11,13,17,19,23,29,31,37,41,43,47,53,59,61,67,71,73,
      79,83,89,97
      """,
    rules: """
       * Take 2, 3, 5, 7, 11, 13, 17, 19, 23, 29, 31, 37, 41, 43,
         47, 53, 59, 61, 67, 71, 73, 79, 83, 89 or 97 matches.
      """,
    table: """
         0 |   0   0   1   1   2   2   3   3   4   0
        10 |   0   1   1   2   2   3   3   4   4   5
      """,
    pattern: """
      Not proved, and only checked up to heap 345: from heap 279
      on, the values repeat every 4.
      """,
    coverage: """
      This sheet covers heaps of up to 19 matches. To print the
      whole pattern, use --table 282.
      """,
    example: """
      (This uses values that the sheet doesn't cover.)
      It is your turn, and you face heaps of 12 and 345.
         Heap 12 is worth 1.
         Heap 345 is worth 1.
      The total is 0, so you lose against perfect play.
      """,
  }

  expect_sheet("{primes} --up-to 100 --table 19 --heaps 12,345", expected)
}
