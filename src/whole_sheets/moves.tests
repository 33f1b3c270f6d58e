// Whole sheets with a list of moves.
import server/scenarios
import ./expected { Expected, expect_sheet }
import ./games { kayles, listed_054, one_to_three }

test "a row that stands for larger heaps takes a count, and not the whole heap" with scenarios {
  expected = Expected {
    ..one_to_three,
    table: "   0 |   0   1   2   3   0",
    coverage: """
      This sheet covers heaps of any size. For a heap above 4,
      keep subtracting 4 until it is in the table.
      """,
    list: """
         1: 0=1
         2: 0=2 1=1
         3: 0=3 1=2 2=1
      For a heap above 4, keep subtracting 4 until it is 4 or
      less. Make that row's move on your real heap.
      """,
    example: """
      It is your turn, and you face heaps of 2, 2 and 3.
         Heap 2 is worth 2.
         Heap 2 is worth 2.
         Heap 3 is worth 3 (2+1).
      Crossing out pairs leaves a total of 3 (2+1), so you can
      win. Its largest piece is 2, which heap 2 has. The target is
      2 combined with 3, which is 1.
      => Take 1 from heap 2, leaving 1, which is worth 1.
      Your opponent faces heaps of 1, 2 and 3.
      The total is now 0, so they lose.
      """,
  }

  expect_sheet("1-3 --table 4 --moves", expected)
}

test "a row that stands for larger heaps takes the whole heap if they all allow it" with scenarios {
  expected = Expected {
    title: "MATCHSTICK CHEAT SHEET: 1-2 1+:clear",
    rules: """
       * Take 1 or more matches, if that is the whole heap.
       * Take 1 or 2 matches, if that leaves at least one.
      """,
    table: "   0 |   0   1   2   3   1   2   3   1   2   3",
    pattern: """
      Not proved, and only checked up to heap 30,000: from heap 1
      on, the values repeat every 3.
      """,
    coverage: """
      This sheet covers heaps of up to 30,000 matches. For a heap
      above 9, keep subtracting 3 until it is in the table.
      """,
    list: """
         1: 0=all
         2: 0=all 1=1
         3: 0=all 1=2 2=1
         4: 0=all
         5: 0=all 1=1
         6: 0=all 1=2 2=1
         7: 0=all
         8: 0=all 1=1
         9: 0=all 1=2 2=1
      For a heap above 9, keep subtracting 3 until it is 9 or
      less. Make that row's move on your real heap.
      """,
    example: """
      It is your turn, and you face a heap of 1001.
         Heap 1001 is worth 2.
      Crossing out pairs leaves a total of 2, so you can win. Its
      largest piece is 2, which heap 1001 has. The target is 2
      combined with 2, which is 0.
      => Take 1001 from heap 1001, which clears it.
      Your opponent faces no heaps.
      The total is now 0, so they lose.
      """,
  }

  expect_sheet("1-2 1+:clear --moves --heaps 1001", expected)
}

test "the list runs past the table until its last rows can stand for larger heaps" with scenarios {
  expected = Expected {
    ..listed_054,
    example: """
      It is your turn, and you face heaps of 1, 4 and 7.
         Heap 1 is worth 1.
         Heap 4 is worth 2.
         Heap 7 is worth 4.
      Crossing out pairs leaves a total of 7 (4+2+1), so you can
      win. Its largest piece is 4, which heap 7 has. The target is
      4 combined with 7, which is 3.
      => Take 1 from heap 7 and split the rest into 1 and 5. They
         are worth 1 and 2, which combine to 3.
      Your opponent faces heaps of 1, 4, 1 and 5.
      The total is now 0, so they lose.
      """,
  }

  expect_sheet("0.54 --moves", expected)
}

test "a list that reaches the last covered heap has nothing to subtract" with scenarios {
  expected = Expected {
    title: "MATCHSTICK CHEAT SHEET: 1-9:clear 8:split",
    rules: """
       * Take 1 to 9 matches, if that is the whole heap.
       * Take 8 matches and split the rest into two heaps.
      """,
    has_splits: true,
    table: "   0 |   0   1   1   1   1   1   1   1   1   1",
    pattern: """
      Not proved, and only checked up to heap 10: from heap 1 on,
      the values repeat every 1.
      """,
    coverage: """
      This sheet covers heaps of up to 10 matches. For a heap
      above 9, keep subtracting 1 until it is in the table.
      """,
    list: """
         1: 0=all
         2: 0=all
         3: 0=all
         4: 0=all
         5: 0=all
         6: 0=all
         7: 0=all
         8: 0=all
         9: 0=all
        10: 0=8/1
      """,
    example: """
      It is your turn, and you face heaps of 1, 2 and 3.
         Heap 1 is worth 1.
         Heap 2 is worth 1.
         Heap 3 is worth 1.
      Crossing out pairs leaves a total of 1, so you can win. Its
      largest piece is 1, which heap 1 has. The target is 1
      combined with 1, which is 0.
      => Take 1 from heap 1, which clears it.
      Your opponent faces heaps of 2 and 3.
      The total is now 0, so they lose.
      """,
  }

  expect_sheet("1-9:clear 8:split --up-to 10 --table 9 --moves", expected)
}

test "a list with no rows says so, and its example is a lost position" with scenarios {
  expected = Expected {
    title: "MATCHSTICK CHEAT SHEET: 50",
    rules: " * Take 50 matches.",
    table: "   0 |   0   0   0   0   0   0   0   0   0   0",
    pattern: """
      Proved to last forever: from heap 1 on, the values repeat
      every 100.
      """,
    coverage: """
      This sheet covers heaps of up to 9 matches. To print the
      whole pattern, use --table 100.
      """,
    list: "Every heap here is worth 0.",
    example: """
      It is your turn, and you face a heap of 9.
         Heap 9 is worth 0.
      The total is 0, so you lose against perfect play.
      """,
  }

  expect_sheet("50 --up-to 200 --table 9 --moves", expected)
}

test "the long rows of Lasker's Nim wrap under their first entry" with scenarios {
  expected = Expected {
    title: "MATCHSTICK CHEAT SHEET: 1+ 0:split",
    rules: """
       * Take 1 or more matches.
       * Take no matches and split the rest into two heaps.
      """,
    has_splits: true,
    table: """
         0 |   0   1   2   4   3   5   6   8   7   9
        10 |  10  12  11  13  14
      """,
    pattern: "Checked up to heap 200, and found no repeating pattern.",
    coverage: "This sheet covers heaps of up to 14 matches.",
    list: """
         1: 0=all
         2: 0=all 1=1
         3: 0=all 1=2 2=1 3=0/1
         4: 0=all 1=3 2=2
         5: 0=all 1=4 2=3 3=1 4=2
         6: 0=all 1=5 2=4 3=2 4=3 5=1
         7: 0=all 1=6 2=5 3=3 4=4 5=2 6=1 7=0/1
         8: 0=all 1=7 2=6 3=4 4=5 5=3 6=2
         9: 0=all 1=8 2=7 3=5 4=6 5=4 6=3 7=1 8=2
        10: 0=all 1=9 2=8 3=6 4=7 5=5 6=4 7=2 8=3 9=1
        11: 0=all 1=10 2=9 3=7 4=8 5=6 6=5 7=3 8=4 9=2 10=1 11=0/1
        12: 0=all 1=11 2=10 3=8 4=9 5=7 6=6 7=4 8=5 9=3 10=2
        13: 0=all 1=12 2=11 3=9 4=10 5=8 6=7 7=5 8=6 9=4 10=3 11=1
            12=2
        14: 0=all 1=13 2=12 3=10 4=11 5=9 6=8 7=6 8=7 9=5 10=4
            11=2 12=3 13=1
      """,
    example: """
      It is your turn, and you face heaps of 3, 7 and 12.
         Heap 3 is worth 4.
         Heap 7 is worth 8.
         Heap 12 is worth 11 (8+2+1).
      Crossing out pairs leaves a total of 7 (4+2+1), so you can
      win. Its largest piece is 4, which heap 3 has. The target is
      4 combined with 7, which is 3.
      => Take nothing from heap 3 and split the rest into 1 and 2.
         They are worth 1 and 2, which combine to 3.
      Your opponent faces heaps of 1, 2, 7 and 12.
      The total is now 0, so they lose.
      """,
  }

  expect_sheet("1+ 0:split --up-to 200 --table 14 --heaps 3,7,12 --moves", expected)
}

test "the example finds its own move on a heap that the list doesn't cover" with scenarios {
  expected = Expected {
    title: "MATCHSTICK CHEAT SHEET: 0:uneven",
    rules: """
       * Take no matches and split the rest into two unequal
         heaps.
      """,
    has_splits: true,
    table: """
         0 |   0   0   0   1   0   2   1   0   2   1
        10 |   0   2   1   3   2   1   3   2   4   3
        20 |   0
      """,
    pattern: "Checked up to heap 30,000, and found no repeating pattern.",
    coverage: "This sheet covers heaps of up to 20 matches.",
    list: """
         3: 0=0/1
         5: 0=0/1 1=0/2
         6: 0=0/2
         8: 0=0/1 1=0/2
         9: 0=0/2
        11: 0=0/1 1=0/2
        12: 0=0/2
        13: 0=0/5 1=0/1 2=0/2
        14: 0=0/4 1=0/2
        15: 0=0/3
        16: 0=0/5 1=0/1 2=0/2
        17: 0=0/7 1=0/2
        18: 0=0/3 1=0/5 2=0/1 3=0/2
        19: 0=0/5 1=0/4 2=0/2
      """,
    example: """
      (This uses values that the sheet doesn't cover.)
      It is your turn, and you face a heap of 500.
         Heap 500 is worth 11 (8+2+1).
      Crossing out pairs leaves a total of 11 (8+2+1), so you can
      win. Its largest piece is 8, which heap 500 has. The target
      is 11 combined with 11, which is 0.
      => Take nothing from heap 500 and split the rest into 30 and
         470. They are worth 3 and 3, which combine to 0.
      Your opponent faces heaps of 30 and 470.
      The total is now 0, so they lose.
      """,
  }

  expect_sheet("0:uneven --table 20 --moves --heaps 500", expected)
}

test "the example follows a last row that differs from its own heap's first move" with scenarios {
  expected = Expected {
    title: "MATCHSTICK CHEAT SHEET: 2,4 1,4:split",
    rules: """
       * Take 2 or 4 matches.
       * Take 1 or 4 matches and split the rest into two heaps.
      """,
    has_splits: true,
    table: """
         0 |   0   0   1   1   2   2   3   4   4   1
        10 |   1   2   7   3   2   4   1   1   4   7
        20 |   7   2   2   1   4   4   1   7   2   2
        30 |   7   4   4   1   1   2   7   7   2   4
      """,
    pattern: """
      Proved to last forever: from heap 14 on, the values repeat
      every 24.
      """,
    coverage: """
      This sheet covers heaps of any size. For a heap above 39,
      keep subtracting 24 until it is in the table.
      """,
    list: """
         2: 0=all
         3: 0=2
         4: 0=all 1=2
         5: 0=4 1=2
         6: 0=1/2 1=4 2=2
         7: 0=1/3 1=4 2=2 3=1/2
         8: 0=4/2 1=4/1 2=4 3=2
         9: 0=1/4
        10: 0=1/4
        11: 0=1/5 1=2
        12: 0=1/2 1=2 2=4/2 3=4/3 4=4 5=1/3 6=1/4
        13: 0=1/2 1=4 2=2
        14: 0=1/3 1=4
        15: 0=1/7 1=4/1 2=4 3=2
        16: 0=1/4
        17: 0=1/5
        18: 0=4/7 1=2 2=4 3=1/3
        19: 0=1/2 1=2 2=4/1 3=4/5 4=4 5=1/3 6=1/7
        20: 0=1/2 1=4 2=4/6 3=1/7 4=2 5=4/4 6=1/4
        21: 0=1/3 1=4
        22: 0=4/2 1=4/1
        23: 0=1/7
        24: 0=1/8 1=4/6 2=2 3=1/2
        25: 0=1/12 1=2 2=4 3=1/2
        26: 0=1/2
        27: 0=1/3 1=4 2=4/1 3=1/7 4=2 5=1/2 6=1/11
        28: 0=1/5 1=2
        29: 0=1/2 1=1/6
        30: 0=1/3 1=4 2=2 3=4/7 4=4/1 5=4/2 6=1/2
        31: 0=1/15 1=4/1 2=2 3=1/2
        32: 0=1/7 1=4/6 2=4 3=1/2
        33: 0=1/4
        34: 0=1/4
        35: 0=1/5 1=2
        36: 0=1/2 1=2 2=4/6 3=1/8 4=4 5=1/3 6=1/4
        37: 0=1/2 1=4 2=2 3=1/12 4=1/6 5=4/2 6=1/4
        38: 0=1/3 1=4
        39: 0=1/7 1=4/1 2=4 3=1/3
      For a heap above 39, keep subtracting 24 until it is 39 or
      less. Make that row's move on your real heap.
      """,
    example: """
      It is your turn, and you face heaps of 20 and 4.
         Heap 20 is worth 7 (4+2+1).
         Heap 4 is worth 2.
      Crossing out pairs leaves a total of 5 (4+1), so you can
      win. Its largest piece is 4, which heap 20 has. The target
      is 7 combined with 5, which is 2.
      => Take 4 from heap 20 and split the rest into 6 and 10.
         They are worth 3 and 1, which combine to 2.
      Your opponent faces heaps of 6, 10 and 4.
      The total is now 0, so they lose.
      """,
  }

  expect_sheet("2,4 1,4:split --heaps 20,4 --moves", expected)
}

test "the example makes the list's move on a Kayles heap far past the list" with scenarios {
  expected = Expected {
    ..kayles,
    list: """
         1: 0=all
         2: 0=all 1=1
         3: 0=1/1 1=2 2=1
         4: 0=2/1
         5: 0=1/2 1=1 2=1/1 3=2
         6: 0=1/1 1=2 2=2/1
         7: 0=1/3 1=2/2
         8: 0=2/3
         9: 0=1/4 1=1 2=2 3=1/1
        10: 0=1/1 1=2
        11: 0=1/5 1=1/3 2=1 3=1/2 4=2 5=1/1
        12: 0=2/5 1=2/3 2=2 3=1/1
        13: 0=1/2
        14: 0=2/2 1=1
        15: 0=1/1 1=2 2=1 3=1/4 4=2/2 5=1/3 6=1/2
        16: 0=2/1
        17: 0=1/2 1=1 2=1/3 3=2/1
        18: 0=1/1 1=2 2=2/3
        19: 0=1/9 1=2/3
        20: 0=2/9
        21: 0=1/4 1=1 2=2 3=1/1
        22: 0=1/1 1=2 2=2/9 3=2/1 4=1 5=1/4
        23: 0=1/5 1=1/3 2=1/4 3=1/2 4=2 5=1/1 6=1
        24: 0=2/5 1=2/3 2=1/3 3=1/4
        25: 0=1/4
        26: 0=2/4 1=1
        27: 0=1/1 1=2 2=1 3=1/10 4=1/3 5=2/1 6=1/2 7=1/4
        28: 0=2/1 1=2/11 2=2 3=1/1 4=2/3
        29: 0=1/2 1=1/10 2=1/3 3=1/5
        30: 0=1/4 1=1/3 2=2/3 3=2/5 4=1 5=2 6=2/7
        31: 0=1/9 1=2/3
        32: 0=2/9
        33: 0=1/16 1=1 2=2 3=1/1 4=1/4 5=1/2 6=2/1 7=1/3
        34: 0=1/1 1=2 2=2/11 3=2/1 4=1/3 5=1/4
        35: 0=1/5 1=1/3 2=1/12 3=1/2 4=2/3 5=1/9 6=1
        36: 0=2/5 1=2/3 2=1/3 3=1/4
        37: 0=1/4
        38: 0=2/4 1=1
        39: 0=1/1 1=2 2=1
        40: 0=2/1
        41: 0=1/2 1=1 2=1/1 3=2
        42: 0=1/1 1=2 2=2/1 3=2/5 4=1 5=1/9 6=2/9
        43: 0=1/3 1=2/2
        44: 0=2/3
        45: 0=1/4 1=1 2=2 3=1/1 4=1/10 5=1/2 6=2/1 7=1/3
        46: 0=1/1 1=2
        47: 0=1/5 1=1/3 2=1 3=1/2 4=2/3 5=1/9 6=1/4
        48: 0=2/5 1=2/3 2=2 3=1/1
        49: 0=1/2
        50: 0=2/2 1=1
        51: 0=1/1 1=2 2=1 3=1/4 4=1/3 5=1/11 6=1/2 7=1/16
        52: 0=2/1
        53: 0=1/2 1=1 2=1/3 3=1/5
        54: 0=1/1 1=2 2=2/3 3=2/5 4=1 5=1/9 6=2/9
        55: 0=1/27 1=2/3
        56: 0=2/27
        57: 0=1/4 1=1 2=2 3=1/1
        58: 0=1/1 1=2
        59: 0=1/5 1=1/3 2=1 3=1/2 4=2 5=1/1 6=1/4
        60: 0=2/5 1=2/3 2=2 3=1/1
        61: 0=1/2
        62: 0=2/2 1=1
        63: 0=1/1 1=2 2=1 3=1/4 4=1/3 5=2/1 6=1/2 7=1/22
        64: 0=2/1
        65: 0=1/2 1=1 2=1/3 3=1/5
        66: 0=1/1 1=2 2=2/3 3=2/5 4=1 5=1/8 6=2/7
        67: 0=1/9 1=2/3
        68: 0=2/9
        69: 0=1/4 1=1 2=2 3=1/1 4=1/22 5=1/2 6=2/1 7=1/3
        70: 0=1/1 1=2 2=2/11 3=2/1 4=1/3 5=1/4
        71: 0=1/5 1=1/3 2=1/6 3=1/2 4=2/3 5=1/9 6=1
        72: 0=2/5 1=2/3 2=1/3 3=1/4
        73: 0=1/4
        74: 0=2/4 1=1
        75: 0=1/1 1=2 2=1 3=1/10 4=1/3 5=2/1 6=1/2 7=1/4
        76: 0=2/1
        77: 0=1/2 1=1 2=1/3 3=1/5
        78: 0=1/1 1=2 2=2/3 3=2/5 4=1 5=1/9 6=2/9
        79: 0=1/27 1=2/3
        80: 0=2/27
        81: 0=1/4 1=1 2=2 3=1/1 4=1/28 5=1/2 6=2/1 7=1/3
        82: 0=1/1 1=2
        83: 0=1/5 1=1/3 2=1 3=1/2 4=2/3 5=1/9 6=1/4
        84: 0=2/5 1=2/3 2=2 3=1/1
        85: 0=1/2
        86: 0=2/2 1=1
        87: 0=1/1 1=2 2=1 3=1/4 4=1/3 5=2/1 6=1/2 7=1/22
        88: 0=2/1
        89: 0=1/2 1=1 2=1/3 3=1/5
      For a heap above 89, keep subtracting 12 until it is 89 or
      less. Make that row's move on your real heap.
      """,
    example: """
      It is your turn, and you face a heap of 1000.
         Heap 1000 is worth 1.
      Crossing out pairs leaves a total of 1, so you can win. Its
      largest piece is 1, which heap 1000 has. The target is 1
      combined with 1, which is 0.
      => Take 2 from heap 1000 and split the rest into 1 and 997.
         They are worth 1 and 1, which combine to 0.
      Your opponent faces heaps of 1 and 997.
      The total is now 0, so they lose.
      """,
  }

  expect_sheet("0.77 --moves --heaps 1000", expected)
}
