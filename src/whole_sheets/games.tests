// The sheets that several tests start from, without their examples.
import ./expected { Expected }

// The sheet for `1-3`.
pub const one_to_three = Expected {
  title: "MATCHSTICK CHEAT SHEET: 1-3",
  rules: " * Take 1 to 3 matches.",
  table: "   0 |   0   1   2   3   0   1   2   3   0   1",
  pattern: """
    Proved to last forever: from heap 1 on, the values repeat
    every 4.
    """,
  coverage: """
    This sheet covers heaps of any size. For a heap above 9,
    keep subtracting 4 until it is in the table.
    """,
}

// The sheet for `0.77`.
pub const kayles = Expected {
  title: "MATCHSTICK CHEAT SHEET: 0.77",
  rules: """
     * Take 1 or 2 matches.
     * Take 1 or 2 matches and split the rest into two heaps.
    """,
  has_splits: true,
  table: """
       0 |   0   1   2   3   1   4   3   2   1   4
      10 |   2   6   4   1   2   7   1   4   3   2
      20 |   1   4   6   7   4   1   2   8   5   4
      30 |   7   2   1   8   6   7   4   1   2   3
      40 |   1   4   7   2   1   8   2   7   4   1
      50 |   2   8   1   4   7   2   1   4   2   7
      60 |   4   1   2   8   1   4   7   2   1   8
      70 |   6   7   4   1   2   8   1   4   7   2
      80 |   1   8   2   7   4   1   2   8   1   4
    """,
  pattern: """
    Proved to last forever: from heap 71 on, the values repeat
    every 12.
    """,
  coverage: """
    This sheet covers heaps of any size. For a heap above 89,
    keep subtracting 12 until it is in the table.
    """,
  largest_small_part: 82,
}

// The sheet for `0.54 --moves`, whose table ends at heap 9 and whose list ends at 12.
pub const listed_054 = Expected {
  title: "MATCHSTICK CHEAT SHEET: 0.54",
  rules: """
     * Take 1 match, if that is the whole heap.
     * Take 1 or 2 matches and split the rest into two heaps.
    """,
  has_splits: true,
  table: "   0 |   0   1   0   1   2   2   2   4   1   1",
  pattern: """
    Proved to last forever: from heap 3 on, the values repeat
    every 7.
    """,
  coverage: """
    This sheet covers heaps of any size. For a heap above 9,
    keep subtracting 7 until it is in the table.
    """,
  list: """
       1: 0=all
       3: 0=1/1
       4: 0=2/1 1=1/1
       5: 0=1/1 1=2/1
       6: 0=2/1 1=1/2
       7: 0=1/3 1=2/2 2=1/2 3=1/1
       8: 0=2/3
       9: 0=1/4
      10: 0=1/1
      11: 0=1/1 1=1/2
      12: 0=1/1 1=1/2
    For a heap above 12, keep subtracting 7 until it is 12 or
    less. Make that row's move on your real heap.
    """,
}
