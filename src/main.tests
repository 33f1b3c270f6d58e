// These tests run the real main on a simulated machine.
import system { FakeEnv, FakeLog, FakeStdout }
import server/scenarios { CommandResult, run_command }

pub fn with_tool(scene: fn()) { scenarios.run(main, autostart: false, scene) }

// What the program prints for these options, with no command line to read.
pub fn result_of(options: Options) -> CommandResult {
  CommandResult { stdout: sheet_text(options) }
}

test "a game's sheet is printed" with scenarios {
  with_tool(() => {
    result = run_command("1-3 --up-to 50")
    expect result.exit_code == 0 and result.stderr == ""
    expect result.stdout.contains("   0 |   0   1   2   3   0   1   2   3   0   1\n")
  })
}

test "values are worked out as far as the table needs" with scenarios {
  with_tool(() => {
    expect run_command("1+ --up-to 5 --table 21").stdout.contains("  20 |  20  21\n")
  })
}

test "the example can be the user's own position, even past the table" with scenarios {
  with_tool(() => {
    sheet = run_command("1+ --up-to 5 --heaps 2,150").stdout
    expect sheet.contains("(This uses values that the sheet doesn't cover.)")
    expect sheet.contains("=> Take 148 from heap 150, leaving 2, which is worth 2.")
  })
}

test "a long rule or a large value stays in the sheet's column" with scenarios {
  primes = "2,3,5,7,11,13,17,19,23,29,31,37,41,43,47,53,59,61,67,71,73,79,83,89,97"
  line = each(primes, "1+ --table 10000", "1+ --heaps 65535")
  with_tool(() => {
    result = run_command("{line} --up-to 100")
    expect result.exit_code == 0
    expect result.stdout.lines().first_where(row => row.size > 60) is none
  })
}

test "a value that's too large prints no sheet" with scenarios {
  with_tool(() => {
    expect run_command("1+ --heaps 3,70000") == CommandResult {
      exit_code: 1,
      stderr: "matchsticks: the value of heap 65536 is too large to hold; stop at 65535\n",
    }
  })
}

fn too_many_moves(advice: Str) -> CommandResult {
  CommandResult {
    exit_code: 1,
    stderr: "matchsticks: too many moves: the list can hold 20,000; {advice}\n",
  }
}

test "a list of moves that's too long prints no sheet" with scenarios {
  with_tool(() => {
    for line in ["1+ --table 200 --moves", "0.156 --moves --table 3827"] {
      expect run_command(line) == too_many_moves("leave out --moves, or use a smaller --table")
    }

    expect run_command("1+ --table 65536 --moves") == run_command("1+ --table 65536")
  })
}

test "no smaller table is suggested than one that ends at heap 1" with scenarios {
  with_tool(() => {
    expect run_command("1-25000:clear 24999:split --moves --table 1")
      == too_many_moves("leave out --moves")
  })
}

// This game's list has to run past 20,000 entries, even from the shortest table.
test "a refusal's advice is something that I can do" with scenarios {
  game = "1-25000:clear 24999:split"
  end = each(1, 2, 3, 9, 20_001)
  with_tool(() => {
    advice = run_command("{game} --table {end} --moves").stderr
    expect advice.contains("leave out --moves")
    expect run_command("{game} --table {end}").exit_code == 0
    expect advice.contains("smaller") == (run_command("{game} --table {end - 1}").exit_code == 0)
  })
}

fn too_large(heap: Int) -> CommandResult {
  CommandResult {
    exit_code: 1,
    stderr: "matchsticks: heap {heap} is too large for this game, which has no proved pattern;"
      + " stop at 100000\n",
  }
}

test "a heap above 100,000 gets no sheet if the game has no pattern" with scenarios {
  with_tool(() => {
    expect run_command("100000 --heaps 3,100001") == too_large(100_001)
  })
}

// In the first game, heap 100,001 is the first that's worth more than 0. The second's pattern
// lasts.
test "a heap above 100,000 gets no sheet if the pattern isn't proved" with scenarios {
  rules = each("100000:shrink", "1-2 1+:clear")
  options = each("", "--moves")
  with_tool(() => {
    expect run_command("{rules} --heaps 100000,100002,100001 {options}") == too_large(100_002)
    expect run_command("{rules} --heaps 100000 {options}").exit_code == 0
  })
}

test "a large value, or too many moves, is reported before a heap that's too large" with scenarios {
  line = each("1+", "1+:clear --table 20001 --moves")
  with_tool(() => {
    result = run_command("{line} --heaps 1000000000")
    expect result.exit_code == 1 and result == run_command("{line} --heaps 100000")
  })
}

test "a sheet that can't be written exits with 3"
    with Env = FakeEnv { arguments: ["1-3"] },
      Stdout, Console = FakeStdout.new(),
      Log = FakeLog.new() {
  Stdout.write_unbuffered.answer_next(each(:failed(:full), :failed(:closed), :torn(100)))
  expect main() == 3
  expect Log.lines is [line] and line.starts_with("matchsticks: the sheet was cut short: ")
}

test "help that can't be written exits with 3"
    with Env = FakeEnv { arguments: [each("--help", "-h")] },
      Stdout, Console = FakeStdout.new(),
      Log = FakeLog.new() {
  Stdout.write_unbuffered.answer_next(each(:failed(:full), :failed(:closed), :torn(100)))
  expect main() == 3
  expect Log.lines is [line] and line.starts_with("matchsticks: the help was cut short: ")
}

fn expect_sheet(line: Str, sheet: Str) {
  with_tool(() => {
    expect run_command(line) == CommandResult { stdout: "{sheet}\n" }
  })
}

test "the whole sheet for a heap of over a million" with scenarios {
  sheet = """
    ============================================================
    MATCHSTICK CHEAT SHEET: 1-3
    ============================================================
    On your turn, pick one heap and make one move:
     * Take 1 to 3 matches.
    Whoever moves last wins.

    -- WHAT EACH HEAP IS WORTH ---------------------------------
    heap |  +0  +1  +2  +3  +4  +5  +6  +7  +8  +9
    -----+----------------------------------------
       0 |   0   1   2   3   0   1   2   3   0   1

    Proved to last forever: from heap 1 on, the values repeat
    every 4.
    This sheet covers heaps of any size. For a heap above 9,
    keep subtracting 4 until it is in the table.

    -- HOW TO WIN ----------------------------------------------
    1. Look up each heap's value, and break it into different
       pieces from 1, 2, 4, 8, 16 and so on.
    2. Combine the values: cross out equal pieces in pairs, and
       add up what is left. That is the total. So 5 (4+1) and 6
       (4+2) combine to 3.
    3. If the total is 0, you lose against perfect play. Make
       any move you can, and hope.
    4. Otherwise pick a heap whose value has the total's largest
       piece. Combine its value with the total. That is your
       target.
    5. Try that heap's moves until what you leave of it is worth
       the target. One always is. An empty heap is worth 0.

    -- EXAMPLE -------------------------------------------------
    It is your turn, and you face a heap of 1000001.
       Heap 1000001 is worth 1.
    Crossing out pairs leaves a total of 1, so you can win. Its
    largest piece is 1, which heap 1000001 has. The target is 1
    combined with 1, which is 0.
    => Take 1 from heap 1000001, leaving 1000000, which is worth
       0.
    Your opponent faces a heap of 1000000.
    The total is now 0, so they lose.
    """
  expect_sheet("1-3 --heaps 1000001", sheet)
}

test "the whole sheet for Kayles and heaps of a billion" with scenarios {
  sheet = """
    ============================================================
    MATCHSTICK CHEAT SHEET: 0.77
    ============================================================
    On your turn, pick one heap and make one move:
     * Take 1 or 2 matches.
     * Take 1 or 2 matches and split the rest into two heaps.
    Whoever moves last wins.

    -- WHAT EACH HEAP IS WORTH ---------------------------------
    heap |  +0  +1  +2  +3  +4  +5  +6  +7  +8  +9
    -----+----------------------------------------
       0 |   0   1   2   3   1   4   3   2   1   4
      10 |   2   6   4   1   2   7   1   4   3   2
      20 |   1   4   6   7   4   1   2   8   5   4
      30 |   7   2   1   8   6   7   4   1   2   3
      40 |   1   4   7   2   1   8   2   7   4   1
      50 |   2   8   1   4   7   2   1   4   2   7
      60 |   4   1   2   8   1   4   7   2   1   8
      70 |   6   7   4   1   2   8   1   4   7   2
      80 |   1   8   2   7   4   1   2   8   1   4

    Proved to last forever: from heap 71 on, the values repeat
    every 12.
    This sheet covers heaps of any size. For a heap above 89,
    keep subtracting 12 until it is in the table.

    -- HOW TO WIN ----------------------------------------------
    1. Look up each heap's value, and break it into different
       pieces from 1, 2, 4, 8, 16 and so on.
    2. Combine the values: cross out equal pieces in pairs, and
       add up what is left. That is the total. So 5 (4+1) and 6
       (4+2) combine to 3.
    3. If the total is 0, you lose against perfect play. Make
       any move you can, and hope.
    4. Otherwise pick a heap whose value has the total's largest
       piece. Combine its value with the total. That is your
       target.
    5. Try that heap's moves until what you leave of it is worth
       the target. One always is. An empty heap is worth 0. For
       a split, combine the values of both parts. The smaller
       part never has to be above 82.

    -- EXAMPLE -------------------------------------------------
    It is your turn, and you face heaps of 999999999, 5 and
    1000000000.
       Heap 999999999 is worth 8.
       Heap 5 is worth 4.
       Heap 1000000000 is worth 1.
    Crossing out pairs leaves a total of 13 (8+4+1), so you can
    win. Its largest piece is 8, which heap 999999999 has. The
    target is 8 combined with 13, which is 5.
    => Take 2 from heap 999999999 and split the rest into 1 and
       999999996. They are worth 1 and 4, which combine to 5.
    Your opponent faces heaps of 1, 999999996, 5 and 1000000000.
    The total is now 0, so they lose.
    """
  expect_sheet("0.77 --heaps 999999999,5,1000000000", sheet)
}

test "the whole sheet for a list of moves and a huge heap" with scenarios {
  sheet = """
    ============================================================
    MATCHSTICK CHEAT SHEET: 0.54
    ============================================================
    On your turn, pick one heap and make one move:
     * Take 1 match, if that is the whole heap.
     * Take 1 or 2 matches and split the rest into two heaps.
    Whoever moves last wins.

    -- WHAT EACH HEAP IS WORTH ---------------------------------
    heap |  +0  +1  +2  +3  +4  +5  +6  +7  +8  +9
    -----+----------------------------------------
       0 |   0   1   0   1   2   2   2   4   1   1

    Proved to last forever: from heap 3 on, the values repeat
    every 7.
    This sheet covers heaps of any size. For a heap above 9,
    keep subtracting 7 until it is in the table.

    -- HOW TO WIN ----------------------------------------------
    1. Look up each heap's value, and break it into different
       pieces from 1, 2, 4, 8, 16 and so on.
    2. Combine the values: cross out equal pieces in pairs, and
       add up what is left. That is the total. So 5 (4+1) and 6
       (4+2) combine to 3.
    3. If the total is 0, you lose against perfect play. Make
       any move you can, and hope.
    4. Otherwise pick a heap whose value has the total's largest
       piece. Combine its value with the total. That is your
       target.
    5. Find that heap in the list of moves below, and make the
       move that it gives for your target.

    -- WHICH MOVE TO MAKE --------------------------------------
    Each row is a heap, with a move for each target. For a
    target of 0, 0=2 says to take 2 matches, and 0=all says to
    take the whole heap. 0=2/5 says to take 2, and then split 5
    off the rest.
       1: 0=all
       3: 0=1/1
       4: 0=2/1 1=1/1
       5: 0=1/1 1=2/1
       6: 0=2/1 1=1/2
       7: 0=1/3 1=2/2 2=1/2 3=1/1
       8: 0=2/3
       9: 0=1/4
      10: 0=1/1
      11: 0=1/1 1=1/2
      12: 0=1/1 1=1/2
    For a heap above 12, keep subtracting 7 until it is 12 or
    less. Make that row's move on your real heap.

    -- EXAMPLE -------------------------------------------------
    It is your turn, and you face heaps of 123456789 and 2.
       Heap 123456789 is worth 1.
       Heap 2 is worth 0.
    Crossing out pairs leaves a total of 1, so you can win. Its
    largest piece is 1, which heap 123456789 has. The target is
    1 combined with 1, which is 0.
    => Take 2 from heap 123456789 and split the rest into 3 and
       123456784. They are worth 1 and 1, which combine to 0.
    Your opponent faces heaps of 3, 123456784 and 2.
    The total is now 0, so they lose.
    """
  expect_sheet("0.54 --moves --heaps 123456789,2", sheet)
}

test "the whole sheet for a huge heap and a table that is too short for the pattern"
    with scenarios {
  sheet = """
    ============================================================
    MATCHSTICK CHEAT SHEET: 0.156
    ============================================================
    On your turn, pick one heap and make one move:
     * Take 1 or 2 matches, if that is the whole heap.
     * Take 3 matches, if that leaves at least one.
     * Take 2 or 3 matches and split the rest into two heaps.
    Whoever moves last wins.

    -- WHAT EACH HEAP IS WORTH ---------------------------------
    heap |  +0  +1  +2  +3  +4  +5  +6  +7  +8  +9
    -----+----------------------------------------
       0 |   0   1   1   0   2   2   2   4   4   1
      10 |   1   1   3   2   2   4   4   4   6   6
      20 |   6   2   1   1   1   5   7   6   6   8
      30 |   8   1   1   1   2   6   5   5   5   8
      40 |   1   1   2   2  12   5   4   5   6   6
      50 |   1   1   1   4   5   5   6   6   6   1
      60 |   1   1   2   2  11   6   6   6   1   1
      70 |   1   2   2   8   5   5  11   8  11   1
      80 |   2   2  13   5   5   6   6   8   1   1
      90 |   1  13   2   5   5   6   8   1   1   1

    Proved to last forever: from heap 3,479 on, the values
    repeat every 349.
    This sheet covers heaps of up to 99 matches. To print the
    whole pattern, use --table 3827.

    -- HOW TO WIN ----------------------------------------------
    1. Look up each heap's value, and break it into different
       pieces from 1, 2, 4, 8, 16 and so on.
    2. Combine the values: cross out equal pieces in pairs, and
       add up what is left. That is the total. So 5 (4+1) and 6
       (4+2) combine to 3.
    3. If the total is 0, you lose against perfect play. Make
       any move you can, and hope.
    4. Otherwise pick a heap whose value has the total's largest
       piece. Combine its value with the total. That is your
       target.
    5. Try that heap's moves until what you leave of it is worth
       the target. One always is. An empty heap is worth 0. For
       a split, combine the values of both parts.

    -- EXAMPLE -------------------------------------------------
    (This uses values that the sheet doesn't cover.)
    It is your turn, and you face heaps of 987654321 and 40.
       Heap 987654321 is worth 8.
       Heap 40 is worth 1.
    Crossing out pairs leaves a total of 9 (8+1), so you can
    win. Its largest piece is 8, which heap 987654321 has. The
    target is 8 combined with 9, which is 1.
    => Take 2 from heap 987654321 and split the rest into 172
       and 987654147. They are worth 7 and 6, which combine to
       1.
    Your opponent faces heaps of 172, 987654147 and 40.
    The total is now 0, so they lose.
    """
  expect_sheet("0.156 --heaps 987654321,40", sheet)
}

test "the whole sheet for a lost position with a huge heap" with scenarios {
  sheet = """
    ============================================================
    MATCHSTICK CHEAT SHEET: 1,3,4
    ============================================================
    On your turn, pick one heap and make one move:
     * Take 1, 3 or 4 matches.
    Whoever moves last wins.

    -- WHAT EACH HEAP IS WORTH ---------------------------------
    heap |  +0  +1  +2  +3  +4  +5  +6  +7  +8  +9
    -----+----------------------------------------
       0 |   0   1   0   1   2   3   2   0   1   0

    Proved to last forever: from heap 1 on, the values repeat
    every 7.
    This sheet covers heaps of any size. For a heap above 9,
    keep subtracting 7 until it is in the table.

    -- HOW TO WIN ----------------------------------------------
    1. Look up each heap's value, and break it into different
       pieces from 1, 2, 4, 8, 16 and so on.
    2. Combine the values: cross out equal pieces in pairs, and
       add up what is left. That is the total. So 5 (4+1) and 6
       (4+2) combine to 3.
    3. If the total is 0, you lose against perfect play. Make
       any move you can, and hope.
    4. Otherwise pick a heap whose value has the total's largest
       piece. Combine its value with the total. That is your
       target.
    5. Try that heap's moves until what you leave of it is worth
       the target. One always is. An empty heap is worth 0.

    -- EXAMPLE -------------------------------------------------
    It is your turn, and you face heaps of 700000004 and 6.
       Heap 700000004 is worth 2.
       Heap 6 is worth 2.
    The total is 0, so you lose against perfect play.
    """
  expect_sheet("1,3,4 --heaps 700000004,6", sheet)
}
