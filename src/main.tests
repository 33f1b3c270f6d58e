// These tests run the real main on a simulated machine.
import system { FakeEnv, FakeLog, FakeStdout }
import server/scenarios { CommandResult, run_command }

pub fn with_tool(scene: fn()) { scenarios.run(main, autostart: false, scene) }

// What the program prints for these options, with no command line to read.
pub fn result_of(options: Options) -> CommandResult {
  CommandResult { stdout: sheet_text(options) }
}

test "a game's sheet is printed" with scenarios {
  with_tool(() => {
    result = run_command("1-3 --up-to 50")
    expect result.exit_code == 0 and result.stderr == ""
    expect result.stdout.contains("   0 |   0   1   2   3   0   1   2   3   0   1\n")
  })
}

test "values are worked out as far as the table needs" with scenarios {
  with_tool(() => {
    expect run_command("1+ --up-to 5 --table 21").stdout.contains("  20 |  20  21\n")
  })
}

test "the example can be the user's own position, even past the table" with scenarios {
  with_tool(() => {
    sheet = run_command("1+ --up-to 5 --heaps 2,150").stdout
    expect sheet.contains("(This uses values that the sheet doesn't cover.)")
    expect sheet.contains("=> Take 148 from heap 150, leaving 2, which is worth 2.")
  })
}

test "a long rule or a large value stays in the sheet's column" with scenarios {
  primes = "2,3,5,7,11,13,17,19,23,29,31,37,41,43,47,53,59,61,67,71,73,79,83,89,97"
  line = each(primes, "1+ --table 10000", "1+ --heaps 65535")
  with_tool(() => {
    result = run_command("{line} --up-to 100")
    expect result.exit_code == 0
    expect result.stdout.lines().first_where(row => row.size > 60) is none
  })
}

test "a value that's too large prints no sheet" with scenarios {
  with_tool(() => {
    expect run_command("1+ --heaps 3,70000") == CommandResult {
      exit_code: 1,
      stderr: "matchsticks: the value of heap 65536 is too large to hold; stop at 65535\n",
    }
  })
}

fn too_many_moves(advice: Str) -> CommandResult {
  CommandResult {
    exit_code: 1,
    stderr: "matchsticks: too many moves: the list can hold 20,000; {advice}\n",
  }
}

test "a list of moves that's too long prints no sheet" with scenarios {
  with_tool(() => {
    for line in ["1+ --table 200 --moves", "0.156 --moves --table 3827"] {
      expect run_command(line) == too_many_moves("leave out --moves, or use a smaller --table")
    }

    expect run_command("1+ --table 65536 --moves") == run_command("1+ --table 65536")
  })
}

test "no smaller table is suggested than one that ends at heap 1" with scenarios {
  with_tool(() => {
    expect run_command("1-25000:clear 24999:split --moves --table 1")
      == too_many_moves("leave out --moves")
  })
}

// This game's list has to run past 20,000 entries, even from the shortest table.
test "a refusal's advice is something that I can do" with scenarios {
  game = "1-25000:clear 24999:split"
  end = each(1, 2, 3, 9, 20_001)
  with_tool(() => {
    advice = run_command("{game} --table {end} --moves").stderr
    expect advice.contains("leave out --moves")
    expect run_command("{game} --table {end}").exit_code == 0
    expect advice.contains("smaller") == (run_command("{game} --table {end - 1}").exit_code == 0)
  })
}

fn too_large(heap: Int) -> CommandResult {
  CommandResult {
    exit_code: 1,
    stderr: "matchsticks: heap {heap} is too large for this game, which has no proved pattern;"
      + " stop at 100000\n",
  }
}

test "a heap above 100,000 gets no sheet if the game has no pattern" with scenarios {
  with_tool(() => {
    expect run_command("100000 --heaps 3,100001") == too_large(100_001)
  })
}

// In the first game, heap 100,001 is the first that's worth more than 0. The second's pattern
// lasts.
test "a heap above 100,000 gets no sheet if the pattern isn't proved" with scenarios {
  rules = each("100000:shrink", "1-2 1+:clear")
  options = each("", "--moves")
  with_tool(() => {
    expect run_command("{rules} --heaps 100000,100002,100001 {options}") == too_large(100_002)
    expect run_command("{rules} --heaps 100000 {options}").exit_code == 0
  })
}

test "a large value, or too many moves, is reported before a heap that's too large" with scenarios {
  line = each("1+", "1+:clear --table 20001 --moves")
  with_tool(() => {
    result = run_command("{line} --heaps 1000000000")
    expect result.exit_code == 1 and result == run_command("{line} --heaps 100000")
  })
}

test "a sheet that can't be written exits with 3"
    with Env = FakeEnv { arguments: ["1-3"] },
      Stdout, Console = FakeStdout.new(),
      Log = FakeLog.new() {
  Stdout.write_unbuffered.answer_next(each(:failed(:full), :failed(:closed), :torn(100)))
  expect main() == 3
  expect Log.lines is [line] and line.starts_with("matchsticks: the sheet was cut short: ")
}

test "help that can't be written exits with 3"
    with Env = FakeEnv { arguments: [each("--help", "-h")] },
      Stdout, Console = FakeStdout.new(),
      Log = FakeLog.new() {
  Stdout.write_unbuffered.answer_next(each(:failed(:full), :failed(:closed), :torn(100)))
  expect main() == 3
  expect Log.lines is [line] and line.starts_with("matchsticks: the help was cut short: ")
}
