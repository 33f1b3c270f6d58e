// These tests type command lines at the real main, on a simulated machine.
import server/scenarios { CommandResult, run_command }
import ./main { result_of, with_tool }

test "a bad command line prints no sheet" with scenarios {
  with_tool(() => {
    expect run_command("1 3-2") == CommandResult {
      exit_code: 2,
      stderr: "matchsticks: can't use \"3-2\": a range has to start with its smaller count\n",
    }

    expect run_command("1,000") == CommandResult {
      exit_code: 2,
      stderr: "matchsticks: can't use \"1,000\": a count can't start with 0: write 1000 with no comma,"
        + " and a code as 0.77\n",
    }

    for line in ["", "1 --up-to 0", "1 --up-to 100001", "1 --table 0", "1 --heaps 3,x"] {
      result = run_command(line)
      expect result.exit_code == 2 and result.stdout == ""
    }
  })
}

test "a heap above a billion is refused, as is any other number above 100,000" with scenarios {
  with_tool(() => {
    expect run_command("1-3 --heaps 1000000001") == CommandResult {
      exit_code: 2,
      stderr: "matchsticks: can't use \"1000000001\": expected sizes such as 3,5,7, each from 1 to"
        + " 1000000000\n",
    }

    for line in ["100001", "1 --up-to 100001", "1 --table 100001"] {
      expect run_command("{line} --heaps 100001").exit_code == 2
    }

    expect run_command("--help").stdout.contains("3,5,7 (each 1 to 1000000000)\n")
  })
}

test "--moves takes no value" with scenarios {
  line = each("1-3 --moves=4", "1-3 --moves=true", "1-3 --moves=false", "1-3 --moves=")
  with_tool(() => {
    result = run_command(line)
    expect result.exit_code == 2 and result.stdout == ""
  })
}

fn refusal(message: Str) -> CommandResult {
  CommandResult { exit_code: 2, stderr: "matchsticks: {message} (see --help)\n" }
}

fn misplaced(word: Str) -> CommandResult {
  refusal(
    "can't use \"{word}\": rules come before options, and heaps are written as in --heaps 3,5,7"
  )
}

test "a word after an option isn't taken for a rule" with scenarios {
  with_tool(() => {
    expect run_command("1-3 --heaps 4 4") == misplaced("4")
    expect run_command("1-3 --up-to=50 7") == misplaced("7")
    expect run_command("--table 20 1-3") == misplaced("1-3")
    expect run_command("1 --heaps 3 5 7") == misplaced("5")
    expect run_command("1 --heaps 3 -- 5") == misplaced("5")
    expect run_command("1-3 --moves 4") == misplaced("4")
  })
}

fn repeated(name: Str) -> CommandResult { refusal("{name} was given twice") }

test "an option that's given twice is refused" with scenarios {
  with_tool(() => {
    expect run_command("1-3 --heaps 5 --heaps 5") == repeated("--heaps")
    expect run_command("1-3 --table 20 --up-to 50 --table=30") == repeated("--table")
    expect run_command("1-3 --up-to=30000 --up-to=30000") == repeated("--up-to")
    expect run_command("1-3 --moves --moves") == repeated("--moves")
  })
}

test "the help gives the order, wherever it's asked for" with scenarios {
  line = each(
    "--help",
    "-h 1-3",
    "1-3 --help 4",
    "1-3 --heaps 4 4 --help",
    "--table x 1-3 -h",
    "1-3 --heaps 5 --heaps 5 --help",
    "1-3 --moves --moves --help",
  )
  with_tool(() => {
    result = run_command(line)
    expect result == CommandResult { stdout: "{help}\n" }
    expect result.stdout.starts_with("usage: matchsticks RULE... [options]\n")
    expect result.stdout.contains("rules come before options")
    expect result.stdout.contains("\n  --moves ")
  })
}

test "a command line needs a rule" with scenarios {
  line = each("", "--", "--table 20", "--heaps 1-3")
  with_tool(() => {
    expect run_command(line) == refusal("too few arguments for RULE...: expected at least 1")
  })
}

test "a bare -- is neither a rule nor an option" with scenarios {
  with_tool(() => {
    expect run_command("-- 1 3") == run_command("1 3")
    expect run_command("1 3 --table 20 --") == run_command("1 3 --table 20")
  })
}

// One thing that a user types. An option's value is joined to it by "=", or is the next word.
type Typed = word(Word) | option(Name, value: Small, is_joined: Bool) | moves
type Small = Int where 1 <= it <= 30

table Word | text: Str {
  count    | "4"
  range    | "1-3"
  list     | "5,7"
  code     | "0.33"  // It has no split, so that every game here is quick to solve.
}

table Name | text: Str {
  up_to    | "--up-to"
  table    | "--table"
  heaps    | "--heaps"
}

fn line_of(typed: [Typed]) -> Text {
  typed
    .map(item => match item {
      :word(word) => "{word.text}"
      :option(name, value, is_joined) => "{name.text}{if is_joined { "=" } else { " " }}{value}"
      :moves => "--moves"
    })
    .join(" ")
}

fn words_of(typed: [Typed]) -> List<Text> {
  typed.filter_map(item => if item is :word(word) { some("{word.text}") } else { none })
}

fn values_of(typed: [Typed], name: Name) -> List<Small> {
  typed.filter_map(item => match item {
    :option(given, value, _) if given == name => some(value)
    else => none
  })
}

// What the program may answer. If a line has several mistakes, it may report any of them.
fn right_answers(first_rule: Str, rest: [Typed]) -> List<CommandResult> {
  first_option = rest.find_where(item => item is not :word(_)) else rest.size
  var refusals = List<CommandResult>()
  if words_of(rest[first_option..]).first() is some(word) { refusals.push(misplaced(word)) }
  for name in Name.all {
    if values_of(rest, name).size > 1 { refusals.push(repeated(name.text)) }
  }

  if rest.count(item => item is :moves) > 1 { refusals.push(repeated("--moves")) }
  if not refusals.is_empty() { return refusals }

  var options = Options { rules: ["{first_rule}"], moves: rest.has(:moves) }
  options.rules.append(words_of(rest[..first_option]))
  for value in values_of(rest, :up_to) { options.up_to = value }
  for value in values_of(rest, :table) { options.table = value }
  for value in values_of(rest, :heaps) { options.heaps = "{value}" }
  [result_of(options)]
}

type Line = List<Typed> where it.size <= 5

test "a command line gets the sheet that it asks for, or is refused" (rest: Line) with scenarios {
  answers = right_answers("1", rest)
  with_tool(() => { expect answers.has(run_command("1 {line_of(rest)}")) })
}
