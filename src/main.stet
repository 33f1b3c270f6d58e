import cli
import io
import system
import ./crew
import ./game { Matches }
import ./grundy
import ./notation
import ./sheet { Sheet }

// Prints a cheat sheet for a game in which players take matches from heaps, and the last to move
// wins.
//
// A RULE is COUNTS or COUNTS:OUTCOMES, and a move may follow any one rule. COUNTS says how many
// matches may be taken, as in 2, 1-3, 1,3,4 or 2+. OUTCOMES lists what may be left:
// - clear: nothing
// - shrink: one heap
// - split: two heaps
// - uneven: two heaps of different sizes
// The default is clear,shrink, and "any" by itself means clear,shrink,split.
//
// A RULE may also be an octal code. Kayles is 1-2:any, or 0.77.
data Options {
  rules: Words,
  up_to: Heap = 30_000,  // work out the values of heaps up to this size
  table: Heap?,          // end the table at this heap
  heaps: Text?,          // work through this position in the example, such as 3,5,7
}

Options is cli.Cli { rules as "RULE", heaps as "--heaps SIZES" }

type Words = List<Text> where it.size > 0
type Heap = Int where 1 <= it <= game.max_matches

fn sheet_text(options: Options) -> Text {
  // The sheet is for the game that was read, and its values and table go as far as was asked.
  claim before Sheet.new(shown, solved, table_end) {
    solved.size > max(options.up_to, options.table else 0)
      and table_end == options.table
      and any notation.parse(words) returned given { words == options.rules and shown == given }
  }

  // The text is that sheet's, and its example is the user's position if there is one.
  claim if succeeds {
    any Sheet.text(_, _, _) returned printed { printed == result }
  }

  claim before Sheet.text(_, _, worked) {
    if options.heaps is some(sizes) {
      any notation.parse_heaps(word) returned given { word == sizes and worked == given }
    } else {
      worked is none
    }
  }

  rules = notation.parse(options.rules)
  position = if options.heaps is some(sizes) { some(notation.parse_heaps(sizes)) } else { none }

  var last: Matches = max(options.up_to, options.table else 0)
  for heap in position else [] { last = max(last, heap) }

  values = crew.values(rules, last)
  Sheet.new(rules, values, options.table).text(options.rules.join(" "), position)
}

fn report(exit_code: u8, message: Str) -> u8 {
  io.report(exit_code, "matchsticks: {system.unquoted_line(message)}")
}

fn main() -> u8 {
  options = cli.read<Options>("matchsticks") catch e { return cli.report(e) }
  text = sheet_text(options) catch e {
    return match e {
      notation.BadWord(bad) => report(2, "can't use \"{bad.word}\": {bad.problem.message}")
      grundy.Overflow(overflow) => report(
        1,
        "the value of heap {overflow.heap} is too large to hold; stop at {overflow.heap - 1}",
      )
    }
  }

  io.write_stdout(text) catch e { return report(3, "the sheet was cut short: {e.text()}") }
  0
}
