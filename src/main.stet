import cli
import io
import system
import ./command_line { Options }
import ./crew
import ./example
import ./game { Matches, max_matches }
import ./grundy
import ./move_list
import ./notation
import ./sheet { Sheet, whole_list_is_right }
import ./solution { Solution }

fn sheet_text(options: Options) -> Text {
  // The sheet is for the game that was read, and its values and table go as far as was asked.
  claim before Sheet.new(solved, table_end) {
    solved.values.size > max(options.up_to, options.table else 0)
      and table_end == options.table
      and any notation.parse(words) returned given {
        words == options.rules and solved.rules == given
      }
  }

  // They go as far as the position's heaps too, but never past heap 100,000.
  claim before Sheet.new(solved, _) {
    solved.values.size <= 100_001
      and if options.heaps is some(sizes) {
        any notation.parse_heaps(word) returned given {
          word == sizes and every heap in given { solved.values.size > min(heap, 100_000) }
        }
      }
  }

  // The text is that sheet's. It has its own list of moves just if that was asked for, and its
  // example is the user's position if there is one.
  claim if succeeds {
    any Sheet.text(_, _, _, _) returned printed { printed == result }
  }

  claim before Sheet.text(shown, _, _, listed) {
    if options.moves {
      any Sheet.list_moves(owner) returned made { owner == shown and listed == made }
    } else {
      listed is none
    }
  }

  claim before Sheet.text(_, _, worked, _) {
    if options.heaps is some(sizes) {
      any notation.parse_heaps(word) returned given { word == sizes and worked == given }
    } else {
      worked is none
    }
  }

  rules = notation.parse(options.rules)
  position = if options.heaps is some(sizes) { some(notation.parse_heaps(sizes)) } else { none }

  var last: Matches = max(options.up_to, options.table else 0)
  if position?.max() is some(largest) { last = max(last, min(largest, max_matches)) }

  values = crew.values(rules, last)
  sheet = Sheet.new(Solution.new(rules, values), options.table)
  list = if options.moves { some(sheet.list_moves()) } else { none }
  proof if options.moves { whole_list_is_right(sheet, sheet.solved.all_values()) }
  sheet.text(options.rules.join(" "), position, list)
}

fn report(exit_code: u8, message: Str) -> u8 {
  io.report(exit_code, "matchsticks: {system.unquoted_line(message)}")
}

// Returns the exit code.
fn print(name: Str, text: Str) -> u8 {
  io.write_stdout(text) catch e { return report(3, "the {name} was cut short: {e.text()}") }
  0
}

fn main() -> u8 {
  // A sheet is only made for a command line that was accepted, and with what it asked for.
  claim before sheet_text(asked) {
    any command_line.read() returned given { asked == given }
  }

  // Lost output always exits with 3. That takes `write_stdout`, since a print doesn't fail. `cli`
  // would only print its own help, which is turned off.
  claim never uses Stdout except [io.write_stdout, cli.read, cli.report]
  claim if io.write_stdout failed _ { result == 3 }
  claim if result == 0 {
    after sheet_text(_) returned made { io.write_stdout(made.bytes) returned _ }
  }

  options = command_line.read() catch e {
    if e.reason is not :help { return cli.report(e) }
    return print("help", "{command_line.help}\n")
  }

  text = sheet_text(options) catch e {
    return match e {
      notation.BadWord(bad) => report(2, "can't use \"{bad.word}\": {bad.problem.message}")
      grundy.Overflow(overflow) => report(
        1,
        "the value of heap {overflow.heap} is too large to hold; stop at {overflow.heap - 1}",
      )
      example.TooLarge(large) => report(
        1,
        "heap {large.heap} is too large for this game, which has no proved pattern; stop at {max_matches}",
      )
      move_list.TooManyMoves(many) => report(
        1,
        "too many moves: the list can hold {move_list.max_entries.with_commas()}; leave out --moves"
          + if many.table_end > 1 { ", or use a smaller --table" } else { "" },
      )
    }
  }

  print("sheet", text)
}
