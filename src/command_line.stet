// Reads the command line, which is a game's rules and then any options.
import cli
import system
import ./game { max_heap_size, max_matches }

const usual_up_to = 30_000

// The help that cli makes would put the options first, and say that each can be repeated.
pub const help: Text = """
  usage: matchsticks RULE... [options]
  Prints a cheat sheet for a game in which players take matches from heaps, and the last to move
  wins.

  A RULE is COUNTS or COUNTS:OUTCOMES, and a move may follow any one rule. COUNTS says how many
  matches may be taken, as in 2, 1-3, 1,3,4 or 2+. OUTCOMES lists what may be left:
  - clear: nothing
  - shrink: one heap
  - split: two heaps
  - uneven: two heaps of different sizes
  The default is clear,shrink, and "any" by itself means clear,shrink,split.

  A RULE may also be an octal code. Kayles is 1-2:any, or 0.77.

  All rules come before options. The options may come in any order, each at most once:
    --up-to N      work out the values of heaps up to this size (1 to {max_matches}) ({usual_up_to} by default)
    --table N      end the table at this heap (1 to {max_matches})
    --heaps SIZES  work through this position in the example, such as 3,5,7 (each 1 to {max_heap_size})
    --moves        list the move to make for each heap and target
    -h, --help
  """

// The heap at which `--up-to` or `--table` stops.
pub type LastHeap = Int where 1 <= it <= max_matches

pub data Options {
  rules: List<Text>,
  up_to: LastHeap = usual_up_to,
  table: LastHeap? = none,
  heaps: Text? = none,
  moves: Bool = false,
}

// A list keeps the order that the arguments were typed in, which a field for each would lose.
data CommandLine { arguments: List<Argument> }
type Argument = rule(Text) | up_to(LastHeap) | table(LastHeap) | heaps(Text) | moves

CommandLine is cli.Cli
Argument is cli.Cli { rule as "RULE", heaps as "--heaps SIZES" }

fn Argument.option_name(self) -> Str? {
  match self {
    :rule(_) => none
    :up_to(_) => "--up-to"
    :table(_) => "--table"
    :heaps(_) => "--heaps"
    :moves => "--moves"
  }
}

type Mistake = no_rules | misplaced(word: Text) | repeated(name: Text)

fn Mistake.message(self) -> Text {
  match self {
    :no_rules => "too few arguments for RULE...: expected at least 1"
    :misplaced(word) =>
      "can't use \"{word}\": rules come before options, and heaps are written as in --heaps 3,5,7"
    :repeated(name) => "{name} was given twice"
  }
}

// A request for help fails too, with the reason `:help`.
pub fn read() -> Options {
  line = cli.read<CommandLine>("matchsticks", prints_help: false)
  options_of(line.arguments) catch mistake {
    fail cli.invalid("matchsticks", system.unquoted_line(mistake.message()))
  }
}

// One rule or more, and then options, each at most once.
spec fn is_well_formed(arguments: [Argument]) -> Bool {
  arguments.first() is some(:rule(_)) and every later in 0..arguments.size {
    every earlier in 0..later {
      match arguments[later] {
        :rule(_) => arguments[earlier] is :rule(_)
        :up_to(_) => arguments[earlier] is not :up_to(_)
        :table(_) => arguments[earlier] is not :table(_)
        :heaps(_) => arguments[earlier] is not :heaps(_)
        :moves => arguments[earlier] is not :moves
      }
    }
  }
}

fn options_of(arguments: [Argument]) -> Options {
  claim succeeds == is_well_formed(arguments)

  // The rules are the words before the first option, and no others.
  claim if succeeds {
    result.rules.size == (arguments.find_where(given => given is not :rule(_)) else arguments.size)
      and every at, word in result.rules { arguments[at] == :rule(word) }
  }

  // No option is dropped.
  claim if succeeds {
    every argument in arguments {
      match argument {
        :rule(_) => true
        :up_to(heap) => result.up_to == heap
        :table(heap) => result.table == heap
        :heaps(sizes) => result.heaps == sizes
        :moves => result.moves
      }
    }
  }

  // No option is made up.
  claim if succeeds {
    (result.up_to == usual_up_to or arguments.has(:up_to(result.up_to)))
      and (if result.table is some(heap) { arguments.has(:table(heap)) })
      and (if result.heaps is some(sizes) { arguments.has(:heaps(sizes)) })
      and (if result.moves { arguments.has(:moves) })
  }

  var options = Options { rules: [] }
  for at, argument in arguments {
    // cli's `reject_repeats` would stop before it came to a later --help.
    if argument.option_name() is some(name)
        and arguments[..at].any(earlier => earlier.option_name() == name) {
      fail Mistake.repeated(name)
    }

    match argument {
      :rule(word) if at == options.rules.size => options.rules.push(word)
      :rule(word) => fail Mistake.misplaced(word)
      :up_to(heap) => options.up_to = heap
      :table(heap) => options.table = heap
      :heaps(sizes) => options.heaps = sizes
      :moves => options.moves = true
    }
  }

  if options.rules.is_empty() { fail Mistake.no_rules }
  options
}
