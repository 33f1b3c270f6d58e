# Matchstick game cheat sheets

Invent a game in which two players take matches from heaps, perhaps splitting what remains, and the
last to move wins. This command works out its Sprague-Grundy values, and prints a pocket sheet with
a table, directions for combining heaps and a worked example.

    stet build -o tmp/matchsticks
    tmp/matchsticks 1-2:any
    tmp/matchsticks 1,3,4 2:split --heaps 9,14,30
    tmp/matchsticks 0.127 --up-to 100000
    tmp/matchsticks 0.77 --moves
    tmp/matchsticks 0.77 --heaps 1000000

## Describing a game
Each rule is `COUNTS` or `COUNTS:OUTCOMES`, and a move may follow any one of them. `COUNTS` says how
many matches may be taken, as in `2`, `1-3`, `1,3,4` or `2+`. `OUTCOMES` lists what may be left:
`clear` (nothing), `shrink` (one heap), `split` (two heaps) or `uneven` (two of different sizes).
The default is `clear,shrink`, and `any` by itself means `clear,shrink,split`. A rule may also be an
octal code. A comma always separates two numbers, so `1-1,500` is 1 or 500. A number with a leading
zero, as in `1,000`, is refused. Whether a split is allowed can depend on the number taken and on
whether the parts are equal, but not on the heap's size.

| Game | Rules |
|-|-|
| Take one to three | `1-3` |
| Kayles | `1-2:any`, or `0.77` |
| Dawson's chess | `1:clear 2 3:any`, or `0.137` |
| Grundy's game | `0:uneven` |
| Lasker's Nim | `1+ 0:split` |

## Options
All rules come before the first option, as in `matchsticks RULE... [options]`. A later word that
isn't an option or its value is refused, so two heaps are `--heaps 4,4` and never `--heaps 4 4`.
Options may come in any order, as `--table 20` or `--table=20`. One that's given twice is refused,
even with the same value.

| Option | What it does |
|-|-|
| `--up-to N` | Works out heaps up to N, which is 30,000 unless given, and at most 100,000 |
| `--table N` | Ends the table at heap N. Otherwise it's sized for a pocket |
| `--heaps 3,5,7` | Works through your own position in the example. Each heap is at most 1,000,000,000, typed with no commas |
| `--moves` | Lists the move to make for each heap and target, so that you needn't try any |

The exit code is 1 if a value is above 65,535, there are too many moves to list or a heap is too
large for the game. It's 2 for a bad command line, and 3 if the sheet or the help couldn't be
written.

## Heaps above 100,000
If `--heaps` has one, values are worked out up to heap 100,000, whatever `--up-to` says. Larger heaps
get theirs from the game's pattern, even if the table is too short to hold it. The pattern has to be
proved to last forever. If it's missing or unproved, the heap is too large for the game, and there's
no sheet.

## The list of moves
With `--moves`, each heap that's worth more than 0 gets a row, with an entry for each target below
its value. The entry is the first that works in this order, then by fewest taken, and then by
smallest part.

| For a target of 3 | The move |
|-|-|
| `3=all` | Take the whole heap |
| `3=2` | Take 2, which may empty the heap |
| `3=2/5` | Take 2, and split 5 off the rest |

If the sheet says to keep subtracting, the last rows stand for larger heaps too, and their entries
work on all of those that the sheet covers. The list runs past the table if it needs to for that: in
`0.54` the table ends at 9, and the list at 12. The example makes the list's move, unless it moves
on a heap that the sheet doesn't cover.

A list that's too long is refused (see Limits). If the table that a sheet suggests has values that
add up to more than 20,000, the sheet says to use it "without --moves". At 20,000 or less, the
list may still be refused if it has to run past the table. A smaller table may not help then:
`1-25000:clear 24999:split --moves` is refused even with `--table 1`.

## Limits
- Values are worked out for 30,000 heaps unless you ask, and for 100,000 at most.
- A heap in `--heaps` can be at most 1,000,000,000. `--table` and a rule's counts stop at 100,000.
- A value can be at most 65,535. Values can grow faster than heaps, so `1+ 1+:split 0:uneven` is
  refused from heap 32,769 on.
- The list of moves can have at most 20,000 entries. A heap has as many as its value, so Nim's list
  can go up to `--table 199`.
- A split that takes tens of thousands of matches can need half a gigabyte (see Speed).
- Values that repeat while climbing, as Nim's do, don't count as a pattern. A game with a count such
  as `2+` never gets a proved pattern, since the theorem needs a largest take. In both cases the sheet
  says how far it looked.

## Speed
On four cores with AVX-512, a game that never settles takes about 0.02 s for 30,000 heaps, and 0.1 s
and 7 MB for 100,000. A processor without AVX-512 takes several times as long, and a game with values
in the thousands can take seconds. A game that settles early takes a millisecond or two. It uses up
to eight cores, or fewer if `STET_CORES` says so. `bench/batch.py OLD NEW` compares builds on forty
games.

**A game with many separate counts that split can take minutes.** Say that a player may take any
prime number of matches below 10,000, with `:any`. On four cores, that took 4 s for the usual 30,000
heaps, and from 74 to 125 s with `--up-to 100000`. Any heap above 100,000 in `--heaps` asks for the
same work, even if it then turns out to be too large for the game.

Memory grows with the size of the values times the number of matches that a split takes.
`1-15000 29000:split` needs 44 MB, and `1-60000 99999:split --up-to 100000` needs 524 MB.

`--moves` adds a few milliseconds to most pocket sheets. On the longest tables of several thousand
games with large counts, it added at most about a quarter of a second, for a list or a refusal.
`0:split --table 40001` was among the slowest. A heap of a billion takes the same time and memory as
one of 100,000.

| In src/ | What it does for speed |
|-|-|
| grundy.stet | Works in blocks of heaps, and stops as soon as a pattern is certain |
| reach.stet, missing.stet | Keep the values that moves reach in bit sets |
| ceiling.stet | Bounds the values that a block has to look for |
| splits.stet, schedule.stet | Mark a sample of the splits, and sift the others for what's still missing |
| xors.stet, sieve.stet | Exclusive-or 64 splits at a time with SIMD, to mark or sift them |
| crew.stet | Shares each block among the cores |
| spans.stet | Rules out the splits that a row in the list of moves can't use, once for each rest |

## How sure it is
The proofs rest on the short definitions in game.stet: which moves a rule allows, and that a heap's
value is the smallest that no move from it reaches.

**Proved,** for any game. The proofs stop at the numbers and moves, before they're printed. Their
other gaps follow the table.

| What | Claims in src/ |
|-|-|
| **Values** | |
| Every value in the table is right, even with SIMD, several cores and the solver's shortcuts. | `crew.values`, `Sheet`, `main.sheet_text` |
| A value above 65,535 never becomes another number. The solver stops at the first such heap, and refuses nothing else. | `crew.values` |
| A pattern that's "proved to last forever" does. This is Guy and Smith's periodicity theorem, extended to uneven splits. | `pattern.forever_is_forever` |
| A sheet covers at least its table, and "keep subtracting" gives the right value for each heap that it covers. | sheet.stet, reader.stet |
| **Winning** | |
| If the sheet covers your heaps and their total isn't 0, its steps find a legal move that makes it 0. You never need a larger "smaller part" than it says. | reader.stet, strategy.stet |
| From a total of 0, no legal move leaves a total of 0. | `strategy.zero_is_lost` |
| **The list of moves** | |
| For each heap that the sheet covers, and each target below its value, the list gives a legal move that leaves the target. | `listed_move_is_right` in reader.stet |
| Each entry is the first that works on all the heaps that its row stands for. | `MoveList.new` |
| The list runs no further past the table than it has to. It's refused if it would have more than 20,000 entries, and only then. | `MoveList.new` |
| If a table's values add up to more than 20,000, any sheet for the game with that table is refused a list. | `move_list.has_room`, `long_table_is_refused` in reader.stet |
| **The example** | |
| Each heap's value is right, up to a billion. | `Solution.value`, `Solution.all_values`, `Sheet.text` |
| Unless the total is 0 already, a move is found that's legal on your real heap and makes it 0. | `strategy.winning_move`, `example.advise` |
| A list of moves doesn't change which heap is moved on. If the sheet covers that heap, the move is the list's, and otherwise it's the usual one. | `example.advise`, `Sheet.list_moves`, `Sheet.text` |
| Values are worked out as far as your heaps, but never past heap 100,000. A larger heap never gets a sheet without a proved pattern, and is never "too large" with one. | `main.sheet_text`, `Sheet.text` |
| **The command** | |
| The game has the moves of your rules and no others, and so does the top of the sheet. Rules that are each allowed are never refused together. | `notation.parse`, `wording.sentences` |
| Your rules are the words before the first option. No option is dropped or made up. | `command_line.options_of` |
| A command line of valid words is refused only if it has no rule, a rule after an option or an option twice. Those are always refused. | `command_line.options_of` |
| Your `--table`, `--heaps` and `--moves` reach the code that makes the sheet. | `main.main`, `main.sheet_text`, `Sheet.new` |
| If the sheet or the help can't be written, the exit code is 3, and never 0. | `main.main` |

What those proofs leave out:
- **Reading what you type.** Understanding each word, and refusing a bad one, is only tested. So is
  passing the words and options to and from `command_line.options_of`.
- **Printing.** No proof says that the right numbers and moves reach the page, or covers the messages
  and the other exit codes. So it's only tested that `--moves` prints the list, and that the example
  prints the move that was proved, for the same position with or without `--moves`.
- **The English.** The sheet's directions are restated as code for the proofs, which don't read the
  printed words.
- **Finding a pattern.** One that lasts forever may be missed or left unproved. A heap above 100,000
  is then too large for the game.
- **Finishing.** They don't show that the program never hangs, or never stops at one of the checks
  below.

**Checked on every run,** so that a slip would stop the program before it printed a sheet:
- Each search result is for the work that the solver asked for, and the values that go to a helper
  carry on from those that it has. The proof of the values relies on both checks.
- A reported pattern holds up to the last heap that was worked out. The proofs about patterns rely
  on that.
- The search found an entry for each target in the list of moves.
- Each index and sum is in range, where the compiler hasn't proved it.

**Only tested:**
- That the solver finishes, and passes those checks. It's compared with plain versions on generated
  games, with and without helpers. The built program is compared on generated games past heap 4,096,
  where its helpers start, and on fixed ones up to heap 100,000. `test/generated.py GAMES SEED` tries
  more, on the build that `PROGRAM` names.
- Reading a single rule, an octal code or a position.
- Telling options and their values from rules, the help, and the messages for a bad command line.
  Tests run generated command lines, with options in any order and in both spellings.
- Finding a pattern when there is one.
- That a heap past the last one worked out gets the very move that a search of it would find first.
  Generated games compare the two, and their whole sheets, with 80 heaps or fewer worked out.
  `test/huge_heaps.py` checks the printed examples for heaps near a billion, and times them. Their
  memory was only measured by hand.
- The printed text, its width and the other exit codes. Tests read the table, the pattern, the
  limits, the moves and the example back from the sheet. A simulated reader, who takes all its
  numbers from the printed sheet, follows the steps and wins.
- The printed list of moves. A simulated reader looks up every target in it on generated games, and
  `test/moves.py` does so on the longest lists, up to heap 100,000. The example's move is compared
  with the printed list's. Whole sheets fix the words that `--moves` adds.
- That a sheet says "without --moves" just if its suggested table is too long, and what a refusal
  advises. Tests follow the sheet's advice on generated games, and the refusal's on one.
- The time that `--moves` adds. `test/waits.py` allows it 3 s, on fixed and generated games with
  large counts. `test/waits.py GAMES SEED` tries more.
- The English of the other directions. On generated games it's compared word for word with a copy
  in sheet.tests, so any rewording fails. That the copy means what the proofs and the simulated
  reader do was checked only by reading it.
