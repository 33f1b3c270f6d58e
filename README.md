# Matchstick game cheat sheets

Invent a game in which two players take matches from heaps, perhaps splitting what remains, and the
last to move wins. This command prints a pocket sheet that tells you how to play it perfectly.

The sheet gives each size of heap a **value**, which is its Sprague-Grundy value. That's the smallest
number, from 0 up, that isn't the value of anything that one move can leave of the heap. The values of
several heaps combine, by exclusive-or, into a **total**. If the total is 0 on your turn, you lose
against perfect play. Otherwise you win by making it 0, which means bringing one heap down to the right
value. That value is your **target**.

## A first sheet
Build the program, and ask about the game in which a player takes one to three matches. Here it's your
turn, with heaps of 5 and 7.

    stet build -o tmp/matchsticks
    tmp/matchsticks 1-3 --heaps 5,7

It prints this:

    ============================================================
    MATCHSTICK CHEAT SHEET: 1-3
    ============================================================
    On your turn, pick one heap and make one move:
     * Take 1 to 3 matches.
    Whoever moves last wins.

    -- WHAT EACH HEAP IS WORTH ---------------------------------
    heap |  +0  +1  +2  +3  +4  +5  +6  +7  +8  +9
    -----+----------------------------------------
       0 |   0   1   2   3   0   1   2   3   0   1

    Proved to last forever: from heap 1 on, the values repeat
    every 4.
    This sheet covers heaps of any size. For a heap above 9,
    keep subtracting 4 until it is in the table.

    -- HOW TO WIN ----------------------------------------------
    1. Look up each heap's value, and break it into different
       pieces from 1, 2, 4, 8, 16 and so on.
    2. Combine the values: cross out equal pieces in pairs, and
       add up what is left. That is the total. So 5 (4+1) and 6
       (4+2) combine to 3.
    3. If the total is 0, you lose against perfect play. Make
       any move you can, and hope.
    4. Otherwise pick a heap whose value has the total's largest
       piece. Combine its value with the total. That is your
       target.
    5. Try that heap's moves until what you leave of it is worth
       the target. One always is. An empty heap is worth 0.

    -- EXAMPLE -------------------------------------------------
    It is your turn, and you face heaps of 5 and 7.
       Heap 5 is worth 1.
       Heap 7 is worth 3 (2+1).
    Crossing out pairs leaves a total of 2, so you can win. Its
    largest piece is 2, which heap 7 has. The target is 3
    combined with 2, which is 1.
    => Take 2 from heap 7, leaving 5, which is worth 1.
    Your opponent faces heaps of 5 and 5.
    The total is now 0, so they lose.

To read a move from it, look up your heaps in the table. Heap 5 is in row 0 under +5, and is worth 1.
Heap 7 is worth 3, or 2+1. The two 1s cross out, so the total is 2. Heap 7 has that piece, and its value
combined with the total gives a target of 1. Now try its moves in the table. Taking one match leaves 6,
which is worth 2, but taking two leaves 5, which is worth 1. So take two.

## Describing a game
Each rule is `COUNTS` or `COUNTS:OUTCOMES`, and a move may follow any one of them. `COUNTS` says how
many matches may be taken, as in `2`, `1-3`, `1,3,4` or `2+`. `OUTCOMES` lists what may be left:
`clear` (nothing), `shrink` (one heap), `split` (two heaps) or `uneven` (two of different sizes).
The default is `clear,shrink`, and `any` by itself means `clear,shrink,split`. A rule may also be an
octal code. A comma always separates two numbers, so `1-1,500` is 1 or 500. A number with a leading
zero, as in `1,000`, is refused. Whether a split is allowed can depend on the number taken and on
whether the parts are equal, but not on the heap's size.

| Game | Rules |
|-|-|
| Take one to three | `1-3` |
| Kayles | `1-2:any`, or `0.77` |
| Dawson's chess | `1:clear 2 3:any`, or `0.137` |
| Grundy's game | `0:uneven` |
| Lasker's Nim | `1+ 0:split` |

## Options
All rules come before the first option, as in `matchsticks RULE... [options]`. A later word that
isn't an option or its value is refused, so two heaps are `--heaps 4,4` and never `--heaps 4 4`.
Options may come in any order, as `--table 20` or `--table=20`. One that's given twice is refused,
even with the same value.

| Option | What it does |
|-|-|
| `--up-to N` | Works out heaps up to N, which is 30,000 unless given, and at most 100,000 |
| `--table N` | Ends the table at heap N. Otherwise it's sized for a pocket |
| `--heaps 3,5,7` | Works through your own position in the example. Each heap is at most 1,000,000,000, typed with no commas |
| `--moves` | Lists the move to make for each heap and target, so that you needn't try any |
| `-h`, `--help` | Prints the help |

The exit code is 1 if a value is above 65,535, there are too many moves to list or a heap is too
large for the game. It's 2 for a bad command line, and 3 if the sheet or the help couldn't be
written.

### Heaps above 100,000
If `--heaps` has one, values are worked out up to heap 100,000, whatever `--up-to` says. Larger heaps
get theirs from the game's repeating pattern, even if the table is too short to hold it. The pattern has
to be proved to last forever. If it's missing or unproved, even in a game as easy as `1-50000`, the heap
is too large for the game, and there's no sheet.

### The list of moves
With `--moves`, each heap that's worth more than 0 gets a row, with an entry for each target below
its value. The entry is the first that works in this order, then by fewest taken, and then by
smallest part.

| For a target of 3 | The move |
|-|-|
| `3=all` | Take the whole heap |
| `3=2` | Take 2, which may empty the heap |
| `3=2/5` | Take 2, and split 5 off the rest |

If the sheet says to keep subtracting, the last rows stand for larger heaps too, and their entries
work on all of those that the sheet covers. The list runs past the table if it needs to for that: in
`0.54` the table ends at 9, and the list at 12. The example makes the list's move if the sheet covers
the heap that it moves on, even if it doesn't cover the position's other heaps.

A list that's too long is refused (see Limits). A sheet that suggests a longer table says to use it
"without --moves" just if that table's values add up to more than 20,000. At 20,000 or less, the
list may still be refused if it has to run past the table. A smaller table may not help then:
`1-25000:clear 24999:split --moves` is refused even with `--table 1`.

## Limits
- Values are worked out for 30,000 heaps unless you ask, and for 100,000 at most.
- A heap in `--heaps` can be at most 1,000,000,000. `--table` and a rule's counts stop at 100,000.
- A value can be at most 65,535. Values can grow faster than heaps, so `1+ 1+:split 0:uneven` is
  refused from heap 32,769 on.
- The list of moves can have at most 20,000 entries. A heap has as many as its value, so the list for
  Nim, `1+`, can go up to `--table 199`.
- Values that repeat while climbing, as Nim's do, don't count as a pattern. A game with a count such
  as `2+` never gets a proved pattern, since the proof needs a largest take. In both cases the sheet
  says how far it looked.

## Time and memory
On four cores with AVX-512, a game that never settles into a pattern takes about 0.02 s for 30,000
heaps, and 0.1 s and 7 MB for 100,000. A processor without AVX-512 takes several times as long, and a
game with values in the thousands can take seconds. A game that settles early takes a millisecond or
two. The program uses up to eight cores, or fewer if `STET_CORES` says so.

**A game with many separate counts that split can take minutes.** Say that a player may take any
prime number of matches below 10,000, with `:any`. On four cores, that took 4 s for the usual 30,000
heaps, and from 74 to 125 s with `--up-to 100000`. Any heap above 100,000 in `--heaps` asks for the
same work, even if it then turns out to be too large for the game.

**A split that takes tens of thousands of matches can need half a gigabyte.** Memory grows with the
size of the values times the number of matches that a split takes. `1-15000 29000:split` needs 44 MB,
and `1-60000 99999:split --up-to 100000` needs 524 MB.

`--moves` adds a few milliseconds to most pocket sheets. On the longest tables of several thousand
games with large counts, it added at most about a quarter of a second, for a list or a refusal.
`0:split --table 40001` was among the slowest. A heap of a billion takes the same time and memory as
one of 100,000.

## What is proved, and what is only tested
**These are proved** for any game, from the short definitions of a move and a value in src/game.stet.
The proofs stop at the numbers and moves, before they're printed.
- Every value is right, in the table, by "keep subtracting" and in the example. The solver stops at the
  first value above 65,535, and refuses nothing else.
- A pattern that's "proved to last forever" does. A heap above 100,000 never gets a sheet without one,
  and is never "too large" with one.
- If the sheet covers your heaps and their total isn't 0, its steps find a legal move that makes it 0.
  The example finds one for your real heaps. From a total of 0, no legal move leaves a total of 0.
- The list gives a legal move for each covered heap and each target below its value, and the example
  agrees with it. Each entry is the first that works on all the heaps that its row stands for, and the
  list ends as soon as it can. It's refused just if it would have more than 20,000 entries.
- Once each word has been read, the game has the moves of your rules and no others, and no option is
  dropped or made up. If the sheet or the help can't be written, the exit code is 3.

**Some things are checked on every run,** so that a slip would stop the program before it printed a
sheet. The proofs rely on checks that each search result is for the work that was asked for, that a
helper core's values carry on from those that it has, and that a pattern holds as far as the last heap.
The program also checks that the list has an entry for each target, and any index or sum that the
compiler hasn't proved to be in range.

**The rest is only tested,** mostly on generated games and against slow, plain versions.
- No proof says that the program finishes, or that it passes those checks.
- Reading or refusing each word that you type is only tested. So is telling options from rules, and
  passing them to and from the proved code.
- Finding a pattern is only tested. One that lasts forever may be missed or left unproved, and a heap
  above 100,000 is then too large for the game.
- Printing is only tested. That includes whether the right numbers and moves reach the page, whether
  `--moves` prints the list and keeps the example's position, the sheet's width, the advice about
  `--table` and `--moves`, the help, the messages and the other exit codes.
- The proofs restate the sheet's directions as code, and don't read the English. Tests hold it to a
  copy, word for word, and a simulated reader follows the printed numbers and wins. That the copy means
  what the proofs and that reader do was checked only by reading it.
- It's only tested that a heap above 100,000 gets the very move that a search would find first, on
  small games that stand in for such heaps.
- The time for `--moves` and for a heap of a billion is only tested. Memory was only measured by hand.

## Working on the program
These two commands are the checks that a change has to pass. The second takes a minute or two.

    stet prove --thorough
    stet test --thorough --scripts

Between edits, `stet test --fix` runs the quick tests. Keep `--thorough` with `--scripts`, since the
scripts otherwise get a far slower build, which can miss their time limits. NOTES.md has the rules that
must always hold.

| In src/ | What it does |
|-|-|
| main.stet | Goes from the options to a sheet, and chooses the messages and exit codes |
| command_line.stet, notation.stet | Read the options, the rules and a position |
| game.stet | Defines moves and values, for the code and for the proofs |
| grundy.stet | Works out values in blocks of heaps, and stops as soon as a pattern is certain |
| reach.stet, missing.stet | Keep the values that moves reach in bit sets |
| ceiling.stet | Bounds the values that a block has to look for |
| splits.stet, schedule.stet | Mark a sample of the splits, and sift the others for what's still missing |
| xors.stet, sieve.stet | Exclusive-or 64 splits at a time with SIMD, to mark or sift them |
| crew.stet | Shares each block among the cores |
| model.stet, proofs/ | Prove the solver right |
| pattern.stet, periodicity.stet | Find a pattern, and prove that it lasts, by Guy and Smith's theorem |
| solution.stet | Holds a solved game, and gives values to heaps of up to a billion |
| strategy.stet, example.stet | Find a winning move, and work through a position |
| move_list.stet, entries.stet, spans.stet | Make the list of moves, find each row's entries, and rule out splits quickly |
| sheet.stet, sections/ | Decide which heaps the sheet covers, and lay out each section |
| reader.stet | Proves what the sheet promises to someone who follows it |
| wording.stet, page.stet | Put the rules in English, and wrap text |

A file's tests are beside it, in a .tests file of the same name. Those in src/whole_sheets/ compare
whole sheets. src/plain.tests has the plain versions, and src/printed.tests reads a sheet back. The
plain versions, the spec functions and the tests' copies of the sheet's words are separate from the
code on purpose, so that one slip can't change both.

The scripts in test/ run the built program at full size, with the helpers in test/program.py.
`test/generated.py GAMES SEED` tries more games against a plain solver, and `test/waits.py GAMES SEED`
times `--moves` on more. Both use the build that `PROGRAM` names. `bench/batch.py OLD NEW` compares the
speed of two builds on forty games.
