# Notes

## Rules that must always hold
1. Every value on my sheet is the one that the plain definition gives. One that is too large to hold
   stops the program, and is never printed as some other number.
2. The sheet says that a pattern lasts forever only if it does. Otherwise it says how far it looked.
3. If I'm winning in a position that the sheet covers, its advice gives me a legal move that leaves
   my opponent lost.
4. For every heap that the sheet covers, and every target below its value, the list of moves leads me
   to a move that is legal on my real heap and leaves that target. The example never disagrees with
   the list on such a heap.
5. The sheet is for the game and the options that I gave. Rules that make no sense are refused, a word
   after an option never becomes a rule, and no option is silently dropped.
6. A heap above 100,000 gets its value from a proved pattern, or I get no sheet.
7. A heap of a billion takes about as much time and memory as a heap of 100,000.
8. Asking for the moves adds a few seconds at most, whether I get the list or a refusal.
9. A sheet tells me to leave out `--moves` only if the table that it suggests would be refused with it.

## Other rules that a user would notice
The command line and its messages:
- A comma in `--heaps` always separates two heaps, so `--heaps 123,456,789` is three.
- A bare `--` is neither a rule nor an option, and it ends the options. So `1-3 --table 20 --` gets its
  sheet, and a word after that `--` is refused. But `1-3 -- 4` has two rules, since no option came
  before the 4.
- If several heaps are too large for the game, the message names the first. A value above 65,535, or
  too many moves, is reported in its place.
- "Too many moves" says to leave out `--moves`. It also says to use a smaller `--table`, unless the
  table ends at heap 1.
- If the sheet or the help can't be written, the message says that it "was cut short".

The sheet:
- No line is longer than 60 characters. A table with a five-digit value has five columns.
- Values are worked out as far as `--table` and `--heaps` need, even past `--up-to`, but never past
  heap 100,000.
- The table ends with the row that completes the pattern, if that's by heap 199, and otherwise at 99.
  It ends sooner if fewer heaps were worked out.
- The sheet covers heaps past its table only if the table holds the whole pattern. If it doesn't, the
  sheet says which `--table` would.
- An unproved pattern is mentioned only if it comes three times, and its repeats fill a tenth of the
  heaps. It's never used past the last heap that was checked.
- If every heap in the table is worth 0, the example is a lost position.
- A list of moves with no rows has its key, and then "Every heap here is worth 0." on a line of its own.
  It has no "For a heap above…" paragraph, even if the sheet covers larger heaps.
- In the list of moves, each row's heap is padded to four columns by itself, so `10000:` doesn't widen
  `9999:`. The numbers in the "For a heap above…" paragraph have commas.
