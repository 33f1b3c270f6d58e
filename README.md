# Matchstick game cheat sheets

Invent a game in which two players take matches from heaps, perhaps splitting what remains, and the
last to move wins. This command works out its Sprague-Grundy values, and prints a pocket sheet with
a table, directions for combining heaps and a worked example.

    stet build -o tmp/matchsticks
    tmp/matchsticks 1-2:any
    tmp/matchsticks 1,3,4 2:split --heaps 9,14,30
    tmp/matchsticks 0.127 --up-to 100000

## Describing a game
Each rule is `COUNTS` or `COUNTS:OUTCOMES`, and a move may follow any one of them. `COUNTS` says how
many matches may be taken, as in `2`, `1-3`, `1,3,4` or `2+`. `OUTCOMES` lists what may be left:
`clear` (nothing), `shrink` (one heap), `split` (two heaps) or `uneven` (two of different sizes).
The default is `clear,shrink`, and `any` by itself means `clear,shrink,split`. A rule may also be an
octal code.

| Game | Rules |
|-|-|
| Take one to three | `1-3` |
| Kayles | `1-2:any`, or `0.77` |
| Dawson's chess | `1:clear 2 3:any`, or `0.137` |
| Grundy's game | `0:uneven` |
| Lasker's Nim | `1+ 0:split` |

| Option | What it does |
|-|-|
| `--up-to N` | Works out heaps up to N, which is 30,000 unless given, and at most 100,000 |
| `--table N` | Ends the table at heap N. Otherwise it's sized for a pocket |
| `--heaps 3,5,7` | Works through your own position in the example |

30,000 heaps take about a tenth of a second, and 100,000 a second or two. The exit code is 1 if a
value is above 65,535, 2 for a bad command line, and 3 if the sheet couldn't be written.

## How sure it is
**Proved,** for any game, provided that the computed values are right:
- If a position's total isn't 0, the search behind the example finds a move. That move is legal and
  leaves a total of 0, and every legal reply makes the total something else.
- A pattern that the pattern finder calls certain holds for heaps of every size. This is Guy and
  Smith's periodicity theorem, extended to uneven splits.

**Checked on every run:** each value fits in 16 bits, and a reported pattern holds up to the last
heap that was worked out.

**Only tested:**
- The values themselves, including the SIMD code in src/xors.stet. They are compared with plain
  versions, on generated games and up to heap 20,000, and with published values and periods.
- Reading the rules, and finding a pattern when there is one.
- The sheet's text. A simulated reader, who has only the printed sheet, follows its steps and wins.
