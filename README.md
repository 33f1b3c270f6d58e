# Matchstick game cheat sheets

Invent a game in which two players take matches from heaps, perhaps splitting what remains, and the
last to move wins. This command works out its Sprague-Grundy values, and prints a pocket sheet with
a table, directions for combining heaps and a worked example.

    stet build -o tmp/matchsticks
    tmp/matchsticks 1-2:any
    tmp/matchsticks 1,3,4 2:split --heaps 9,14,30
    tmp/matchsticks 0.127 --up-to 100000

## Describing a game
Each rule is `COUNTS` or `COUNTS:OUTCOMES`, and a move may follow any one of them. `COUNTS` says how
many matches may be taken, as in `2`, `1-3`, `1,3,4` or `2+`. `OUTCOMES` lists what may be left:
`clear` (nothing), `shrink` (one heap), `split` (two heaps) or `uneven` (two of different sizes).
The default is `clear,shrink`, and `any` by itself means `clear,shrink,split`. A rule may also be an
octal code.

| Game | Rules |
|-|-|
| Take one to three | `1-3` |
| Kayles | `1-2:any`, or `0.77` |
| Dawson's chess | `1:clear 2 3:any`, or `0.137` |
| Grundy's game | `0:uneven` |
| Lasker's Nim | `1+ 0:split` |

| Option | What it does |
|-|-|
| `--up-to N` | Works out heaps up to N, which is 30,000 unless given, and at most 100,000 |
| `--table N` | Ends the table at heap N. Otherwise it's sized for a pocket |
| `--heaps 3,5,7` | Works through your own position in the example |

The exit code is 1 if a value is above 65,535, 2 for a bad command line, and 3 if the sheet couldn't
be written.

## Speed
On four cores with AVX-512, a game that never settles takes about 0.02 s for 30,000 heaps, and 0.1 s
and 7 MB for 100,000. Values in the thousands take several times as long, and so does a processor
without AVX-512. A game that settles early takes a millisecond or two. It uses up to eight cores, or
fewer if `STET_CORES` says so. `bench/batch.py OLD NEW` compares builds on forty games.

| In src/ | What it does for speed |
|-|-|
| grundy.stet | Works in blocks of heaps, and stops as soon as a pattern is certain |
| reach.stet, missing.stet | Keep the values that moves reach in bit sets |
| ceiling.stet | Bounds the values that a block has to look for |
| splits.stet | Marks a sample of the splits, and sifts the others for what's still missing |
| xors.stet, sieve.stet | Exclusive-or 64 splits at a time with SIMD, to mark or sift them |
| crew.stet | Shares each block among the cores |

## How sure it is
**Proved,** for any game, provided that the computed values are right:
- If a position's total isn't 0, the search behind the example finds a move. That move is legal and
  leaves a total of 0, and every legal reply makes the total something else.
- A pattern that the pattern finder calls certain holds for heaps of every size. This is Guy and
  Smith's periodicity theorem, extended to uneven splits.

**Checked on every run:** each value fits in 16 bits, and a reported pattern holds up to the last
heap that was worked out.

**Only tested:**
- The values themselves, including the SIMD code and the sharing among cores. They are compared
  with plain versions, on generated games and up to heap 20,000, with published values and periods,
  and up to heap 100,000 with checksums from a solver that tried every split.
- Reading the rules, and finding a pattern when there is one.
- The sheet's text. A simulated reader, who has only the printed sheet, follows its steps and wins.
