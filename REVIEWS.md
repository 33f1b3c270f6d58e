# Reviews

## 2027-01-07, at 45615bc
**No bug found.**

### What was tried
- About 3,200 random command lines, against a plain solver written for this review. Each sheet was
  read back: the table, the pattern, "keep subtracting", the list of moves and the example. About 270
  examples moved on a heap above 100,000, and each made the list's move or a search's first, as it
  should.
- Five long tables, of 30,000 to 100,000 heaps, against plain solvers. All matched.
- About 4,300 random games with counts of up to 100,000, on one or two cores, for panics and time.
  None panicked, and the slowest took 4.5 s.
- Each limit from both sides, 60,001 heaps in a position, about 75 odd rules and options, a full disk,
  a closed output, and odd values of `STET_CORES`.
- A heap of 999,999,999 against one of 100,000, in 17 games, with and without `--moves`. The times
  were the same.

### For the owner to decide
1. **A game with a thousand or more separate counts that split can take minutes.** README.md says
   "seconds". Take "any prime number of matches, and split the rest if you like":

       matchsticks $(seq 2 10000 | factor | awk 'NF==2{print $2}' | paste -sd,):any --heaps 100000

   That took 99 s on four cores. With the primes up to 100,000, a table up to heap 100,000 was
   stopped after 8 minutes, and had printed nothing. The usual 30,000 heaps took 12 s. A plain C
   solver on one core took 61 s, 190 s and 6 s, so it isn't clear that seconds would do, and this
   isn't counted as a bug. Any heap above 100,000 in `--heaps` asks for the same work.
2. **Some easy games are "too large" above heap 100,000.** `1-49999 --heaps 999999999` gets its sheet,
   but `1-50000` exits with 1, since its pattern can't be proved within 100,000 heaps. So do `33334`
   (though not `33333`) and `1+:clear`, in which every heap is worth 1. No wrong answer is given. This
   goes with the open question in NOTES.md.
3. **A heap that's typed with commas can be read as several.** `1-3 --heaps 123,456,789` works through
   heaps of 123, 456 and 789, while `--heaps 1,000,000` is refused. README.md warns of it, and the
   example names the three heaps. It's an easier slip now that a heap can have ten digits.

Too small to hurt: `--help` to a full disk exits with 101, which README.md doesn't list. And
`1-3 -- 4` takes 4 as a rule, since a word after `--` is refused only once an option has come.

## 2027-01-07, a second review, at b7edd97
**One bug found.** No sheet gave a wrong answer.

### Bug: `--moves` can take minutes on the table that the sheet itself suggests
The sheet for `10000+:split` says "To print the whole pattern, use --table 20003". Do that, and ask
for the moves:

    matchsticks 10000+:split --table 20003 --moves

- **What it should do:** print the sheet in a second or so. The game has one rule and the usual
  30,000 heaps, and its list has about 10,000 entries, which is half the limit. README.md says that
  the slowest lists that were tried "add under a second". With `--table 20002` it takes 0.2 s, and a
  short C program on one core worked out the values and the very same rows in 0.6 s.
- **What it did:** printed nothing for **430 s**, and then the right sheet.

It's the same for other games with a wide range of large counts that split, once the table holds
their pattern. These ran side by side, on a core each:

| Arguments | Time |
|-|-|
| `10000+:split --table 25000 --moves` | 146 s |
| `2-6307:clear 85821-86560:split --up-to 100000 --table 85824 --moves` | 60 s |
| `10000-10390:split --table 20003 --moves` | 47 s, to say "too many moves". The C program agreed in 0.3 s |
| `10000+:uneven --table 20004 --moves` | Stopped after 30 s |

No pocket sheet was slow. With counts that start at 2,000 or less, the slowest list took 5 s.

### What was tried
- `--moves` on the longest table that fits and on the one that holds the pattern, in about 1,850
  random games with large counts. Eight of them passed 30 s, which is the bug above.
- `--moves` on the pocket sheet in about 11,900 games, mostly with smaller counts, and then on the
  `--table` that the sheet suggested, if any.
- The pattern's line in 20,000 games, against a search of every period. None was missed or misjudged,
  and each of the 4,825 proved patterns held for three times as many heaps.
- 308 tables of 9,000 to 100,000 heaps against a plain solver, with three and eight threads on a busy
  machine, and some with all eight on one core. 114 had values above 8,192, and 15 overflowed. All
  matched.
- Twelve games without AVX-512, under valgrind. Their sheets were the same, and it saw no bad read
  or write.
- The memory for a heap of a billion against one of 100,000, on eight command lines. It was within 3%.
- Stopping and resuming a run, interrupting it, a slow pipe that doesn't block, a limit on the file's
  size, the heaps that "stop at" names, and about 30 odd words.

Too small to hurt: `1-25000:clear 24999:split --moves --table 1` says to "use a smaller --table",
though there's none. Its list has to run past the table, and beyond 20,000 entries.
