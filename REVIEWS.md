# Reviews

## 2027-01-07, at 45615bc
**No bug found.**

### What was tried
- About 3,200 random command lines, against a plain solver written for this review. Each sheet was
  read back: the table, the pattern, "keep subtracting", the list of moves and the example. About 270
  examples moved on a heap above 100,000, and each made the list's move or a search's first, as it
  should.
- Five long tables, of 30,000 to 100,000 heaps, against plain solvers. All matched.
- About 4,300 random games with counts of up to 100,000, on one or two cores, for panics and time.
  None panicked, and the slowest took 4.5 s.
- Each limit from both sides, 60,001 heaps in a position, about 75 odd rules and options, a full disk,
  a closed output, and odd values of `STET_CORES`.
- A heap of 999,999,999 against one of 100,000, in 17 games, with and without `--moves`. The times
  were the same.

### For the owner to decide
1. **A game with a thousand or more separate counts that split can take minutes.** README.md says
   "seconds". Take "any prime number of matches, and split the rest if you like":

       matchsticks $(seq 2 10000 | factor | awk 'NF==2{print $2}' | paste -sd,):any --heaps 100000

   That took 99 s on four cores. With the primes up to 100,000, a table up to heap 100,000 was
   stopped after 8 minutes, and had printed nothing. The usual 30,000 heaps took 12 s. A plain C
   solver on one core took 61 s, 190 s and 6 s, so it isn't clear that seconds would do, and this
   isn't counted as a bug. Any heap above 100,000 in `--heaps` asks for the same work.
2. **Some easy games are "too large" above heap 100,000.** `1-49999 --heaps 999999999` gets its sheet,
   but `1-50000` exits with 1, since its pattern can't be proved within 100,000 heaps. So do `33334`
   (though not `33333`) and `1+:clear`, in which every heap is worth 1. No wrong answer is given. This
   goes with the open question in NOTES.md.
3. **A heap that's typed with commas can be read as several.** `1-3 --heaps 123,456,789` works through
   heaps of 123, 456 and 789, while `--heaps 1,000,000` is refused. README.md warns of it, and the
   example names the three heaps. It's an easier slip now that a heap can have ten digits.

Too small to hurt: `--help` to a full disk exits with 101, which README.md doesn't list. And
`1-3 -- 4` takes 4 as a rule, since a word after `--` is refused only once an option has come.
