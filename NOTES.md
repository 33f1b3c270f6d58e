# Notes

## Open questions
- How many is "a few tens of thousands"? We work out 30,000 heaps unless asked, and allow 100,000.
- Does "when a split is allowed" go beyond the number taken? We let it depend on that number, and on
  whether the two parts are equal. It can't depend on the size of the heap.
- Should a list use something other than commas? `1-1,500` is 1 or 500, though its writer may mean 1
  to 1500.
- Is 65,535 enough for a value? Values can grow faster than heaps: `1+ 1+:split 0:uneven` is refused
  from heap 32,769 on. Holding more would need a wider sieve.
- Is half a gigabyte too much for a game whose splits take tens of thousands of matches (README.md,
  Speed)? To avoid it, the solver would have to search such splits only when a heap needs them.
- Should Nim's climbing values, or a game with a count such as `2+`, get a proved pattern? Each needs
  another theorem, so for now the sheet says how far it looked.

## Rules that must always hold
1. Every value on my sheet is the one that the plain definition gives.
2. A value that is too large to hold stops the program. It is never printed as some other number.
3. If I'm winning in a position that the sheet covers, its advice gives me a legal move that leaves
   my opponent lost.
4. The sheet says that a pattern lasts forever only if it does. Otherwise it says how far it looked.
5. The sheet is for the game that I described. Rules that make no sense are refused.
6. A word that I type after an option never becomes a rule of my game.
7. No option that I give is silently dropped.

## Other rules that a user would notice
- Values are worked out as far as `--table` and `--heaps` need, even past `--up-to`.
- The table ends with the row that completes the pattern, if that's by heap 199, and otherwise at 99.
  It ends sooner if fewer heaps were worked out.
- The sheet covers heaps past its table only if the table holds the whole pattern. If it doesn't, the
  sheet says which `--table` would.
- An unproved pattern is mentioned only if it comes three times, and its repeats fill a tenth of the
  heaps. It's never used past the last heap that was checked.
- A game with a count such as `2+` never gets a proved pattern, since the theorem needs a largest take.
- Values that repeat while climbing, as Nim's do, don't count as a pattern.
- If every heap in the table is worth 0, the example is a lost position.
- No line of a sheet is longer than 60 characters. A table with a five-digit value has five columns.
