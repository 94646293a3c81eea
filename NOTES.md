# Notes

## Rules that always hold
1. Every crossing of my new cloth is the same as in the original, selvages included, whether or not my
   numbers are kept, and whether I follow a lift plan or press the treadles as printed. Each of my floating
   selvages is still one, at the same end, and no other end becomes one.
2. I'm never told that a pattern won't fit when some threading would do it, with some tie-up if I've
   given my treadles.
3. I'm never told that it fits if that takes a shaft, a heddle, a treadle or a foot that I don't have.
4. No threading gives me the same cloth on fewer shafts, and none that my loom can weave takes fewer
   spare ones.
5. No threading and tie-up that my loom can weave has fewer picks that take two feet, whether or not my
   numbers are kept.
6. If my draft fits, I'm only asked to rethread when that takes fewer shafts, counting spare ones, or my
   loom can't weave my own threading.
7. I'm never shown a draft unless the guild's code draws the same cloth from it as from mine. If it
   has a tie-up and a treadling, that's the cloth that they weave.
8. The guild's old reduction and the new one reach the same shaft count and the same cloth.
9. I'm warned of every shaft that has ends but never rises, or rises but has no ends, and of no other
   shaft.
10. The printed draft, read back in, gives the same picture and no warning.
11. Every shaft that has ends has its row in the table of heddles, with the right count.

## Other rules

### Reading a draft
- A draft needs at least one end and one pick. Headings may be in either case.
- A line, and so a comment, ends at any of Unicode's line endings, such as a bare carriage return.

### Shafts and heddles
- An end that never rises needs no shaft. One that always rises takes one.
- Heddles are never moved from one shaft to another. A count of 0 is allowed for a shaft in a list, but
  not for all shafts at once as `--heddles 0`.
- Unless her numbers are kept, the reduced shafts are numbered in the order that they first appear in the
  threading. With equal heddles, the overflow goes onto the next shafts behind them. With a count for each
  shaft, those numbers stay if every shaft fits where it is. Otherwise the draft moves onto the shafts with
  the most heddles, the front ones first in a tie, and may leave gaps.
- A spread shaft's ends go to its shafts in turn, until one is full.

### Treadles
- Her original tie-up doesn't bind the new one.
- A pick that raises nothing has no shed and presses no treadle, but counts in the total of picks.
- The same input always gets the same tie-up.
- Treadles are numbered in the order that they're first pressed. If a pick brings in two new ones, the
  one with the lowest shaft that the other lacks comes first, by the printed shaft numbers.

### The page
- A draft that doesn't fit is renumbered and isn't spread, even if only the treadles fall short.
- "Treadles used" goes directly under the headline. If none is used, the tie-up is its heading alone.
- The warnings go directly under "The original uses …", the shafts that never rise first, whether or not
  the draft fits. They give her own draft's numbers. "Your numbers can't be kept" goes under them.
- The table of heddles runs from shaft 1 to the highest that has ends, with 0 for an empty one. It leaves
  out the whole of any run of more than 100 empty shafts.
- The notes about `-` and `f` follow the threading in that order, each only if the new threading has one.
- If the guild's code dies, the plain message is the last line on standard error, after the runtime's
  own report of the crash.
