# Notes

## Open questions
- **What counts as "some threading"?** Here each end goes through one heddle on one shaft, or through
  none, and the ends keep their order. Long-eyed heddles, which put an end on several shafts, and
  pick-up by hand can weave more, but are outside the partition refinement that SPEC.md asks for.
- **Does an end that never rises need a shaft?** Here it doesn't: it's left out of the heddles, like a
  floating selvage, and the printout says so. Counting a shaft for it could refuse a pattern that fits.
- **Can she move heddles between shafts?** Here they stay where she says they are.

## Rules that always hold
1. Every crossing in my new cloth is the same as in the original, selvages included.
2. I'm never told that a pattern won't fit when some threading would do it.
3. I'm never told that it fits with a threading that needs a shaft or a heddle that I don't have.
4. No threading gives me the same cloth on fewer shafts, and none that my loom can weave takes fewer
   spare ones.
5. The guild's old reduction and the new one reach the same shaft count and the same cloth.
6. I'm never shown a draft unless the guild's code draws the same cloth from it as from mine.

## Other rules
- The reduced shafts are numbered in the order that they first appear in the threading.
- With equal heddles, those numbers stay, and the overflow goes onto the next shafts behind them.
- With a count for each shaft, the numbers stay if every shaft fits where it is. Otherwise the draft
  moves onto the shafts with the most heddles, the front ones first in a tie, and may leave gaps.
- A spread shaft's ends go to its shafts in turn, until one is full.
- A draft that doesn't fit is still printed, on its fewest shafts and with no spreading.
- An end on no shaft counts as under the weft in every pick, even if she'd weave it in by hand.
- The loom's treadles aren't counted, since the result is a lift plan.
- A draft needs at least one end and one pick. Headings may be in either case.
- A line, and so a comment, ends at any of Unicode's line endings, such as a bare carriage return.
- A count of 0 heddles is allowed for one shaft in a list, but not for all shafts at once as `--heddles 0`.
