# Notes

## Open questions
- **What counts as "some threading"?** Here each end goes through one heddle on one shaft, or through
  none, and the ends keep their order. Long-eyed heddles, which put an end on several shafts, and
  pick-up by hand can weave more, but are outside the partition refinement that SPEC.md asks for.
- **Does an end that never rises need a shaft?** Here it doesn't: it's left out of the heddles, like a
  floating selvage, and the printout says so. Counting a shaft for it could refuse a pattern that fits.
- **Can she move heddles between shafts?** Here they stay where she says they are.

## Rules that always hold
1. Every crossing in my new cloth is the same as in the original, selvages included.
2. I'm never told that a pattern won't fit when some threading would do it.
3. I'm never told that it fits with a threading that needs a shaft or a heddle that I don't have.
4. No threading gives me the same cloth on fewer shafts.
5. The guild's old reduction and the new one reach the same shaft count and the same cloth.
6. I'm never shown a draft unless the guild's code draws the same cloth from it as from mine.
