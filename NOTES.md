# Notes

## Open questions
1. The aim is seconds on up to 8 shafts and 14 treadles. Standard weaves meet it, but a few samplers of
   several twills take minutes or longer on 12 to 14 treadles, as README.md says. She's told that it may
   take long. Is that enough for those?

## Rules that always hold
1. Each of my floating selvages is still a floating selvage, at the same end, and no other end becomes
   one. Every other crossing in my new cloth is the same as in the original, selvages included.
2. I'm never told that a pattern won't fit when some threading would do it, with some tie-up if I've
   given my treadles.
3. I'm never told that it fits with a threading that needs a shaft or a heddle that I don't have.
4. No threading gives me the same cloth on fewer shafts, and none that my loom can weave takes fewer
   spare ones.
5. The guild's old reduction and the new one reach the same shaft count and the same cloth.
6. I'm never shown a draft unless the guild's code draws the same cloth from it as from mine. If it
   has a tie-up and a treadling, that's the cloth that they weave.
7. I'm warned of every shaft that has ends but never rises, or rises but has no ends, and of no other
   shaft.
8. The printed draft, read back in, gives the same picture and no warning, whether it has a lift plan
   or a tie-up and a treadling.
9. Pressing the treadles as printed gives every crossing of my original, and never takes a treadle or a
   foot that I don't have.
10. No threading and tie-up that my loom can weave has fewer picks that take two feet.
11. If my draft fits, I'm only asked to rethread when that takes fewer shafts, counting spare ones, or my
    loom can't weave my own threading.
12. Keeping my numbers changes no crossing of my cloth, and no more picks take two feet.
13. Every shaft that has ends has its row in the table of heddles, with the right count.

## Other rules
- An end goes through one heddle at most, and the ends keep their order. Long-eyed heddles and pick-up
  are out, so they don't count as "some threading".
- An end that never rises needs no shaft. One that always rises takes one.
- A floating selvage takes no shaft and no heddle, in any count. Its note follows the threading if there
  is one, after the note about `-`, which is only printed if the new threading has a `-`.
- Heddles stay on the shafts where she says they are.
- A slow search never gives up, and README.md gives the limit.
- When her numbers are kept, shafts that she skipped stay empty. A shaft that rises but has no ends is
  still warned of, and is left out of the new lift plan or tie-up, for rule 8.
- Unless her numbers are kept, the reduced shafts are numbered in the order that they first appear in the
  threading.
- With equal heddles, those numbers stay, and the overflow goes onto the next shafts behind them.
- With a count for each shaft, the numbers stay if every shaft fits where it is. Otherwise the draft
  moves onto the shafts with the most heddles, the front ones first in a tie, and may leave gaps.
- A spread shaft's ends go to its shafts in turn, until one is full.
- A draft that doesn't fit is still printed, on its fewest shafts and with no spreading. It's
  renumbered, even if only the treadles fall short.
- The warnings go directly under "The original uses …", the shafts that never rise first, whether or not
  the draft fits. They give her own draft's numbers, once each, from the lowest up.
- Treadles are only counted if she gives `--treadles`. Her original tie-up doesn't bind the new one, and
  if the draft fits, the threading is what it would be without them.
- A pick that raises nothing has no shed and presses no treadle, but counts in the total of picks.
- If there are treadles enough, each different shed gets one. The same shed always gets the same
  treadles, and the same input always gets the same tie-up.
- The shafts that share a spread shaft's ends are tied alike.
- Treadles are numbered in the order that they're first pressed. If a pick brings in two new ones, the
  one with the lowest shaft that the other lacks comes first, by the printed shaft numbers.
- "Treadles used" goes directly under the headline. If none is used, the tie-up is its heading alone.
- Too few shafts or heddles is reported before too few treadles. Any draft that doesn't fit has a lift
  plan.
- If the guild's code dies, the plain message is the last line on standard error, after the runtime's
  own report of the crash.
- `--feet` without `--treadles` is a mistake.
- A draft needs at least one end and one pick. Headings may be in either case.
- A line, and so a comment, ends at any of Unicode's line endings, such as a bare carriage return.
- A count of 0 heddles is allowed for one shaft in a list, but not for all shafts at once as `--heddles 0`.
