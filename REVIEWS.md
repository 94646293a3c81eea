# Reviews

## 2027-01-06, of a745a61
No bug found.

### What was tried
- 6,000 made-up jobs of up to 5 shafts, through the built program, against a separate brute-force model.
  They mixed skipped shafts, `f` and `-`, slips, both notations, the three kinds of heddle count, and one
  or two feet. The verdict, exit code, shaft count, two-footed picks, kept numbers, treadle order, table,
  warnings and picture all agreed, and each printed draft read back in to the same picture.
- Odd text and options: a byte-order mark, bare carriage returns, a no-break space, bytes that aren't
  UTF-8, misplaced repeats, empty headings, a draft given twice or cut short, and counts of 0 and
  2^63 - 1. Also a link, a pipe, a folder, a full disk, and the page piped back in. Each got a right answer
  or a plain error.
- Times. 10,000 ends by 10,000 picks took 4 s. A hunt through 3,800 drafts on 8 shafts and 9 or 10
  treadles found none over 2 s. The slowest of 22,900 looms of 8 to 24 shafts with unequal heddles took 2.3 s.

### For the owner to decide
README.md or NOTES.md allows each of these, but a weaver could be hurt by it.

1. **Eight shafts can take minutes, with more than ten treadles.** Take `threading: 1 2 3 4 5 6 7 8 x20`
   and a shaded satin's 56 picks: for each length from 1 to 7, raise that many neighboring shafts, going
   round from 8 to 1, and starting in turn at 1, 4, 7, 2, 5, 8, 3 and 6. With `--shafts 8` it's refused in
   0.01 s on 10 treadles and 1.7 s on 12. On 14 it's refused after 5 min 51 s, with no sign of life.
   Two 12-shaft twills (6/6 and 3/1/2/3/1/2) with tabby take 44 s on 14 treadles, where the worst in
   README.md's table for that loom is 3 s. Should it say that it's still searching?
2. **Plain weave on four shafts is rethreaded for no gain.** `threading: 4 3 2 1 x100` and
   `liftplan: 1+3 2+4`, with `--shafts 4 --heddles 100`, comes back as `1 2 3 4`. All 400 ends move, though
   her threading fits on the same four shafts. Without `--heddles` she's told that two will do. This is
   NOTES.md's second question, and it needs no odd loom. The ticket's wording asks for it, but it's close
   to what the ticket complains of.
3. **One missing heddle moves every end.** `threading: 1 2 3 4 x10` and `liftplan: 1+2 2+3 3+4 4+1`, with
   `--shafts 8 --heddles 10,10,10,9,20,20,20,20`, comes back as `8 7 6 5`. Moving shaft 4's ends would
   have done. The page says only "It fits, on 4 shafts.", so she isn't told why her numbers weren't kept.
   This is NOTES.md's first question.

### Noticed
- If the program is copied without the guild's module, it says so clearly, but exits with 2. README.md
  keeps that code for a mistake in the draft or the options.

## 2027-01-06, of 517f238
One bug found. I saw no wrong answer.

### Bug: an eight-shaft draft that fits on its own tie-up gets no answer in 30 minutes
This is taqueté in six blocks, on the threading of examples/summer_and_winter.txt, with a skeleton tie-up
of 14 treadles. Run it with `--shafts 8 --treadles 14`.

    threading: 1 3 2 3 1 4 2 4 1 5 2 5 1 6 2 6 1 7 2 7 1 8 2 8
    tieup: 1 2 3 4+5+6+7+8 4 3+5+6+7+8 5 3+4+6+7+8 6 3+4+5+7+8 7 3+4+5+6+8 8 3+4+5+6+7
    treadling: 1+3 1+4 2+3 2+4
    treadling: 1+5 1+6 2+5 2+6
    treadling: 1+7 1+8 2+7 2+8
    treadling: 1+9 1+10 2+9 2+10
    treadling: 1+11 1+12 2+11 2+12
    treadling: 1+13 1+14 2+13 2+14

**The right answer,** in seconds, is "It fits, on 8 shafts." and "Treadles used: 14 of 14. Picks that take
two feet: 24 of 24." Her own tie-up shows that it fits. A separate exhaustive search, of 20 lines of C,
found in 3 s that none is better. It agrees with the program on every other count in the table.

**The program** printed nothing, and I stopped it after 30 minutes. These times are of the release build:

| Treadles | Answer | The program | The separate search |
|-|-|-|-|
| 10 | won't fit | 0.1 s | under 0.1 s |
| 11 | won't fit | 1.6 s | under 0.1 s |
| 12 | won't fit | 37 s | under 0.1 s |
| 13 | won't fit | 6 min 35 s | 0.2 s |
| 14 | fits, 24 picks on two feet | stopped after 30 minutes | 3 s |
| 15 | fits, 12 picks on two feet | 0.1 s | under 0.1 s |
| 16 | fits, 11 picks on two feet | 0.1 s | under 0.1 s |

README.md says that a larger loom can take far longer, and the last review left a slow refusal to the
owner. I count this one as a bug because it's a standard weave of 24 picks, she has entered a tie-up that
works, and seconds are shown to be enough.

### What was tried
- 380 timed jobs of standard weaves, on 8 to 24 shafts and 6 to 18 treadles: twills, satins, waffle, summer
  and winter, taqueté, Bronson lace, turned twill and double weave. None with 8 shafts and up to 10 treadles
  took over 2 s. Dozens on larger looms were stopped at 15 s.
- 3,000 made-up jobs on 6 to 24 shafts, each built from a known tie-up, with up to 400 ends and 101 picks.
  They had numbers of two and three digits, headings in any order, and widths at the edge of a line or a
  panel. A separate script checked the cloth, table, panels, kept numbers and treadle order, that no more
  picks take two feet than in the original, and that the threading is the same without `--treadles`.
- About 13,000 looms of 8 to 40 shafts with heddles as they're usually fitted: all alike, doubled in front,
  tapering, or a few missing. None took over 0.5 s. A list of equal counts always got the same headline as
  the single count.
- The release build, with README.md's commands. It ran through a link, from the PATH, from a folder with a
  space and an accent, and with no environment. Closed standard streams and misspelled options got a right
  answer or a plain error.

### For the owner to decide
1. **README.md's times for summer and winter hold for only one face of the cloth.** It gives 0.02 s for one
   block at a time, on 12 shafts and 14 treadles. That's so if each pattern pick raises its block's shaft. If
   it raises all the other pattern shafts, which is the same cloth turned over, there's no answer in 30
   minutes. Thread `1 b 2 b` for each block b from 3 to 12. For each block, weave `1+2`, then 1 with all of
   3 to 12 but b, then all of 3 to 12, then 2 with all of 3 to 12 but b. It plainly fits: on 10 treadles the
   program says so in 96 s. I haven't shown that the best tie-up can be found in seconds, so I don't count it
   as a second bug. Would she rather have a tie-up that works than wait for the best one?

### Noticed
- If the guild's process dies, as when I held it to 100 MB on a draft of 10,000 ends by 10,000 picks, the
  program panics and exits with 101. No page is printed. README.md gives 3 for a failed check.
- An option that's given twice takes its last value, with no warning. The page doesn't show which
  `--heddles` was used.
