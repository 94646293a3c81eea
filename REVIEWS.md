# Reviews

## 2027-01-06, of a745a61
No bug found.

### What was tried
- 6,000 made-up jobs of up to 5 shafts, through the built program, against a separate brute-force model.
  They mixed skipped shafts, `f` and `-`, slips, both notations, the three kinds of heddle count, and one
  or two feet. The verdict, exit code, shaft count, two-footed picks, kept numbers, treadle order, table,
  warnings and picture all agreed, and each printed draft read back in to the same picture.
- Odd text and options: a byte-order mark, bare carriage returns, a no-break space, bytes that aren't
  UTF-8, misplaced repeats, empty headings, a draft given twice or cut short, and counts of 0 and
  2^63 - 1. Also a link, a pipe, a folder, a full disk, and the page piped back in. Each got a right answer
  or a plain error.
- Times. 10,000 ends by 10,000 picks took 4 s. A hunt through 3,800 drafts on 8 shafts and 9 or 10
  treadles found none over 2 s. The slowest of 22,900 looms of 8 to 24 shafts with unequal heddles took 2.3 s.

### For the owner to decide
README.md or NOTES.md allows each of these, but a weaver could be hurt by it.

1. **Eight shafts can take minutes, with more than ten treadles.** Take `threading: 1 2 3 4 5 6 7 8 x20`
   and a shaded satin's 56 picks: for each length from 1 to 7, raise that many neighboring shafts, going
   round from 8 to 1, and starting in turn at 1, 4, 7, 2, 5, 8, 3 and 6. With `--shafts 8` it's refused in
   0.01 s on 10 treadles and 1.7 s on 12. On 14 it's refused after 5 min 51 s, with no sign of life.
   Two 12-shaft twills (6/6 and 3/1/2/3/1/2) with tabby take 44 s on 14 treadles, where the worst in
   README.md's table for that loom is 3 s. Should it say that it's still searching?
2. **Plain weave on four shafts is rethreaded for no gain.** `threading: 4 3 2 1 x100` and
   `liftplan: 1+3 2+4`, with `--shafts 4 --heddles 100`, comes back as `1 2 3 4`. All 400 ends move, though
   her threading fits on the same four shafts. Without `--heddles` she's told that two will do. This is
   NOTES.md's second question, and it needs no odd loom. The ticket's wording asks for it, but it's close
   to what the ticket complains of.
3. **One missing heddle moves every end.** `threading: 1 2 3 4 x10` and `liftplan: 1+2 2+3 3+4 4+1`, with
   `--shafts 8 --heddles 10,10,10,9,20,20,20,20`, comes back as `8 7 6 5`. Moving shaft 4's ends would
   have done. The page says only "It fits, on 4 shafts.", so she isn't told why her numbers weren't kept.
   This is NOTES.md's first question.

### Noticed
- If the program is copied without the guild's module, it says so clearly, but exits with 2. README.md
  keeps that code for a mistake in the draft or the options.
