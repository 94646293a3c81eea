// She keeps her own shaft numbers when rethreading would save no shaft.
import random
import server/scenarios { CommandResult, run_command }
import ./helpers {
  Job, draft_on, expect_numbered_by_first_use, made_up_floor_job, numbers_on, picture_on,
  threading_on, with_tool,
}

test "however she numbers her shafts, she gets the same cloth and as few two-footed picks" (
  seed: u64,
) with scenarios {
  var rng = random.new(seed ^ 1)
  var numbers = List.filled_by(8, at => Int(at + 1))
  rng.shuffle(edit numbers)
  job = Job { ..made_up_floor_job(seed), options: "--shafts 8 --treadles {rng.between(4, 7)}" }
  hers = job.renumbered(numbers)

  // The loom has no shafts with these numbers, so this one is never kept.
  too_high = job.renumbered(numbers.map(shaft => shaft + 8))
  used = Set.of(job.ends.filter_map(end => end.to_int())).size
  with_tool(() => {
    (page, other) = (hers.page(), too_high.page())
    expect page.lines()[..2] == other.lines()[..2]
    if not page.starts_with("It fits, on {used.with_noun("shaft", "shafts")}.") {
      expect draft_on(page) == draft_on(other)
      return
    }

    expect threading_on(page) == hers.ends
    expect_numbered_by_first_use(numbers_on(page, "tieup"), numbers_on(page, "treadling"))
    again = run_command("--shafts 8", input: draft_on(page)).stdout
    expect picture_on(page) == job.picture() and picture_on(again) == job.picture()
    expect not again.contains("Check your draft")
  })
}

// The rest compare whole pages.

test "a draft that can save no shaft keeps her numbers" with scenarios {
  input = """
    threading: 4 3 2 1 x2
    tieup: 1+2 2+3 3+4 4+1
    treadling: 1 2 3 4
    """
  page = """
    It fits, on 4 shafts.
    The original uses 4 shafts, and your loom has 4.

    Shaft  Heddles needed
        1               2
        2               2
        3               2
        4               2

    Threading, from left to right
    threading: 4 3 2 1 4 3 2 1  # ends 1 to 8

    Lift plan: the shafts to raise
    liftplan: 1+2  # pick 1
    liftplan: 2+3  # pick 2
    liftplan: 3+4  # pick 3
    liftplan: 1+4  # pick 4

    Cloth, with █ where the warp is on top and · where the weft is
    1 ··██··██
    2 ·██··██·
    3 ██··██··
    4 █··██··█

    """
  with_tool(() => {
    expect run_command("--shafts 4", input: input) == CommandResult { stdout: page }
  })
}

test "with her numbers, ends marked f or - stay as they are, and the tie-up goes by them"
    with scenarios {
  input = """
    # Huck, with floating selvages.
    threading: f 1 3 1 3 1 - 2 4 2 4 2 f
    tieup: 1+4 2+3 1 2
    treadling: 1 2 3 2 1 4
    """
  page = """
    It fits, on 4 shafts.
    Treadles used: 4 of 6. Picks that take two feet: 0 of 6.
    The original uses 4 shafts, and your loom has 4.

    Shaft  Heddles needed
        1               3
        2               3
        3               2
        4               2

    Threading, from left to right
    threading: f 1 3 1 3 1 - 2 4 2 4 2 f  # ends 1 to 13
    An end marked - never rises. Leave it out of the heddles, and pass the shuttle over it.
    An end marked f is a floating selvage, shown as | in the cloth.
    Leave it out of the heddles, and weave it in by hand on every pick.

    Tie-up: the shafts that each treadle raises
    tieup: 1+4  # treadle 1
    tieup: 2+3  # treadle 2
    tieup: 1    # treadle 3
    tieup: 2    # treadle 4

    Treadling: the treadles to press
    treadling: 1  # pick 1
    treadling: 2  # pick 2
    treadling: 3  # pick 3
    treadling: 2  # pick 4
    treadling: 1  # pick 5
    treadling: 4  # pick 6

    Cloth, with █ where the warp is on top and · where the weft is
    1 |█·█·█··█·█·|
    2 |·█·█··█·█·█|
    3 |█·█·█······|
    4 |·█·█··█·█·█|
    5 |█·█·█··█·█·|
    6 |······█·█·█|

    """
  with_tool(() => {
    expect run_command("--shafts 4 --treadles 6", input: input) == CommandResult { stdout: page }
  })
}

test "shafts that she skipped stay empty" with scenarios {
  input = """
    threading: 2 4 6 8 x2
    liftplan: 2+4 4+6 6+8 2+8
    """
  page = """
    It fits, on 4 shafts.
    The original uses 4 shafts, and your loom has 8.

    Shaft  Heddles needed
        1               0
        2               2
        3               0
        4               2
        5               0
        6               2
        7               0
        8               2

    Threading, from left to right
    threading: 2 4 6 8 2 4 6 8  # ends 1 to 8

    Lift plan: the shafts to raise
    liftplan: 2+4  # pick 1
    liftplan: 4+6  # pick 2
    liftplan: 6+8  # pick 3
    liftplan: 2+8  # pick 4

    Cloth, with █ where the warp is on top and · where the weft is
    1 ██··██··
    2 ·██··██·
    3 ··██··██
    4 █··██··█

    """
  with_tool(() => {
    expect run_command("--shafts 8 --heddles 2", input: input) == CommandResult { stdout: page }
  })
}

test "her numbers are kept if each of her shafts has heddles enough" with scenarios {
  input = """
    threading: 3 4 3 1 3 4 3 2
    liftplan: 3 1+2+4 3+4 1+3
    """
  page = """
    It fits, on 4 shafts.
    The original uses 4 shafts, and your loom has 5.

    Shaft  Heddles needed
        1               1
        2               1
        3               4
        4               2

    Threading, from left to right
    threading: 3 4 3 1 3 4 3 2  # ends 1 to 8

    Lift plan: the shafts to raise
    liftplan: 3      # pick 1
    liftplan: 1+2+4  # pick 2
    liftplan: 3+4    # pick 3
    liftplan: 1+3    # pick 4

    Cloth, with █ where the warp is on top and · where the weft is
    1 █·█·█·█·
    2 ·█·█·█·█
    3 ███·███·
    4 █·███·█·

    """
  with_tool(() => {
    expect run_command("--shafts 5 --heddles 1,1,4,2,9", input: input)
      == CommandResult { stdout: page }
  })
}

test "her numbers settle which of two new treadles comes first" with scenarios {
  input = """
    threading: 4 3 2 1 x2
    liftplan: 1+4 2+3 1 2 3 4
    liftplan: 1 2 3 4
    """
  page = """
    It fits, on 4 shafts.
    Treadles used: 4 of 4. Picks that take two feet: 2 of 10.
    The original uses 4 shafts, and your loom has 4.

    Shaft  Heddles needed
        1               2
        2               2
        3               2
        4               2

    Threading, from left to right
    threading: 4 3 2 1 4 3 2 1  # ends 1 to 8

    Tie-up: the shafts that each treadle raises
    tieup: 1  # treadle 1
    tieup: 4  # treadle 2
    tieup: 2  # treadle 3
    tieup: 3  # treadle 4

    Treadling: the treadles to press
    treadling: 1+2  # pick 1
    treadling: 3+4  # pick 2
    treadling: 1    # pick 3
    treadling: 3    # pick 4
    treadling: 4    # pick 5
    treadling: 2    # pick 6
    treadling: 1    # pick 7
    treadling: 3    # pick 8
    treadling: 4    # pick 9
    treadling: 2    # pick 10

    Cloth, with █ where the warp is on top and · where the weft is
     1 █··██··█
     2 ·██··██·
     3 ···█···█
     4 ··█···█·
     5 ·█···█··
     6 █···█···
     7 ···█···█
     8 ··█···█·
     9 ·█···█··
    10 █···█···

    """
  with_tool(() => {
    expect run_command("--shafts 4 --treadles 4", input: input) == CommandResult { stdout: page }
  })
}

test "her numbers are kept if spreading takes back every shaft that was saved" with scenarios {
  input = """
    threading: 4 3 2 1 x5
    liftplan: 1+3 2+4
    """
  page = """
    It fits, on 4 shafts: 2 for the cloth, and 2 more to have enough heddles.
    The original uses 4 shafts, and your loom has 4.

    Shaft  Heddles needed
        1               5
        2               5
        3               5
        4               5

    Threading, from left to right
    threading: 4 3 2 1 4 3 2 1 4 3 2 1 4 3 2 1 4 3 2 1  # ends 1 to 20

    Lift plan: the shafts to raise
    liftplan: 1+3  # pick 1
    liftplan: 2+4  # pick 2

    Cloth, with █ where the warp is on top and · where the weft is
    1 ·█·█·█·█·█·█·█·█·█·█
    2 █·█·█·█·█·█·█·█·█·█·

    """
  with_tool(() => {
    expect run_command("--shafts 4 --heddles 5", input: input) == CommandResult { stdout: page }
  })
}

test "with spare shafts counted, the table and the tie-up still go by her numbers" with scenarios {
  input = """
    threading: f 6 5 4 2 6 5 4 2 f
    liftplan: 2+4+6 4+6 5 2 2+5
    """
  page = """
    It fits, on 4 shafts: 3 for the cloth, and 1 more to have enough heddles.
    Treadles used: 3 of 3. Picks that take two feet: 2 of 5.
    The original uses 4 shafts, and your loom has 6.

    Shaft  Heddles needed
        1               0
        2               2
        3               0
        4               2
        5               2
        6               2

    Threading, from left to right
    threading: f 6 5 4 2 6 5 4 2 f  # ends 1 to 10
    An end marked f is a floating selvage, shown as | in the cloth.
    Leave it out of the heddles, and weave it in by hand on every pick.

    Tie-up: the shafts that each treadle raises
    tieup: 2    # treadle 1
    tieup: 4+6  # treadle 2
    tieup: 5    # treadle 3

    Treadling: the treadles to press
    treadling: 1+2  # pick 1
    treadling: 2    # pick 2
    treadling: 3    # pick 3
    treadling: 1    # pick 4
    treadling: 1+3  # pick 5

    Cloth, with █ where the warp is on top and · where the weft is
    1 |█·███·██|
    2 |█·█·█·█·|
    3 |·█···█··|
    4 |···█···█|
    5 |·█·█·█·█|

    """
  with_tool(() => {
    expect run_command("--shafts 6 --heddles 2 --treadles 3", input: input)
      == CommandResult { stdout: page }
  })
}
