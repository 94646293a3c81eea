// The tie-up and the treadling that she gets with --treadles.
import random
import server/scenarios { CommandResult, run_command }
import ./helpers {
  Job, draft_on, expect_numbered_by_first_use, made_up_floor_job, numbers_on, picture_on,
  threading_on, with_tool,
}

test "pressing the treadles as printed weaves her cloth, with the treadles and feet that she has" (
  seed: u64,
) with scenarios {
  job = made_up_floor_job(seed)
  var rng = random.new(seed ^ 1)
  (treadles, feet) = (rng.between(3, 7), if rng.chance(0.2) { 1 } else { 2 })
  with_tool(() => {
    plain = job.page()
    page = Job { ..job, options: "{job.options} --treadles {treadles} --feet {feet}" }.page()
    again = run_command("--shafts 8", input: draft_on(page)).stdout
    expect picture_on(page) == job.picture() and picture_on(again) == job.picture()
    expect not again.contains("Check your draft")

    lifts = numbers_on(plain, "liftplan")
    sheds = Set.of(lifts.filter(lift => not lift.is_empty())).size
    if plain.starts_with("It won't fit") {
      expect page == plain
      return
    }

    if page.starts_with("It won't fit") {
      expect sheds > treadles and page.contains("too few treadles for its {sheds} different sheds")
      return
    }

    (tie_up, treadling) = (numbers_on(page, "tieup"), numbers_on(page, "treadling"))
    two_footed = treadling.count(press => press.size == 2)
    expect threading_on(page) == threading_on(plain)
    expect tie_up.size == min(sheds, treadles) and treadling.all(press => press.size <= feet)
    expect sheds > treadles or two_footed == 0
    expect page.lines()[1]
      == "Treadles used: {tie_up.size} of {treadles}. "
        + "Picks that take two feet: {two_footed} of {lifts.size}."
    expect_numbered_by_first_use(tie_up, treadling)

    for pick, lift in lifts {
      expect treadling[pick].is_empty() == lift.is_empty()
      expect lifts.find(lift) is some(first) and treadling[pick] == treadling[first]
    }

    // Shafts that always rise together are tied alike.
    for one in 1..=8 {
      for other in 1..one {
        if lifts.all(lift => lift.has(one) == lift.has(other)) {
          expect tie_up.all(ties => ties.has(one) == ties.has(other))
        }
      }
    }
  })
}

test "if no treadle is used, the tie-up is its heading alone" with scenarios {
  with_tool(() => {
    page = run_command("--shafts 1 --treadles 1", input: "threading: 1\nliftplan: - -").stdout
    expect page.lines()[1] == "Treadles used: 0 of 1. Picks that take two feet: 0 of 2."
    expect page.contains("each treadle raises\n\nTreadling: the treadles to press\ntreadling: -  #")
  })
}

// The rest compare whole pages.

test "with treadles enough, a tie-up and a treadling take the lift plan's place" with scenarios {
  input = """
    threading: f 1 2 3 4 5 6 7 8 f
    tieup: 1+2+5+6 2+3+6+7 3+4+7+8 1+4+5+8 1+2+5+6+9 1+3+5+7
    treadling: 3 4 1 2 - 5 4
    """
  page = """
    It fits, on 4 shafts.
    Treadles used: 4 of 4. Picks that take two feet: 0 of 7.
    The original uses 8 shafts, and your loom has 4.
    Check your draft: shaft 9 rises but has no ends.

    Shaft  Heddles needed
        1               2
        2               2
        3               2
        4               2

    Threading, from left to right
    threading: f 1 2 3 4 1 2 3 4 f  # ends 1 to 10
    An end marked f is a floating selvage, shown as | in the cloth.
    Leave it out of the heddles, and weave it in by hand on every pick.

    Tie-up: the shafts that each treadle raises
    tieup: 3+4  # treadle 1
    tieup: 1+4  # treadle 2
    tieup: 1+2  # treadle 3
    tieup: 2+3  # treadle 4

    Treadling: the treadles to press
    treadling: 1  # pick 1
    treadling: 2  # pick 2
    treadling: 3  # pick 3
    treadling: 4  # pick 4
    treadling: -  # pick 5
    treadling: 3  # pick 6
    treadling: 2  # pick 7

    Cloth, with █ where the warp is on top and · where the weft is
    1 |··██··██|
    2 |█··██··█|
    3 |██··██··|
    4 |·██··██·|
    5 |········|
    6 |██··██··|
    7 |█··██··█|

    """
  with_tool(() => {
    expect run_command("--shafts 4 --treadles 4 --feet 1", input: input)
      == CommandResult { stdout: page }
  })
}

test "summer and winter gets a skeleton tie-up" with scenarios {
  input = """
    # Summer and winter, in six blocks.
    threading: 1 3 2 3 1 4 2 4 1 5 2 5 1 6 2 6 1 7 2 7 1 8 2 8
    liftplan: 1+2 1+3+4 3+4+5+6+7+8 2+3+4
    liftplan: 1+2 1+4+5 3+4+5+6+7+8 2+4+5
    liftplan: 1+2 1+5+6 3+4+5+6+7+8 2+5+6
    liftplan: 1+2 1+6+7 3+4+5+6+7+8 2+6+7
    liftplan: 1+2 1+7+8 3+4+5+6+7+8 2+7+8
    liftplan: 1+2 1+3+8 3+4+5+6+7+8 2+3+8
    """
  page = """
    It fits, on 8 shafts.
    Treadles used: 10 of 10. Picks that take two feet: 12 of 24.
    The original uses 8 shafts, and your loom has 8.

    Shaft  Heddles needed
        1               6
        2               6
        3               2
        4               2
        5               2
        6               2
        7               2
        8               2

    Threading, from left to right
    threading: 1 3 2 3 1 4 2 4 1 5 2 5 1 6 2 6 1 7 2 7  # ends 1 to 20
    threading: 1 8 2 8                                  # ends 21 to 24

    Tie-up: the shafts that each treadle raises
    tieup: 1+2          # treadle 1
    tieup: 1            # treadle 2
    tieup: 3+4          # treadle 3
    tieup: 3+4+5+6+7+8  # treadle 4
    tieup: 2            # treadle 5
    tieup: 4+5          # treadle 6
    tieup: 5+6          # treadle 7
    tieup: 6+7          # treadle 8
    tieup: 7+8          # treadle 9
    tieup: 3+8          # treadle 10

    Treadling: the treadles to press
    treadling: 1     # pick 1
    treadling: 2+3   # pick 2
    treadling: 4     # pick 3
    treadling: 3+5   # pick 4
    treadling: 1     # pick 5
    treadling: 2+6   # pick 6
    treadling: 4     # pick 7
    treadling: 5+6   # pick 8
    treadling: 1     # pick 9
    treadling: 2+7   # pick 10
    treadling: 4     # pick 11
    treadling: 5+7   # pick 12
    treadling: 1     # pick 13
    treadling: 2+8   # pick 14
    treadling: 4     # pick 15
    treadling: 5+8   # pick 16
    treadling: 1     # pick 17
    treadling: 2+9   # pick 18
    treadling: 4     # pick 19
    treadling: 5+9   # pick 20
    treadling: 1     # pick 21
    treadling: 2+10  # pick 22
    treadling: 4     # pick 23
    treadling: 5+10  # pick 24

    Cloth, with █ where the warp is on top and · where the weft is
     1 █·█·█·█·█·█·█·█·█·█·█·█·
     2 ██·███·██···█···█···█···
     3 ·█·█·█·█·█·█·█·█·█·█·█·█
     4 ·███·███··█···█···█···█·
     5 █·█·█·█·█·█·█·█·█·█·█·█·
     6 █···██·███·██···█···█···
     7 ·█·█·█·█·█·█·█·█·█·█·█·█
     8 ··█··███·███··█···█···█·
     9 █·█·█·█·█·█·█·█·█·█·█·█·
    10 █···█···██·███·██···█···
    11 ·█·█·█·█·█·█·█·█·█·█·█·█
    12 ··█···█··███·███··█···█·
    13 █·█·█·█·█·█·█·█·█·█·█·█·
    14 █···█···█···██·███·██···
    15 ·█·█·█·█·█·█·█·█·█·█·█·█
    16 ··█···█···█··███·███··█·
    17 █·█·█·█·█·█·█·█·█·█·█·█·
    18 █···█···█···█···██·███·█
    19 ·█·█·█·█·█·█·█·█·█·█·█·█
    20 ··█···█···█···█··███·███
    21 █·█·█·█·█·█·█·█·█·█·█·█·
    22 ██·██···█···█···█···██·█
    23 ·█·█·█·█·█·█·█·█·█·█·█·█
    24 ·███··█···█···█···█··███

    """
  with_tool(() => {
    expect run_command("--shafts 8 --treadles 10", input: input) == CommandResult { stdout: page }
  })
}

test "the shed with the most picks gets a treadle to itself" with scenarios {
  input = """
    threading: 1 2 3 4 x2
    liftplan: 3+4 1+3 1+2+4 1 2
    liftplan: 1+2 x4
    """
  page = """
    It fits, on 4 shafts.
    Treadles used: 5 of 5. Picks that take two feet: 3 of 9.
    The original uses 4 shafts, and your loom has 4.

    Shaft  Heddles needed
        1               2
        2               2
        3               2
        4               2

    Threading, from left to right
    threading: 1 2 3 4 1 2 3 4  # ends 1 to 8

    Tie-up: the shafts that each treadle raises
    tieup: 3    # treadle 1
    tieup: 4    # treadle 2
    tieup: 1    # treadle 3
    tieup: 1+2  # treadle 4
    tieup: 2    # treadle 5

    Treadling: the treadles to press
    treadling: 1+2  # pick 1
    treadling: 1+3  # pick 2
    treadling: 2+4  # pick 3
    treadling: 3    # pick 4
    treadling: 5    # pick 5
    treadling: 4    # pick 6
    treadling: 4    # pick 7
    treadling: 4    # pick 8
    treadling: 4    # pick 9

    Cloth, with █ where the warp is on top and · where the weft is
    1 ··██··██
    2 █·█·█·█·
    3 ██·███·█
    4 █···█···
    5 ·█···█··
    6 ██··██··
    7 ██··██··
    8 ██··██··
    9 ██··██··

    """
  with_tool(() => {
    expect run_command("--shafts 4 --treadles 5 --feet 2", input: input)
      == CommandResult { stdout: page }
  })
}

test "the shafts that share a spread shaft's ends are tied alike" with scenarios {
  input = """
    threading: 1 2 3 4 1 2 1 2
    liftplan: 1+2 2+3 3+4 1+4
    liftplan: 1+3 2+4 x2
    liftplan: 1 2 3 4
    """
  page = """
    It fits, on 6 shafts: 4 for the cloth, and 2 more to have enough heddles.
    Treadles used: 6 of 6. Picks that take two feet: 4 of 12.
    The original uses 4 shafts, and your loom has 6.

    Shaft  Heddles needed
        1               2
        2               2
        3               1
        4               1
        5               1
        6               1

    Threading, from left to right
    threading: 1 2 3 4 5 6 1 2  # ends 1 to 8

    Tie-up: the shafts that each treadle raises
    tieup: 1+5    # treadle 1
    tieup: 2+6    # treadle 2
    tieup: 3      # treadle 3
    tieup: 4      # treadle 4
    tieup: 1+3+5  # treadle 5
    tieup: 2+4+6  # treadle 6

    Treadling: the treadles to press
    treadling: 1+2  # pick 1
    treadling: 2+3  # pick 2
    treadling: 3+4  # pick 3
    treadling: 1+4  # pick 4
    treadling: 5    # pick 5
    treadling: 6    # pick 6
    treadling: 5    # pick 7
    treadling: 6    # pick 8
    treadling: 1    # pick 9
    treadling: 2    # pick 10
    treadling: 3    # pick 11
    treadling: 4    # pick 12

    Cloth, with █ where the warp is on top and · where the weft is
     1 ██··████
     2 ·██··█·█
     3 ··██····
     4 █··██·█·
     5 █·█·█·█·
     6 ·█·█·█·█
     7 █·█·█·█·
     8 ·█·█·█·█
     9 █···█·█·
    10 ·█···█·█
    11 ··█·····
    12 ···█····

    """
  with_tool(() => {
    expect run_command("--shafts 6 --heddles 2 --treadles 6", input: input)
      == CommandResult { stdout: page }
  })
}

test "a cloth in which no end rises takes no shaft and no treadle" with scenarios {
  input = """
    threading: f - f
    liftplan: - -
    """
  page = """
    It fits, on 0 shafts.
    Treadles used: 0 of 2. Picks that take two feet: 0 of 2.
    The original uses 0 shafts, and your loom has 1.

    Shaft  Heddles needed

    Threading, from left to right
    threading: f - f  # ends 1 to 3
    An end marked - never rises. Leave it out of the heddles, and pass the shuttle over it.
    An end marked f is a floating selvage, shown as | in the cloth.
    Leave it out of the heddles, and weave it in by hand on every pick.

    Tie-up: the shafts that each treadle raises

    Treadling: the treadles to press
    treadling: -  # pick 1
    treadling: -  # pick 2

    Cloth, with █ where the warp is on top and · where the weft is
    1 |·|
    2 |·|

    """
  with_tool(() => {
    expect run_command("--shafts 1 --treadles 2", input: input) == CommandResult { stdout: page }
  })
}
