// Floating selvages stay where they are, and take no shaft and no heddle.
import server/scenarios { CommandResult, run_command }
import ./helpers { made_up_job, picture_on, threading_on, with_tool }

test "her floating selvages, and no other ends, are left to weave by hand" (seed: u64)
    with scenarios {
  job = made_up_job(seed)
  with_tool(() => {
    page = job.page()
    threading = threading_on(page)
    expect threading.map(end => end == "f") == job.ends.map(end => end is "f" | "F")
    expect picture_on(page) == job.picture()
    expect page.contains("weave it in by hand") == threading.has("f")
    expect page.contains("pass the shuttle over it") == threading.has("-")
  })
}

test "an f is only for the threading" with scenarios {
  with_tool(() => {
    expect run_command("--shafts 4", input: "threading: f 1 2 f\nliftplan: 1 f\n")
      == CommandResult {
        exit_code: 2,
        stderr: "rethread: line 2: expected numbers from 1 up, as in 1+3, or - for none, but found 'f'\n",
      }
  })
}

// The rest compare whole pages.

test "floating selvages are marked, to be woven in by hand" with scenarios {
  input = """
    # A 2/2 twill, with floating selvages.
    threading: f
    threading: 1 2 3 4 x2
    threading: f
    tieup: 1+2 2+3 3+4 4+1
    treadling: 1 2 3 4
    """
  page = """
    It fits, on 4 shafts.
    The original uses 4 shafts, and your loom has 4.

    Shaft  Heddles needed
        1               2
        2               2
        3               2
        4               2

    Threading, from left to right
    threading: f 1 2 3 4 1 2 3 4 f  # ends 1 to 10
    An end marked f is a floating selvage, shown as | in the cloth.
    Leave it out of the heddles, and weave it in by hand on every pick.

    Lift plan: the shafts to raise
    liftplan: 1+2  # pick 1
    liftplan: 2+3  # pick 2
    liftplan: 3+4  # pick 3
    liftplan: 1+4  # pick 4

    Cloth, with █ where the warp is on top and · where the weft is
    1 |██··██··|
    2 |·██··██·|
    3 |··██··██|
    4 |█··██··█|

    """
  with_tool(() => {
    expect run_command("--shafts 4 --heddles 2", input: input) == CommandResult { stdout: page }
  })
}

test "any end can float, and takes no heddle when the rest are spread" with scenarios {
  input = """
    threading: F F 1 2 3 4 - 1 2 f 3 2 f
    liftplan: 1+3 2+4
    """
  page = """
    It fits, on 4 shafts: 2 for the cloth, and 2 more to have enough heddles.
    The original uses 4 shafts, and your loom has 4.
    Your numbers can't be kept: shaft 2 needs 3 heddles, and has 2.

    Shaft  Heddles needed
        1               2
        2               2
        3               2
        4               2

    Threading, from left to right
    threading: f f 1 2 3 4 - 1 2 f 3 4 f  # ends 1 to 13
    An end marked - never rises. Leave it out of the heddles, and pass the shuttle over it.
    An end marked f is a floating selvage, shown as | in the cloth.
    Leave it out of the heddles, and weave it in by hand on every pick.

    Lift plan: the shafts to raise
    liftplan: 1+3  # pick 1
    liftplan: 2+4  # pick 2

    Cloth, with █ where the warp is on top and · where the weft is
    1 ||█·█··█·|█·|
    2 ||·█·█··█|·█|

    """
  with_tool(() => {
    expect run_command("--shafts 4 --heddles 2", input: input) == CommandResult { stdout: page }
  })
}

test "floating selvages are kept in a draft that doesn't fit" with scenarios {
  input = """
    threading: f
    threading: 10 9 8 7 6 5 4 3 2 1 x2
    threading: f
    liftplan: 1+2+3+4 1+5+6+7 2+5+8+9 3+6+8+10
    """
  page = """
    It won't fit: this cloth needs 10 shafts, however it's threaded.
    The original uses 10 shafts, and your loom has 8.
    Here is the draft for a loom that could weave it.

    Shaft  Heddles needed
        1               2
        2               2
        3               2
        4               2
        5               2
        6               2
        7               2
        8               2
        9               2
       10               2

    Threading, from left to right
    threading:  f  1  2  3  4  5  6  7  8  9 10  1  2  3  4  5  6  7  8  9  # ends 1 to 20
    threading: 10  f                                                        # ends 21 to 22
    An end marked f is a floating selvage, shown as | in the cloth.
    Leave it out of the heddles, and weave it in by hand on every pick.

    Lift plan: the shafts to raise
    liftplan: 7+8+9+10  # pick 1
    liftplan: 4+5+6+10  # pick 2
    liftplan: 2+3+6+9   # pick 3
    liftplan: 1+3+5+8   # pick 4

    Cloth, with █ where the warp is on top and · where the weft is
    1 |······████······████|
    2 |···███···█···███···█|
    3 |·██··█··█··██··█··█·|
    4 |█·█·█··█··█·█·█··█··|

    """
  with_tool(() => {
    expect run_command("--shafts 8", input: input) == CommandResult { exit_code: 1, stdout: page }
  })
}
