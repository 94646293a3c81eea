// The warnings about shafts that only have ends, or only rise.
import server/scenarios { CommandResult, run_command }
import ./helpers { made_up_job, with_tool }

test "she's warned of every shaft that only has ends or only rises, and of no other" (seed: u64)
    with scenarios {
  job = made_up_job(seed)
  warnings = job.warnings()
  with_tool(() => {
    page = job.page()
    expect page.lines()[2..].first_items(warnings.size).join("\n") == warnings.join("\n")
    expect page.count("Check your draft") == warnings.size
  })
}

// The rest compare whole pages.

test "a tie-up without its plus signs gets both warnings" with scenarios {
  input = """
    threading: 1 2 3 4 x2
    tieup: 12 23 34 41
    treadling: 1 2 3 4
    """
  page = """
    It fits, on 0 shafts.
    The original uses 4 shafts, and your loom has 4.
    Check your draft: shafts 1, 2, 3, 4 have ends but never rise.
    Check your draft: shafts 12, 23, 34, 41 rise but have no ends.

    Shaft  Heddles needed

    Threading, from left to right
    threading: - - - - - - - -  # ends 1 to 8
    An end marked - never rises. Leave it out of the heddles, and pass the shuttle over it.

    Lift plan: the shafts to raise
    liftplan: -  # pick 1
    liftplan: -  # pick 2
    liftplan: -  # pick 3
    liftplan: -  # pick 4

    Cloth, with █ where the warp is on top and · where the weft is
    1 ········
    2 ········
    3 ········
    4 ········

    """
  with_tool(() => {
    expect run_command("--shafts 4", input: input) == CommandResult { stdout: page }
  })
}

test "a mistyped end is warned of, even if the draft doesn't fit" with scenarios {
  input = """
    threading: 1 2 3 44 1 2 3 4
    tieup: 1+2 2+3 3+4 4+1
    treadling: 1 2 3 4
    """
  page = """
    It won't fit: this cloth needs 4 shafts, however it's threaded.
    The original uses 5 shafts, and your loom has 2.
    Check your draft: shaft 44 has ends but never rises.
    Here is the draft for a loom that could weave it.

    Shaft  Heddles needed
        1               2
        2               2
        3               2
        4               1

    Threading, from left to right
    threading: 1 2 3 - 1 2 3 4  # ends 1 to 8
    An end marked - never rises. Leave it out of the heddles, and pass the shuttle over it.

    Lift plan: the shafts to raise
    liftplan: 1+2  # pick 1
    liftplan: 2+3  # pick 2
    liftplan: 3+4  # pick 3
    liftplan: 1+4  # pick 4

    Cloth, with █ where the warp is on top and · where the weft is
    1 ██··██··
    2 ·██··██·
    3 ··█···██
    4 █···█··█

    """
  with_tool(() => {
    expect run_command("--shafts 2", input: input) == CommandResult { exit_code: 1, stdout: page }
  })
}

test "the warnings give her own numbers, once each, from the lowest up" with scenarios {
  input = """
    threading: f 1 2 10 9 10 1 2 f
    tieup: 1+5 2+5 9+10+7
    treadling: 1 2 1 2
    """
  page = """
    It fits, on 2 shafts.
    The original uses 4 shafts, and your loom has 4.
    Check your draft: shafts 9, 10 have ends but never rise.
    Check your draft: shaft 5 rises but has no ends.

    Shaft  Heddles needed
        1               2
        2               2

    Threading, from left to right
    threading: f 1 2 - - - 1 2 f  # ends 1 to 9
    An end marked - never rises. Leave it out of the heddles, and pass the shuttle over it.
    An end marked f is a floating selvage, shown as | in the cloth.
    Leave it out of the heddles, and weave it in by hand on every pick.

    Lift plan: the shafts to raise
    liftplan: 1  # pick 1
    liftplan: 2  # pick 2
    liftplan: 1  # pick 3
    liftplan: 2  # pick 4

    Cloth, with █ where the warp is on top and · where the weft is
    1 |█····█·|
    2 |·█····█|
    3 |█····█·|
    4 |·█····█|

    """
  with_tool(() => {
    expect run_command("--shafts 4", input: input) == CommandResult { stdout: page }
  })
}

test "a treadle that's never pressed, or an end marked -, is nothing to warn of" with scenarios {
  input = """
    threading: - 1 2 1 2
    tieup: 1 2 7
    treadling: 1 2
    """
  page = """
    It fits, on 2 shafts.
    The original uses 2 shafts, and your loom has 2.

    Shaft  Heddles needed
        1               2
        2               2

    Threading, from left to right
    threading: - 1 2 1 2  # ends 1 to 5
    An end marked - never rises. Leave it out of the heddles, and pass the shuttle over it.

    Lift plan: the shafts to raise
    liftplan: 1  # pick 1
    liftplan: 2  # pick 2

    Cloth, with █ where the warp is on top and · where the weft is
    1 ·█·█·
    2 ··█·█

    """
  with_tool(() => {
    expect run_command("--shafts 2", input: input) == CommandResult { stdout: page }
  })
}
