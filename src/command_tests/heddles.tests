// Spreading crowded shafts, and the table of the heddles that each shaft needs.
import server/scenarios { CommandResult, run_command }
import ./helpers { with_tool }

test "crowded shafts are spread if there are enough spare ones" with scenarios {
  with_tool(() => {
    spread = run_command("plain --shafts 4 --heddles 1")
    expect spread.exit_code == 0
    expect spread.stdout.starts_with(
      "It fits, on 4 shafts: 2 for the cloth, and 2 more to have enough heddles.\n"
    )
    expect spread.stdout.contains("threading: - 1 2 3 4")
      and spread.stdout.contains("liftplan: 2+4")

    short = run_command("plain --shafts 3 --heddles 1")
    expect short.exit_code == 1
    expect short.stdout.starts_with(
      "It won't fit: 2 shafts would do, but there are too few heddles"
    )
  })
}

test "each shaft can have its own number of heddles" with scenarios {
  with_tool(() => {
    result = run_command("plain --shafts 4 --heddles 1,0,2,1")
    expect result.exit_code == 0
    expect result.stdout.contains("threading: - 1 3 4 3")
      and result.stdout.contains("liftplan: 1+4")
    expect run_command("plain --shafts 3 --heddles 3,1,0").exit_code == 1
  })
}

// The rest compare whole pages.

test "a very high shaft number is kept, and the table leaves out the empty shafts below it"
    with scenarios {
  input = """
    threading: 1 5000000000
    liftplan: 1 5000000000
    """
  page = """
    It fits, on 2 shafts.
    The original uses 2 shafts, and your loom has 5000000000.

         Shaft  Heddles needed
             1               1
    5000000000               1

    Threading, from left to right
    threading:          1 5000000000  # ends 1 to 2

    Lift plan: the shafts to raise
    liftplan: 1           # pick 1
    liftplan: 5000000000  # pick 2

    Cloth, with █ where the warp is on top and · where the weft is
    1 █·
    2 ·█

    """
  with_tool(() => {
    expect run_command("--shafts 5000000000", input: input) == CommandResult { stdout: page }
  })
}

test "the table leaves out a run of 101 empty shafts from shaft 1, and keeps one of 100"
    with scenarios {
  empty_rows = List.filled_by(100, at => "  {103 + at}               0").join("\n")
  page = """
    It fits, on 2 shafts.
    The original uses 2 shafts, and your loom has 203.

    Shaft  Heddles needed
      102               1
    {empty_rows}
      203               1

    Threading, from left to right
    threading: 102 203  # ends 1 to 2

    Lift plan: the shafts to raise
    liftplan: 102  # pick 1
    liftplan: 203  # pick 2

    Cloth, with █ where the warp is on top and · where the weft is
    1 █·
    2 ·█

    """
  with_tool(() => {
    expect run_command("--shafts 203", input: "threading: 102 203\nliftplan: 102 203\n")
      == CommandResult { stdout: page }
  })
}

test "a draft that is spread over unequal shafts may leave a gap" with scenarios {
  input = """
    threading: 1 2 1 3 4 1 3 2 1 3
    liftplan: 1+3 2+4
    """
  page = """
    It fits, on 3 shafts: 2 for the cloth, and 1 more to have enough heddles.
    The original uses 4 shafts, and your loom has 4.

    Shaft  Heddles needed
        1               3
        2               0
        3               5
        4               2

    Threading, from left to right
    threading: 3 1 4 3 1 4 3 1 3 3  # ends 1 to 10

    Lift plan: the shafts to raise
    liftplan: 3+4  # pick 1
    liftplan: 1    # pick 2

    Cloth, with █ where the warp is on top and · where the weft is
    1 █·██·██·██
    2 ·█··█··█··

    """
  with_tool(() => {
    expect run_command("--shafts 4 --heddles 3,1,5,2", input: input)
      == CommandResult { stdout: page }
  })
}
