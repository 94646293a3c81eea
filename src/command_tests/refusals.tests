// What she is told and shown when a draft doesn't fit.
import server/scenarios { CommandResult, run_command }
import ./helpers { with_tool }

test "a draft that doesn't fit is still shown on its fewest shafts" with scenarios {
  with_tool(() => {
    result = run_command("plain --shafts 1")
    expect result.exit_code == 1
    expect result.stdout.starts_with(
      "It won't fit: this cloth needs 2 shafts, however it's threaded.\n"
    )
    expect result.stdout.contains("Here is the draft for a loom that could weave it.")
    expect result.stdout.contains("threading: - 1 2 1 2")
  })
}

test "a refusal for too few heddles shows the same draft as a loom with plenty" with scenarios {
  with_tool(() => {
    refused = run_command("plain --shafts 3 --heddles {each("1", "3,1,0")}").stdout.lines()
    expect refused[2] == "Here is the draft for a loom that could weave it."
    expect refused[3..] == run_command("plain --shafts 3").stdout.lines()[2..]
  })
}

test "too few shafts is reported just as it is without treadles" with scenarios {
  with_tool(() => {
    expect run_command("plain --shafts 1 --treadles {each(1, 2)}")
      == run_command("plain --shafts 1")
  })
}

// The rest compare whole pages.

test "too few heddles is reported before too few treadles" with scenarios {
  input = """
    threading: 1 2 3 4 1 2 1 2
    liftplan: 1+2 2+3 3+4 1+4
    liftplan: 1+3 2+4 x2
    liftplan: 1 2 3 4
    """
  page = """
    It won't fit: 4 shafts would do, but there are too few heddles, however it's spread.
    The original uses 4 shafts, and your loom has 4.
    Here is the draft for a loom that could weave it.

    Shaft  Heddles needed
        1               3
        2               3
        3               1
        4               1

    Threading, from left to right
    threading: 1 2 3 4 1 2 1 2  # ends 1 to 8

    Lift plan: the shafts to raise
    liftplan: 1+2  # pick 1
    liftplan: 2+3  # pick 2
    liftplan: 3+4  # pick 3
    liftplan: 1+4  # pick 4
    liftplan: 1+3  # pick 5
    liftplan: 2+4  # pick 6
    liftplan: 1+3  # pick 7
    liftplan: 2+4  # pick 8
    liftplan: 1    # pick 9
    liftplan: 2    # pick 10
    liftplan: 3    # pick 11
    liftplan: 4    # pick 12

    Cloth, with █ where the warp is on top and · where the weft is
     1 ██··████
     2 ·██··█·█
     3 ··██····
     4 █··██·█·
     5 █·█·█·█·
     6 ·█·█·█·█
     7 █·█·█·█·
     8 ·█·█·█·█
     9 █···█·█·
    10 ·█···█·█
    11 ··█·····
    12 ···█····

    """
  with_tool(() => {
    expect run_command("--shafts 4 --heddles 2 --treadles 2", input: input)
      == CommandResult { exit_code: 1, stdout: page }
  })
}

test "with too few treadles, the draft has a lift plan and no spreading" with scenarios {
  input = """
    threading: 1 2 3 4 1 2 1 2
    liftplan: 1+2 2+3 3+4 1+4
    liftplan: 1+3 2+4 x2
    liftplan: 1 2 3 4
    """
  page = """
    It won't fit: there are too few treadles for its 10 different sheds, however they're tied.
    The original uses 4 shafts, and your loom has 6.
    Here is the draft for a loom that could weave it.

    Shaft  Heddles needed
        1               3
        2               3
        3               1
        4               1

    Threading, from left to right
    threading: 1 2 3 4 1 2 1 2  # ends 1 to 8

    Lift plan: the shafts to raise
    liftplan: 1+2  # pick 1
    liftplan: 2+3  # pick 2
    liftplan: 3+4  # pick 3
    liftplan: 1+4  # pick 4
    liftplan: 1+3  # pick 5
    liftplan: 2+4  # pick 6
    liftplan: 1+3  # pick 7
    liftplan: 2+4  # pick 8
    liftplan: 1    # pick 9
    liftplan: 2    # pick 10
    liftplan: 3    # pick 11
    liftplan: 4    # pick 12

    Cloth, with █ where the warp is on top and · where the weft is
     1 ██··████
     2 ·██··█·█
     3 ··██····
     4 █··██·█·
     5 █·█·█·█·
     6 ·█·█·█·█
     7 █·█·█·█·
     8 ·█·█·█·█
     9 █···█·█·
    10 ·█···█·█
    11 ··█·····
    12 ···█····

    """
  with_tool(() => {
    expect run_command("--shafts 6 --heddles 2 --treadles 6 --feet 1", input: input)
      == CommandResult { exit_code: 1, stdout: page }
  })
}

test "two feet may not be enough" with scenarios {
  input = """
    threading: 1 2 3 4 x3
    liftplan: 1+3 2+4 x2
    liftplan: 1+2 2+3 3+4 1+4
    liftplan: 1 2 3 4
    liftplan: 1+2+3 2+3+4 1+3+4 1+2+4
    """
  page = """
    It won't fit: there are too few treadles for its 14 different sheds, however they're tied.
    The original uses 4 shafts, and your loom has 4.
    Here is the draft for a loom that could weave it.

    Shaft  Heddles needed
        1               3
        2               3
        3               3
        4               3

    Threading, from left to right
    threading: 1 2 3 4 1 2 3 4 1 2 3 4  # ends 1 to 12

    Lift plan: the shafts to raise
    liftplan: 1+3    # pick 1
    liftplan: 2+4    # pick 2
    liftplan: 1+3    # pick 3
    liftplan: 2+4    # pick 4
    liftplan: 1+2    # pick 5
    liftplan: 2+3    # pick 6
    liftplan: 3+4    # pick 7
    liftplan: 1+4    # pick 8
    liftplan: 1      # pick 9
    liftplan: 2      # pick 10
    liftplan: 3      # pick 11
    liftplan: 4      # pick 12
    liftplan: 1+2+3  # pick 13
    liftplan: 2+3+4  # pick 14
    liftplan: 1+3+4  # pick 15
    liftplan: 1+2+4  # pick 16

    Cloth, with █ where the warp is on top and · where the weft is
     1 █·█·█·█·█·█·
     2 ·█·█·█·█·█·█
     3 █·█·█·█·█·█·
     4 ·█·█·█·█·█·█
     5 ██··██··██··
     6 ·██··██··██·
     7 ··██··██··██
     8 █··██··██··█
     9 █···█···█···
    10 ·█···█···█··
    11 ··█···█···█·
    12 ···█···█···█
    13 ███·███·███·
    14 ·███·███·███
    15 █·███·███·██
    16 ██·███·███·█

    """
  with_tool(() => {
    expect run_command("--shafts 4 --treadles 5", input: input)
      == CommandResult { exit_code: 1, stdout: page }
  })
}

test "a draft with too few treadles is renumbered" with scenarios {
  input = """
    threading: 4 3 2 1 x2
    tieup: 1+2 2+3 3+4 4+1
    treadling: 1 2 3 4
    """
  page = """
    It won't fit: there are too few treadles for its 4 different sheds, however they're tied.
    The original uses 4 shafts, and your loom has 4.
    Here is the draft for a loom that could weave it.

    Shaft  Heddles needed
        1               2
        2               2
        3               2
        4               2

    Threading, from left to right
    threading: 1 2 3 4 1 2 3 4  # ends 1 to 8

    Lift plan: the shafts to raise
    liftplan: 3+4  # pick 1
    liftplan: 2+3  # pick 2
    liftplan: 1+2  # pick 3
    liftplan: 1+4  # pick 4

    Cloth, with █ where the warp is on top and · where the weft is
    1 ··██··██
    2 ·██··██·
    3 ██··██··
    4 █··██··█

    """
  with_tool(() => {
    expect run_command("--shafts 4 --treadles 3 --feet 1", input: input)
      == CommandResult { exit_code: 1, stdout: page }
  })
}
