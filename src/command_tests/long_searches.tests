// The notice that a search for a tie-up may take long, and drafts that get it.
import server/scenarios { CommandResult, run_command }
import ./helpers { with_tool }

const may_take_long =
  "rethread: finding the best tie-up may take long. Leave out --treadles to get a lift plan.\n"

// Each shaft rises alone, and then with the next.
fn two_sheds_a_shaft(shafts: Size) -> Text {
  List
    .filled_by(
      shafts,
      at => "threading: {at + 1}\nliftplan: {at + 1} {at + 1}+{(at + 1) % shafts + 1}",
    )
    .join("\n")
}

test "she's told once that a search may take long, beyond 8 shafts or 10 treadles" with scenarios {
  (shafts, treadles) = (each(8, 9), each(10, 11))
  with_tool(() => {
    result = run_command("-s {shafts} --treadles {treadles}", input: two_sheds_a_shaft(shafts))
    expect result.exit_code == 0 and not result.stdout.contains("long")
    expect result.stderr == if shafts > 8 or treadles > 10 { may_take_long } else { "" }
  })
}

test "she isn't told so if no search is needed" with scenarios {
  options = each(
    "--shafts 12",
    "--shafts 12 --treadles 24",
    "--shafts 12 --treadles 14 --feet 1",
    "--shafts 12 --treadles 6",
    "--shafts 11 --treadles 14",
    "--shafts 12 --treadles 14 --heddles 1,1,1,1,1,1,1,1,1,1,1,0",
  )
  with_tool(() => {
    result = run_command(options, input: two_sheds_a_shaft(12))
    expect result.exit_code <= 1 and result.stderr == ""
  })
}

test "repeated sheds, empty picks and spare shafts don't make a search seem long" with scenarios {
  (shafts, treadles) = each((8, 10), (12, 24))
  input = two_sheds_a_shaft(shafts) + "\nthreading: 1 1\nliftplan: 2+1 - 1"
  with_tool(() => {
    result = run_command("--shafts 16 --heddles 1 --treadles {treadles}", input: input)
    expect result.stdout.starts_with("It fits, on {shafts + 2} shafts") and result.stderr == ""
  })
}

// The rest compare whole pages.

test "a taqueté is refused on twelve treadles" with scenarios {
  set_time_limit(120s)
  input = """
    # Taquete in six blocks, on a skeleton tie-up of 14 treadles.
    threading: 1 3 2 3 1 4 2 4 1 5 2 5 1 6 2 6 1 7 2 7 1 8 2 8
    tieup: 1 2 3 4+5+6+7+8 4 3+5+6+7+8 5 3+4+6+7+8 6 3+4+5+7+8 7 3+4+5+6+8 8 3+4+5+6+7
    treadling: 1+3 1+4 2+3 2+4
    treadling: 1+5 1+6 2+5 2+6
    treadling: 1+7 1+8 2+7 2+8
    treadling: 1+9 1+10 2+9 2+10
    treadling: 1+11 1+12 2+11 2+12
    treadling: 1+13 1+14 2+13 2+14
    """
  page = """
    It won't fit: there are too few treadles for its 24 different sheds, however they're tied.
    The original uses 8 shafts, and your loom has 8.
    Here is the draft for a loom that could weave it.

    Shaft  Heddles needed
        1               6
        2               2
        3               6
        4               2
        5               2
        6               2
        7               2
        8               2

    Threading, from left to right
    threading: 1 2 3 2 1 4 3 4 1 5 3 5 1 6 3 6 1 7 3 7  # ends 1 to 20
    threading: 1 8 3 8                                  # ends 21 to 24

    Lift plan: the shafts to raise
    liftplan: 1+2          # pick 1
    liftplan: 1+4+5+6+7+8  # pick 2
    liftplan: 2+3          # pick 3
    liftplan: 3+4+5+6+7+8  # pick 4
    liftplan: 1+4          # pick 5
    liftplan: 1+2+5+6+7+8  # pick 6
    liftplan: 3+4          # pick 7
    liftplan: 2+3+5+6+7+8  # pick 8
    liftplan: 1+5          # pick 9
    liftplan: 1+2+4+6+7+8  # pick 10
    liftplan: 3+5          # pick 11
    liftplan: 2+3+4+6+7+8  # pick 12
    liftplan: 1+6          # pick 13
    liftplan: 1+2+4+5+7+8  # pick 14
    liftplan: 3+6          # pick 15
    liftplan: 2+3+4+5+7+8  # pick 16
    liftplan: 1+7          # pick 17
    liftplan: 1+2+4+5+6+8  # pick 18
    liftplan: 3+7          # pick 19
    liftplan: 2+3+4+5+6+8  # pick 20
    liftplan: 1+8          # pick 21
    liftplan: 1+2+4+5+6+7  # pick 22
    liftplan: 3+8          # pick 23
    liftplan: 2+3+4+5+6+7  # pick 24

    Cloth, with █ where the warp is on top and · where the weft is
     1 ██·██···█···█···█···█···
     2 █···██·███·███·███·███·█
     3 ·███··█···█···█···█···█·
     4 ··█··███·███·███·███·███
     5 █···██·██···█···█···█···
     6 ██·██···██·███·███·███·█
     7 ··█··███··█···█···█···█·
     8 ·███··█··███·███·███·███
     9 █···█···██·██···█···█···
    10 ██·███·██···██·███·███·█
    11 ··█···█··███··█···█···█·
    12 ·███·███··█··███·███·███
    13 █···█···█···██·██···█···
    14 ██·███·███·██···██·███·█
    15 ··█···█···█··███··█···█·
    16 ·███·███·███··█··███·███
    17 █···█···█···█···██·██···
    18 ██·███·███·███·██···██·█
    19 ··█···█···█···█··███··█·
    20 ·███·███·███·███··█··███
    21 █···█···█···█···█···██·█
    22 ██·███·███·███·███·██···
    23 ··█···█···█···█···█··███
    24 ·███·███·███·███·███··█·

    """
  with_tool(() => {
    expect run_command("--shafts 8 --treadles 12", input: input)
      == CommandResult { exit_code: 1, stdout: page, stderr: may_take_long }
  })
}

test "a shaded satin is refused on fourteen treadles" with scenarios {
  set_time_limit(120s)
  input = """
    # A shaded satin.
    threading: 1 2 3 4 5 6 7 8
    liftplan: 1 4 7 2 5 8 3 6 1+2 4+5 7+8 2+3 5+6 1+8 3+4 6+7 1+2+3 4+5+6 1+7+8 2+3+4 5+6+7 1+2+8 3+4+5 6+7+8 1+2+3+4 4+5+6+7 1+2+7+8 2+3+4+5 5+6+7+8 1+2+3+8 3+4+5+6 1+6+7+8 1+2+3+4+5 4+5+6+7+8 1+2+3+7+8 2+3+4+5+6 1+5+6+7+8 1+2+3+4+8 3+4+5+6+7 1+2+6+7+8 1+2+3+4+5+6 1+4+5+6+7+8 1+2+3+4+7+8 2+3+4+5+6+7 1+2+5+6+7+8 1+2+3+4+5+8 3+4+5+6+7+8 1+2+3+6+7+8 1+2+3+4+5+6+7 1+2+4+5+6+7+8 1+2+3+4+5+7+8 2+3+4+5+6+7+8 1+2+3+5+6+7+8 1+2+3+4+5+6+8 1+3+4+5+6+7+8 1+2+3+4+6+7+8
    """
  page = """
    It won't fit: there are too few treadles for its 56 different sheds, however they're tied.
    The original uses 8 shafts, and your loom has 8.
    Here is the draft for a loom that could weave it.

    Shaft  Heddles needed
        1               1
        2               1
        3               1
        4               1
        5               1
        6               1
        7               1
        8               1

    Threading, from left to right
    threading: 1 2 3 4 5 6 7 8  # ends 1 to 8

    Lift plan: the shafts to raise
    liftplan: 1              # pick 1
    liftplan: 4              # pick 2
    liftplan: 7              # pick 3
    liftplan: 2              # pick 4
    liftplan: 5              # pick 5
    liftplan: 8              # pick 6
    liftplan: 3              # pick 7
    liftplan: 6              # pick 8
    liftplan: 1+2            # pick 9
    liftplan: 4+5            # pick 10
    liftplan: 7+8            # pick 11
    liftplan: 2+3            # pick 12
    liftplan: 5+6            # pick 13
    liftplan: 1+8            # pick 14
    liftplan: 3+4            # pick 15
    liftplan: 6+7            # pick 16
    liftplan: 1+2+3          # pick 17
    liftplan: 4+5+6          # pick 18
    liftplan: 1+7+8          # pick 19
    liftplan: 2+3+4          # pick 20
    liftplan: 5+6+7          # pick 21
    liftplan: 1+2+8          # pick 22
    liftplan: 3+4+5          # pick 23
    liftplan: 6+7+8          # pick 24
    liftplan: 1+2+3+4        # pick 25
    liftplan: 4+5+6+7        # pick 26
    liftplan: 1+2+7+8        # pick 27
    liftplan: 2+3+4+5        # pick 28
    liftplan: 5+6+7+8        # pick 29
    liftplan: 1+2+3+8        # pick 30
    liftplan: 3+4+5+6        # pick 31
    liftplan: 1+6+7+8        # pick 32
    liftplan: 1+2+3+4+5      # pick 33
    liftplan: 4+5+6+7+8      # pick 34
    liftplan: 1+2+3+7+8      # pick 35
    liftplan: 2+3+4+5+6      # pick 36
    liftplan: 1+5+6+7+8      # pick 37
    liftplan: 1+2+3+4+8      # pick 38
    liftplan: 3+4+5+6+7      # pick 39
    liftplan: 1+2+6+7+8      # pick 40
    liftplan: 1+2+3+4+5+6    # pick 41
    liftplan: 1+4+5+6+7+8    # pick 42
    liftplan: 1+2+3+4+7+8    # pick 43
    liftplan: 2+3+4+5+6+7    # pick 44
    liftplan: 1+2+5+6+7+8    # pick 45
    liftplan: 1+2+3+4+5+8    # pick 46
    liftplan: 3+4+5+6+7+8    # pick 47
    liftplan: 1+2+3+6+7+8    # pick 48
    liftplan: 1+2+3+4+5+6+7  # pick 49
    liftplan: 1+2+4+5+6+7+8  # pick 50
    liftplan: 1+2+3+4+5+7+8  # pick 51
    liftplan: 2+3+4+5+6+7+8  # pick 52
    liftplan: 1+2+3+5+6+7+8  # pick 53
    liftplan: 1+2+3+4+5+6+8  # pick 54
    liftplan: 1+3+4+5+6+7+8  # pick 55
    liftplan: 1+2+3+4+6+7+8  # pick 56

    Cloth, with █ where the warp is on top and · where the weft is
     1 █·······
     2 ···█····
     3 ······█·
     4 ·█······
     5 ····█···
     6 ·······█
     7 ··█·····
     8 ·····█··
     9 ██······
    10 ···██···
    11 ······██
    12 ·██·····
    13 ····██··
    14 █······█
    15 ··██····
    16 ·····██·
    17 ███·····
    18 ···███··
    19 █·····██
    20 ·███····
    21 ····███·
    22 ██·····█
    23 ··███···
    24 ·····███
    25 ████····
    26 ···████·
    27 ██····██
    28 ·████···
    29 ····████
    30 ███····█
    31 ··████··
    32 █····███
    33 █████···
    34 ···█████
    35 ███···██
    36 ·█████··
    37 █···████
    38 ████···█
    39 ··█████·
    40 ██···███
    41 ██████··
    42 █··█████
    43 ████··██
    44 ·██████·
    45 ██··████
    46 █████··█
    47 ··██████
    48 ███··███
    49 ███████·
    50 ██·█████
    51 █████·██
    52 ·███████
    53 ███·████
    54 ██████·█
    55 █·██████
    56 ████·███

    """
  with_tool(() => {
    expect run_command("--shafts 8 --treadles 14", input: input)
      == CommandResult { exit_code: 1, stdout: page, stderr: may_take_long }
  })
}

test "nine shafts get the notice, and then their tie-up" with scenarios {
  input = """
    threading: 1 2 3 4 5 6 7 8 9
    liftplan: 1 2 3 4 5 6 7 8 9 1+2 3+4 5+6
    liftplan: 8+9 x2
    """
  page = """
    It fits, on 9 shafts.
    Treadles used: 10 of 10. Picks that take two feet: 3 of 14.
    The original uses 9 shafts, and your loom has 12.

    Shaft  Heddles needed
        1               1
        2               1
        3               1
        4               1
        5               1
        6               1
        7               1
        8               1
        9               1

    Threading, from left to right
    threading: 1 2 3 4 5 6 7 8 9  # ends 1 to 9

    Tie-up: the shafts that each treadle raises
    tieup: 1    # treadle 1
    tieup: 2    # treadle 2
    tieup: 3    # treadle 3
    tieup: 4    # treadle 4
    tieup: 5    # treadle 5
    tieup: 6    # treadle 6
    tieup: 7    # treadle 7
    tieup: 8    # treadle 8
    tieup: 9    # treadle 9
    tieup: 8+9  # treadle 10

    Treadling: the treadles to press
    treadling: 1    # pick 1
    treadling: 2    # pick 2
    treadling: 3    # pick 3
    treadling: 4    # pick 4
    treadling: 5    # pick 5
    treadling: 6    # pick 6
    treadling: 7    # pick 7
    treadling: 8    # pick 8
    treadling: 9    # pick 9
    treadling: 1+2  # pick 10
    treadling: 3+4  # pick 11
    treadling: 5+6  # pick 12
    treadling: 10   # pick 13
    treadling: 10   # pick 14

    Cloth, with █ where the warp is on top and · where the weft is
     1 █········
     2 ·█·······
     3 ··█······
     4 ···█·····
     5 ····█····
     6 ·····█···
     7 ······█··
     8 ·······█·
     9 ········█
    10 ██·······
    11 ··██·····
    12 ····██···
    13 ·······██
    14 ·······██

    """
  with_tool(() => {
    expect run_command("--shafts 12 --treadles 10", input: input)
      == CommandResult { stdout: page, stderr: may_take_long }
  })
}
