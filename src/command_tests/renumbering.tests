// When she has to rethread, and the line that says why if that saves no shaft.
import random
import server/scenarios { CommandResult, run_command }
import ./helpers { Job, made_up_floor_job, threading_on, with_tool }

test "she's told why just if she has to rethread onto as many shafts as she had" (seed: u64)
    with scenarios {
  var rng = random.new(seed ^ 1)
  (shafts, count) = (rng.between(4, 8), rng.between(2, 4))
  counts = List.filled_by(shafts, _ => rng.between(0, 5))
  (heddles, option) = each(
    (List.filled(shafts, Int.max_value()), Text("")),
    (List.filled(shafts, count), " --heddles {count}"),
    (counts, " --heddles {counts.map(has => "{has}").join(",")}"),
  )
  var numbers = List.filled_by(8, at => Int(at + 1))
  rng.shuffle(edit numbers)
  job = Job { ..made_up_floor_job(seed), options: "--shafts {shafts}{option}" }.renumbered(numbers)
  used = Set.of(job.ends.filter_map(end => end.to_int())).size

  with_tool(() => {
    page = job.page()
    is_rethreaded = page.starts_with("It fits, on {used} shaft") and threading_on(page) != job.ends
    expect page.count("Your numbers") == Int(is_rethreaded)
    if is_rethreaded {
      expect job.obstacle(heddles) is some(reason)
        and page.lines()[2 + job.warnings().size] == "Your numbers can't be kept: {reason}."
    }
  })
}

// The rest compare whole pages.

test "a draft that saves a shaft is renumbered" with scenarios {
  input = """
    threading: 6 5 4 3 2 1
    liftplan: 1+2+5+6 2+3+6 3+4 1+4+5
    """
  page = """
    It fits, on 4 shafts.
    The original uses 6 shafts, and your loom has 8.

    Shaft  Heddles needed
        1               2
        2               2
        3               1
        4               1

    Threading, from left to right
    threading: 1 2 3 4 1 2  # ends 1 to 6

    Lift plan: the shafts to raise
    liftplan: 1+2  # pick 1
    liftplan: 1+4  # pick 2
    liftplan: 3+4  # pick 3
    liftplan: 2+3  # pick 4

    Cloth, with █ where the warp is on top and · where the weft is
    1 ██··██
    2 █··██·
    3 ··██··
    4 ·██··█

    """
  with_tool(() => {
    expect run_command("--shafts 8", input: input) == CommandResult { stdout: page }
  })
}

test "a draft that has to be spread onto more shafts than she used is renumbered" with scenarios {
  input = """
    threading: 3 2 3 1 3 2
    liftplan: 3 1+2 2+3
    """
  page = """
    It fits, on 4 shafts: 3 for the cloth, and 1 more to have enough heddles.
    The original uses 3 shafts, and your loom has 4.

    Shaft  Heddles needed
        1               2
        2               2
        3               1
        4               1

    Threading, from left to right
    threading: 1 2 4 3 1 2  # ends 1 to 6

    Lift plan: the shafts to raise
    liftplan: 1+4    # pick 1
    liftplan: 2+3    # pick 2
    liftplan: 1+2+4  # pick 3

    Cloth, with █ where the warp is on top and · where the weft is
    1 █·█·█·
    2 ·█·█·█
    3 ███·██

    """
  with_tool(() => {
    expect run_command("--shafts 4 --heddles 2", input: input) == CommandResult { stdout: page }
  })
}

test "she's told which shaft is a heddle short, when that moves every end" with scenarios {
  input = """
    threading: 1 2 3 4 x10
    liftplan: 1+2 2+3 3+4 4+1
    """
  page = """
    It fits, on 4 shafts.
    The original uses 4 shafts, and your loom has 8.
    Your numbers can't be kept: shaft 4 needs 10 heddles, and has 9.

    Shaft  Heddles needed
        1               0
        2               0
        3               0
        4               0
        5              10
        6              10
        7              10
        8              10

    Threading, from left to right
    threading: 8 7 6 5 8 7 6 5 8 7 6 5 8 7 6 5 8 7 6 5  # ends 1 to 20
    threading: 8 7 6 5 8 7 6 5 8 7 6 5 8 7 6 5 8 7 6 5  # ends 21 to 40

    Lift plan: the shafts to raise
    liftplan: 7+8  # pick 1
    liftplan: 6+7  # pick 2
    liftplan: 5+6  # pick 3
    liftplan: 5+8  # pick 4

    Cloth, with █ where the warp is on top and · where the weft is
    1 ██··██··██··██··██··██··██··██··██··██··
    2 ·██··██··██··██··██··██··██··██··██··██·
    3 ··██··██··██··██··██··██··██··██··██··██
    4 █··██··██··██··██··██··██··██··██··██··█

    """
  with_tool(() => {
    expect run_command("--shafts 8 --heddles 10,10,10,9,20,20,20,20", input: input)
      == CommandResult { stdout: page }
  })
}

test "she's told of her lowest shaft that the loom lacks, after any warnings" with scenarios {
  input = """
    threading: 8 6 4 2 x2
    liftplan: 2+3+4 4+6 6+8 2+8
    """
  page = """
    It fits, on 4 shafts.
    The original uses 4 shafts, and your loom has 4.
    Check your draft: shaft 3 rises but has no ends.
    Your numbers can't be kept: your loom has no shaft 6.

    Shaft  Heddles needed
        1               2
        2               2
        3               2
        4               2

    Threading, from left to right
    threading: 1 2 3 4 1 2 3 4  # ends 1 to 8

    Lift plan: the shafts to raise
    liftplan: 3+4  # pick 1
    liftplan: 2+3  # pick 2
    liftplan: 1+2  # pick 3
    liftplan: 1+4  # pick 4

    Cloth, with █ where the warp is on top and · where the weft is
    1 ··██··██
    2 ·██··██·
    3 ██··██··
    4 █··██··█

    """
  with_tool(() => {
    expect run_command("--shafts 4", input: input) == CommandResult { stdout: page }
  })
}

test "she's told of a shaft that has no heddles" with scenarios {
  input = """
    threading: 2 1 2
    liftplan: 1 2
    """
  page = """
    It fits, on 2 shafts.
    The original uses 2 shafts, and your loom has 3.
    Your numbers can't be kept: shaft 1 needs 1 heddle, and has 0.

    Shaft  Heddles needed
        1               0
        2               2
        3               1

    Threading, from left to right
    threading: 2 3 2  # ends 1 to 3

    Lift plan: the shafts to raise
    liftplan: 3  # pick 1
    liftplan: 2  # pick 2

    Cloth, with █ where the warp is on top and · where the weft is
    1 ·█·
    2 █·█

    """
  with_tool(() => {
    expect run_command("--shafts 3 --heddles 0,2,1", input: input) == CommandResult { stdout: page }
  })
}
