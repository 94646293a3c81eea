// The printed draft and its picture are her cloth.
import server/scenarios { CommandResult, run_command }
import ../guild { Guild }
import ../made_up { Sketch }
import ../notation
import ./helpers { draft_on, made_up_job, picture_on, plain_weave, with_tool }

fn marks_for(row: [Bool], floating: Set<Size>) -> Text {
  var marks = ""
  for end, is_up in row {
    marks += if floating.has(end) { "|" } else if is_up { "█" } else { "·" }
  }

  marks
}

test "the printed draft and picture are both the original cloth" (sketch: Sketch) with scenarios {
  var original = Sketch { ..sketch, threading: sketch.threading.first_items(59) + [1] }.draft()
  original.lifts.push(Set.of([1]))
  input = notation.write_threading(original) + notation.write_lift_plan(original.lifts)
  cloth = Guild.drawdown(original)

  with_tool(() => {
    result = run_command("--shafts 8", input: input)
    expect result.exit_code == 0
    printed = notation.parse(draft_on(result.stdout))
    expect Guild.drawdown(printed) == cloth and printed.floating == original.floating
    expect picture_on(result.stdout) == cloth.map(row => marks_for(row, original.floating))
  })
}

test "the printed draft, read back in, gives the same picture and no warning" (seed: u64)
    with scenarios {
  job = made_up_job(seed)
  with_tool(() => {
    again = run_command(job.options, input: draft_on(job.page())).stdout
    expect picture_on(again) == job.picture()
    expect not again.contains("Check your draft")
  })
}

test "a wide cloth is drawn in panels" with scenarios {
  with_tool(() => {
    page = run_command("-s 2", input: "threading: 1 2 x31\nliftplan: 1").stdout
    expect page.ends_with("\nEnds 1 to 60\n1 {"█·".repeat(30)}\n\nEnds 61 to 62\n1 █·\n")
  })
}

// The rest compare whole pages.

test "a draft that fits gets a threading, a lift plan and a picture" with scenarios {
  page = """
    It fits, on 2 shafts.
    The original uses 4 shafts, and your loom has 2.

    Shaft  Heddles needed
        1               2
        2               2

    Threading, from left to right
    threading: - 1 2 1 2  # ends 1 to 5
    An end marked - never rises. Leave it out of the heddles, and pass the shuttle over it.

    Lift plan: the shafts to raise
    liftplan: 1  # pick 1
    liftplan: 2  # pick 2

    Cloth, with █ where the warp is on top and · where the weft is
    1 ·█·█·
    2 ··█·█

    """
  with_tool(() => {
    expect run_command("plain --shafts 2") == CommandResult { stdout: page }
    expect run_command("-s 2", input: plain_weave) == CommandResult { stdout: page }
  })
}

test "twill diamonds on twelve shafts come down to six" with scenarios {
  input = """
    # Twill diamonds on twelve shafts, with a border on each side.
    threading: 11 12 x4
    threading: 1 2 3 4 5 6 7 8 9 10 x4
    threading: 1
    threading: 12 11 x4

    tieup: 1+2+3+9+10+11 2+3+4+8+9+10+12 3+4+5+7+8+9+12 4+5+6+7+8+12 1+5+6+7+11 1+2+6+10+11

    treadling: 1 2 3 4 5 6 5 4 3 2
    treadling: 1
    """
  page = """
    It fits, on 6 shafts.
    The original uses 12 shafts, and your loom has 8.

    Shaft  Heddles needed
        1              13
        2              16
        3               8
        4               8
        5               8
        6               4

    Threading, from left to right
    threading: 1 2 1 2 1 2 1 2 1 3 4 2 5 6 5 2 4 3 1 3  # ends 1 to 20
    threading: 4 2 5 6 5 2 4 3 1 3 4 2 5 6 5 2 4 3 1 3  # ends 21 to 40
    threading: 4 2 5 6 5 2 4 3 1 2 1 2 1 2 1 2 1        # ends 41 to 57

    Lift plan: the shafts to raise
    liftplan: 1+3+4  # pick 1
    liftplan: 2+3+4  # pick 2
    liftplan: 2+4+5  # pick 3
    liftplan: 2+5+6  # pick 4
    liftplan: 1+5+6  # pick 5
    liftplan: 1+3+6  # pick 6
    liftplan: 1+5+6  # pick 7
    liftplan: 2+5+6  # pick 8
    liftplan: 2+4+5  # pick 9
    liftplan: 2+3+4  # pick 10
    liftplan: 1+3+4  # pick 11

    Cloth, with █ where the warp is on top and · where the weft is
     1 █·█·█·█·███·····█████·····█████·····█████·····███·█·█·█·█
     2 ·█·█·█·█·███···███·███···███·███···███·███···███·█·█·█·█·
     3 ·█·█·█·█··███·███···███·███···███·███···███·███··█·█·█·█·
     4 ·█·█·█·█···█████·····█████·····█████·····█████···█·█·█·█·
     5 █·█·█·█·█···███···█···███···█···███···█···███···█·█·█·█·█
     6 █·█·█·█·██···█···███···█···███···█···███···█···██·█·█·█·█
     7 █·█·█·█·█···███···█···███···█···███···█···███···█·█·█·█·█
     8 ·█·█·█·█···█████·····█████·····█████·····█████···█·█·█·█·
     9 ·█·█·█·█··███·███···███·███···███·███···███·███··█·█·█·█·
    10 ·█·█·█·█·███···███·███···███·███···███·███···███·█·█·█·█·
    11 █·█·█·█·███·····█████·····█████·····█████·····███·█·█·█·█

    """
  with_tool(() => {
    expect run_command("--shafts 8", input: input) == CommandResult { stdout: page }
  })
}
