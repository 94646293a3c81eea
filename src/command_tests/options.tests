// The options, and mistakes in them or in the draft.
import server/scenarios { CommandResult, run_command }
import ./helpers { with_tool }

test "an option that's given twice takes its last value" with scenarios {
  with_tool(() => {
    expect run_command("plain --shafts 1 --heddles 9 --shafts 4 --heddles 1")
      == run_command("plain --shafts 4 --heddles 1")
  })
}

test "bad input is refused with exit code 2" with scenarios {
  with_tool(() => {
    expect run_command("missing -s 8")
      == CommandResult { exit_code: 2, stderr: "rethread: \"missing\": no such file or folder\n" }
    expect run_command("bad -s 8") == CommandResult {
      exit_code: 2,
      stderr: "rethread: line 2: expected numbers from 1 up, as in 1+3, or - for none, but found 'one'\n",
    }

    expect run_command("plain").exit_code == 2
    expect run_command("plain --shafts 0").exit_code == 2
  })
}

test "a treadle that isn't in the tie-up is refused, with its line" with scenarios {
  with_tool(() => {
    result = run_command("--shafts 4", input: "threading: 1 2\ntreadling: 1 3\ntieup: 1 2\n")
    expect result.exit_code == 2 and result.stdout == ""
    expect result.stderr.contains("line 2: treadle 3 isn't in the tieup")
  })
}

test "a list of heddles that's one short is refused" with scenarios {
  with_tool(() => {
    result = run_command("--shafts 4 --heddles 9,9,9", input: "threading: 1 2\nliftplan: 1 2\n")
    expect result.exit_code == 2 and result.stdout == "" and result.stderr.contains("--heddles")
  })
}

test "heddles that don't describe the loom are refused" with scenarios {
  with_tool(() => {
    expect run_command(
      "plain --shafts 3 --heddles={each("0", "-1", "many", "9,9", "9,9,9,9", "9,,9")}"
    )
      == CommandResult {
        exit_code: 2,
        stderr: "rethread: --heddles takes one number from 1 up, or a number for each shaft with commas between\n",
      }
  })
}

test "treadles or feet that don't describe the loom are refused" with scenarios {
  with_tool(() => {
    mistake = each(
      "--treadles=0",
      "--treadles=-1",
      "--treadles=ten",
      "--treadles=4 --feet=0",
      "--treadles=4 --feet=3",
      "--feet=1",
      "--feet=2",
    )
    result = run_command("plain --shafts 4 {mistake}")
    expect result.exit_code == 2 and result.stdout == ""
    expect result.stderr.lines()[0]
      .contains(if mistake.contains(" ") { "--feet" } else { "--treadles" })
  })
}

// The rest compare whole pages.

test "repeated options, a byte-order mark, capitals and mixed line endings are all read"
    with scenarios {
  input = "\u{feff}THREADING: 1 2 3 4 x15  # body\rThreading: 5 5\r\nLiftPlan: 1+3+5 2+4+5\n"
  page = """
    It fits, on 5 shafts: 3 for the cloth, and 2 more to have enough heddles.
    The original uses 5 shafts, and your loom has 6.

    Shaft  Heddles needed
        1              15
        2              15
        3              15
        4              15
        5               2

    Threading, from left to right
    threading: 1 2 3 4 1 2 3 4 1 2 3 4 1 2 3 4 1 2 3 4  # ends 1 to 20
    threading: 1 2 3 4 1 2 3 4 1 2 3 4 1 2 3 4 1 2 3 4  # ends 21 to 40
    threading: 1 2 3 4 1 2 3 4 1 2 3 4 1 2 3 4 1 2 3 4  # ends 41 to 60
    threading: 5 5                                      # ends 61 to 62

    Lift plan: the shafts to raise
    liftplan: 1+3+5  # pick 1
    liftplan: 2+4+5  # pick 2

    Cloth, with █ where the warp is on top and · where the weft is

    Ends 1 to 60
    1 █·█·█·█·█·█·█·█·█·█·█·█·█·█·█·█·█·█·█·█·█·█·█·█·█·█·█·█·█·█·
    2 ·█·█·█·█·█·█·█·█·█·█·█·█·█·█·█·█·█·█·█·█·█·█·█·█·█·█·█·█·█·█

    Ends 61 to 62
    1 ██
    2 ██

    """
  with_tool(() => {
    expect run_command("-s 2 --heddles 99 --shafts 6 --heddles 20", input: input)
      == CommandResult { stdout: page }
  })
}
