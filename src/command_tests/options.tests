// The options, and mistakes in them or in the draft.
import server/scenarios { CommandResult, run_command }
import ./helpers { with_tool }

test "an option that's given twice takes its last value" with scenarios {
  with_tool(() => {
    expect run_command("plain --shafts 1 --heddles 9 --shafts 4 --heddles 1")
      == run_command("plain --shafts 4 --heddles 1")
  })
}

test "bad input is refused with exit code 2" with scenarios {
  with_tool(() => {
    expect run_command("missing -s 8")
      == CommandResult { exit_code: 2, stderr: "rethread: \"missing\": no such file or folder\n" }
    expect run_command("bad -s 8") == CommandResult {
      exit_code: 2,
      stderr: "rethread: line 2: expected numbers from 1 up, as in 1+3, or - for none, but found 'one'\n",
    }

    expect run_command("plain").exit_code == 2
    expect run_command("plain --shafts 0").exit_code == 2
  })
}

test "heddles that don't describe the loom are refused" with scenarios {
  with_tool(() => {
    expect run_command(
      "plain --shafts 3 --heddles={each("0", "-1", "many", "9,9", "9,9,9,9", "9,,9")}"
    )
      == CommandResult {
        exit_code: 2,
        stderr: "rethread: --heddles takes one number from 1 up, or a number for each shaft with commas between\n",
      }
  })
}

test "treadles or feet that don't describe the loom are refused" with scenarios {
  with_tool(() => {
    mistake = each(
      "--treadles=0",
      "--treadles=-1",
      "--treadles=ten",
      "--treadles=4 --feet=0",
      "--treadles=4 --feet=3",
      "--feet=1",
      "--feet=2",
    )
    result = run_command("plain --shafts 4 {mistake}")
    expect result.exit_code == 2 and result.stdout == ""
    expect result.stderr.lines()[0]
      .contains(if mistake.contains(" ") { "--feet" } else { "--treadles" })
  })
}
