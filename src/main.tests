// These tests run the real main, and the guild's real Rust code, on a simulated machine.
import sim
import system { FakeDisk, FakeEnv, FakeLog, FakeStdout }
import server/scenarios { CommandResult, run_command }
import ./command_tests/helpers {
  Job, draft_on, expect_numbered_by_first_use, made_up_floor_job, made_up_job, numbers_on,
  picture_on, plain_weave, threading_on, with_tool,
}
import ./made_up { Sketch }

test "a draft that fits gets a threading, a lift plan and a picture" with scenarios {
  page = """
    It fits, on 2 shafts.
    The original uses 4 shafts, and your loom has 2.

    Shaft  Heddles needed
        1               2
        2               2

    Threading, from left to right
    threading: - 1 2 1 2  # ends 1 to 5
    An end marked - never rises. Leave it out of the heddles, and pass the shuttle over it.

    Lift plan: the shafts to raise
    liftplan: 1  # pick 1
    liftplan: 2  # pick 2

    Cloth, with █ where the warp is on top and · where the weft is
    1 ·█·█·
    2 ··█·█

    """
  with_tool(() => {
    expect run_command("plain --shafts 2") == CommandResult { stdout: page }
    expect run_command("-s 2", input: plain_weave) == CommandResult { stdout: page }
  })
}

test "heddles that don't describe the loom are refused" with scenarios {
  with_tool(() => {
    expect run_command(
      "plain --shafts 3 --heddles={each("0", "-1", "many", "9,9", "9,9,9,9", "9,,9")}"
    )
      == CommandResult {
        exit_code: 2,
        stderr: "rethread: --heddles takes one number from 1 up, or a number for each shaft with commas between\n",
      }
  })
}

test "an option that's given twice takes its last value" with scenarios {
  with_tool(() => {
    expect run_command("plain --shafts 1 --heddles 9 --shafts 4 --heddles 1")
      == run_command("plain --shafts 4 --heddles 1")
  })
}

test "a wide cloth is drawn in panels" with scenarios {
  with_tool(() => {
    page = run_command("-s 2", input: "threading: 1 2 x31\nliftplan: 1").stdout
    expect page.ends_with("\nEnds 1 to 60\n1 {"█·".repeat(30)}\n\nEnds 61 to 62\n1 █·\n")
  })
}

test "the printed draft and picture are both the original cloth" (sketch: Sketch) with scenarios {
  var original = Sketch { ..sketch, threading: sketch.threading.first_items(59) + [1] }.draft()
  original.lifts.push(Set.of([1]))
  input = notation.write_threading(original) + notation.write_lift_plan(original.lifts)
  cloth = Guild.drawdown(original)
  picture = cloth.map(
    row => List
      .filled_by(row.size, end => {
        if original.floating.has(end) {
          Text("|")
        } else if row[end] {
          Text("█")
        } else {
          Text("·")
        }
      })
      .join("")
  )

  with_tool(() => {
    result = run_command("--shafts 8", input: input)
    expect result.exit_code == 0
    printed = notation.parse(draft_on(result.stdout))
    expect Guild.drawdown(printed) == cloth and printed.floating == original.floating
    expect picture_on(result.stdout) == picture
  })
}

test "bad input is refused with exit code 2" with scenarios {
  with_tool(() => {
    expect run_command("missing -s 8")
      == CommandResult { exit_code: 2, stderr: "rethread: \"missing\": no such file or folder\n" }
    expect run_command("bad -s 8") == CommandResult {
      exit_code: 2,
      stderr: "rethread: line 2: expected numbers from 1 up, as in 1+3, or - for none, but found 'one'\n",
    }

    expect run_command("plain").exit_code == 2
    expect run_command("plain --shafts 0").exit_code == 2
  })
}

fn disk_with_draft() -> FakeDisk {
  var disk = FakeDisk.new()
  disk.files["plain"] = plain_weave.bytes
  disk
}

test "nothing is printed if the guild's code draws a different cloth"
    with Env = FakeEnv.new(),
      Fs, Disk = disk_with_draft(),
      Log = FakeLog.new(),
      Stdout, Console = FakeStdout.new() {
  Env.arguments = ["plain", "--shafts", "8"]
  Guild.drawdown.answer_next([
    [false, true, false, true, false],
    [false, false, true, false, false],
  ])
  expect main() == 3 and Stdout.out == ""
  expect Log.lines.any(line => line.contains("draws a different cloth"))
}

// Dies on any draft that uses this many shafts, as a call does when the guild's process has ended.
type DyingGuild { shafts: Int }

DyingGuild is Guild {
  fn drawdown(self, draft: Draft) -> Drawdown {
    if draft.shafts_used() == @shafts { panic("the guild's process ended") }
    []
  }

  fn reduce(self, draft: Draft) -> Draft { draft }
}

test "nothing is printed if the guild's code dies, on either draft and whatever the verdict"
    with Env = FakeEnv.new(),
      Fs, Disk = disk_with_draft(),
      Log = FakeLog.new(),
      Stdout, Console = FakeStdout.new() {
  sim.allow_panics(1)
  Env.arguments = ["plain", "--shafts", each("8", "1"), "--treadles", each("2", "1")]
  with Guild = DyingGuild { shafts: each(4, 2) } { expect main() == 3 and Stdout.out == "" }

  expect Log.lines.any(line => line.contains("the guild's code couldn't check the cloth"))
}

test "the guild's code is given her draft and the new one"
    with Env = FakeEnv.new(), Fs, Disk = disk_with_draft(), Stdout, Console = FakeStdout.new() {
  Env.arguments = ["plain", "--shafts", "8"]
  expect main() == 0
  expect Guild.drawdown.calls.map(call => call.args.draft.threading).sorted()
    == [[0, 1, 2, 1, 2], [0, 1, 2, 3, 4]]
}

test "the printed draft, read back in, gives the same picture and no warning" (seed: u64)
    with scenarios {
  job = made_up_job(seed)
  with_tool(() => {
    again = run_command(job.options, input: draft_on(job.page())).stdout
    expect picture_on(again) == job.picture()
    expect not again.contains("Check your draft")
  })
}

test "treadles or feet that don't describe the loom are refused" with scenarios {
  with_tool(() => {
    mistake = each(
      "--treadles=0",
      "--treadles=-1",
      "--treadles=ten",
      "--treadles=4 --feet=0",
      "--treadles=4 --feet=3",
      "--feet=1",
      "--feet=2",
    )
    result = run_command("plain --shafts 4 {mistake}")
    expect result.exit_code == 2 and result.stdout == ""
    expect result.stderr.lines()[0]
      .contains(if mistake.contains(" ") { "--feet" } else { "--treadles" })
  })
}
