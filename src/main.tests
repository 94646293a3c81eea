// The guild's check of the cloth, and what main does when that fails. The other tests of the whole
// command are in command_tests/, by subject.
import sim
import system { FakeDisk, FakeEnv, FakeLog, FakeStdout }
import ./command_tests/helpers { plain_weave }

fn disk_with_draft() -> FakeDisk {
  var disk = FakeDisk.new()
  disk.files["plain"] = plain_weave.bytes
  disk
}

test "nothing is printed if the guild's code draws a different cloth"
    with Env = FakeEnv.new(),
      Fs, Disk = disk_with_draft(),
      Log = FakeLog.new(),
      Stdout, Console = FakeStdout.new() {
  Env.arguments = ["plain", "--shafts", "8"]
  Guild.drawdown.answer_next([
    [false, true, false, true, false],
    [false, false, true, false, false],
  ])
  expect main() == 3 and Stdout.out == ""
  expect Log.lines.any(line => line.contains("draws a different cloth"))
}

// Dies on any draft that uses this many shafts, as a call does when the guild's process has ended.
type DyingGuild { shafts: Int }

DyingGuild is Guild {
  fn drawdown(self, draft: Draft) -> Drawdown {
    if draft.shafts_used() == @shafts { panic("the guild's process ended") }
    []
  }

  fn reduce(self, draft: Draft) -> Draft { draft }
}

test "nothing is printed if the guild's code dies, on either draft and whatever the verdict"
    with Env = FakeEnv.new(),
      Fs, Disk = disk_with_draft(),
      Log = FakeLog.new(),
      Stdout, Console = FakeStdout.new() {
  sim.allow_panics(1)
  Env.arguments = ["plain", "--shafts", each("8", "1"), "--treadles", each("2", "1")]
  with Guild = DyingGuild { shafts: each(4, 2) } { expect main() == 3 and Stdout.out == "" }

  expect Log.lines.any(line => line.contains("the guild's code couldn't check the cloth"))
}

test "the guild's code is given her draft and the new one"
    with Env = FakeEnv.new(), Fs, Disk = disk_with_draft(), Stdout, Console = FakeStdout.new() {
  Env.arguments = ["plain", "--shafts", "8"]
  expect main() == 0
  expect Guild.drawdown.calls.map(call => call.args.draft.threading).sorted()
    == [[0, 1, 2, 1, 2], [0, 1, 2, 3, 4]]
}
