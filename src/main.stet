// rethread [DRAFT] --shafts N [--heddles N[,N...]] [--treadles N [--feet 1|2]]
//
// Reads a draft, fits it to the loom, has the guild's code check the cloth, and prints the result.
import cli
import io
import system
import tasks
import ./draft { Count, Draft }
import ./guild { Drawdown, Guild }
import ./loom { Heddles, Loom }
import ./notation
import ./printout
import ./heddles/spreading { HeddleCount }
import ./treadles/choose_presses { Feet, Treadles }

// Rethreads a weaving draft onto the fewest shafts that give the same cloth.
data Options {
  draft: cli.File?,  // the draft to read, in place of standard input
  shafts: Count,     // how many shafts your loom has
  heddles: Text?,    // how many heddles each shaft has, as in 100, or 150,150,80,80 from shaft 1
  treadles: Count?,  // how many treadles it has, to get a tie-up in place of a lift plan
  feet: Feet?,       // how many treadles you can press at once, which is 2 unless you say 1
} where feet is none or treadles is not none, "--feet needs --treadles"

Options is cli.Cli {
  draft as "DRAFT",
  shafts as "-s --shafts N",
  heddles as "--heddles N",
  treadles as "--treadles N",
  feet as "--feet N"
}

const exit_fits = 0
const exit_does_not_fit = 1
const exit_bad_input = 2
const exit_no_answer = 3

type Failure = bad_input(Text) | cloth_differs | cloth_unchecked | write_failed(Text)

// Returns none unless the text is one count for all the shafts, or a count for each.
fn parse_heddles(text: Str, shafts: Count) -> Heddles? {
  var counts = List<HeddleCount>()
  for part in text.split(',') {
    counts.push(try HeddleCount.of(try part.trim().parse_digits(10)))
  }

  if counts is [count] { return :on_each_shaft(try Count.of(count)) }
  if counts.size == shafts { :by_shaft(counts) } else { none }
}

fn Options.loom(self) -> Loom {
  treadles = @treadles.map(count => Treadles { count, feet: @feet else 2 })
  text = @heddles else return Loom { shafts: @shafts, heddles: :plenty, treadles }
  heddles = parse_heddles(text, @shafts) else fail Failure.bad_input(
    "--heddles takes one number from 1 up, or a number for each shaft with commas between"
  )

  Loom { shafts: @shafts, heddles, treadles }
}

fn read_draft(file: cli.File?) -> Draft {
  bytes = io.reader_or_stdin(file?.path()).read_all() catch e { fail Failure.bad_input("{e}") }
  text = bytes.utf8() else fail Failure.bad_input("the draft isn't UTF-8 text")
  notation.parse(text) catch bad { fail Failure.bad_input(bad.message()) }
}

// Has the guild's code draw both drafts, and returns the cloth if they agree.
fn checked_cloth(original: Draft, rethreaded: Draft) -> Drawdown {
  cloth = Guild.drawdown(rethreaded)
  if cloth != Guild.drawdown(original) { fail Failure.cloth_differs }
  cloth
}

fn run(options: Options) -> u8 {
  // The page's picture is what the guild's code drew from her draft, and from the new one too.
  claim before printout.write(hers, _, shown, drawn) {
    (last read_draft returned given and identical(given, hers))
      and (any Guild.drawdown(draft) returned rows { identical(draft, hers) and rows == drawn })
      and any Guild.drawdown(draft) returned rows {
        identical(draft, shown.draft) and rows == drawn
      }
  }

  // The page and the exit code report the fitting of that draft to her loom.
  claim before printout.write(hers, her_loom, shown, _) {
    (last Options.loom returned given and identical(given, her_loom))
      and any Loom.fit(used, draft, _) returned answer {
        identical(used, her_loom) and identical(draft, hers) and identical(answer, shown)
      }
  }

  claim if succeeds {
    last Loom.fit returned answer and result == if answer.verdict is :fits { 0 } else { 1 }
  }

  // That page is all that's printed.
  claim before io.with_stdout(_) { printout.write returned _ }
  claim never uses Stdout except [io.with_stdout]
  claim if succeeds {
    last printout.write returned text and io.printed() == text.bytes
  }

  loom = options.loom()
  original = read_draft(options.draft)
  groundwork = loom.prepare(original)
  if loom.may_take_long(groundwork) {
    Log.line(
      "rethread: finding the best tie-up may take long. Leave out --treadles to get a lift plan."
    )
  }

  fitting = loom.fit(original, groundwork)

  // If the guild's process dies, the call to it panics.
  cloth = tasks.isolated(() => checked_cloth(original, fitting.draft)) catch tasks.StopReport(_) {
    fail Failure.cloth_unchecked
  }

  page = printout.write(original, loom, fitting, cloth)
  io.with_stdout(add => add(page)) catch e { fail Failure.write_failed("{e}") }

  if fitting.verdict is :fits { exit_fits } else { exit_does_not_fit }
}

fn report_error(exit_code: u8, message: Str) -> u8 {
  io.report(exit_code, "rethread: {system.unquoted_line(message)}")
}

fn main() -> u8 {
  // Once the options are read, the exit code is the fitting's, and a failure can't pass for one.
  claim if run called {
    (last run returned code and result == code) or (not (run returned _) and result >= 2)
  }

  // Nothing is printed but the page, or the help.
  claim run.calls.size <= 1
  claim never uses Stdout except [run, cli.read, cli.report]

  options = cli.read<Options>("rethread") catch e { return cli.report(e) }
  run(options) catch failure {
    match failure {
      :bad_input(message) => report_error(exit_bad_input, message)
      :cloth_differs => report_error(
        exit_no_answer,
        "the guild's code draws a different cloth from the new draft, which is a bug in this program",
      )
      :cloth_unchecked => report_error(exit_no_answer, "the guild's code couldn't check the cloth")
      :write_failed(message) =>
        report_error(exit_no_answer, "the printout is incomplete: {message}")
    }
  }
}
