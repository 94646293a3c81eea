// What the tests in this folder share. They run the real main, and the guild's real Rust code, on a
// simulated machine, and each file has those of one subject.
import random
import server/scenarios { run_command }
import ../main

// Plain weave on four shafts, with an end on the left that never rises.
pub const plain_weave = "threading: - 1 2 3 4\ntieup: 1+3 2+4\ntreadling: 1 2\n"

// Runs the scene on a machine that has the program, and the drafts `plain` and `bad`.
pub fn with_tool(scene: fn()) {
  files = [("plain", plain_weave.bytes), ("bad", "threading: 1\nliftplan: one\n".bytes)]
  scenarios.run(main.main, autostart: false, files: files, scene)
}

// Reading a page.

// Returns the page's lines that are a draft in her notation.
pub fn draft_on(page: Str) -> Text {
  page.lines()
    .filter(line => line.cut(':').0 is "threading" | "liftplan" | "tieup" | "treadling")
    .join("\n")
}

// Returns what the page's threading has for each end.
pub fn threading_on(page: Str) -> List<Text> {
  page.lines()
    .filter(line => line.starts_with("threading:"))
    .flat_map(line => line.cut('#').0.trim_prefix("threading:").words().map(word => Text(word)))
}

// Returns the numbers on each of the page's lines that have this heading.
pub fn numbers_on(page: Str, heading: Str) -> List<List<Int>> {
  words = page.lines().filter_map(line => line.cut('#').0.strip_prefix("{heading}:"))
  words.map(word => word.trim().split('+').filter_map(number => number.to_int()))
}

// Returns the page's row of marks for each pick, with its panels side by side.
pub fn picture_on(page: Str) -> List<Text> {
  var rows = Map<Int, Text>()
  for line in (page.cut_text("\nCloth, with").1 else "").lines() {
    if line.words().list() is [label, marks] and label.to_int() is some(pick) {
      rows.get_or_insert(pick, "").add(marks)
    }
  }

  rows.values()
}

pub fn expect_numbered_by_first_use(tie_up: [List<Int>], treadling: [List<Int>]) {
  var used = 0
  for press in treadling {
    new = press.filter(treadle => treadle > used)
    expect new == List.filled_by(new.size, at => used + at + 1)
    if new is [first, second] {
      (one, other) = (tie_up[first - 1], tie_up[second - 1])
      lowest = (one + other).filter(shaft => one.has(shaft) != other.has(shaft)).min()
      expect lowest is some(shaft) and one.has(shaft)
    }

    used += new.size
  }

  expect used == tie_up.size
}

// Making up jobs, and working out what their pages should say.

// A made-up draft as she'd write it, and the options for a made-up loom. What the page should say
// is worked out from these, with none of the program's code.
pub data Job { ends: List<Text>, tie_up: List<List<Int>>, treadling: List<Int>, options: Text }

const most_shafts = 12

pub fn made_up_job(seed: u64) -> Job {
  var rng = random.new(seed)
  highest = rng.between(1, most_shafts)
  ends = List.filled_by(
    rng.between(1, if rng.chance(0.5) { 8 } else { 130 }),
    _ => match rng.below(12) {
      0 => Text("f")
      1 => Text("F")
      2 => Text("-")
      else => "{rng.between(1, highest)}"
    },
  )
  tie_up = List.filled_by(
    rng.between(1, 6),
    _ => List.filled_by(rng.between(1, 5), _ => rng.between(1, highest)),
  )
  treadling = List.filled_by(rng.between(1, 8), _ => rng.between(1, tie_up.size))

  shafts = rng.between(2, 10)
  heddles = List.filled_by(shafts, _ => "{rng.between(0, ends.size / 3 + 1)}")
  options = match rng.below(3) {
    0 => "--shafts {shafts}"
    1 => "--shafts {shafts} --heddles {rng.between(1, ends.size / 3 + 1)}"
    else => "--shafts {shafts} --heddles {heddles.join(",")}"
  }

  Job { ends, tie_up, treadling, options }
}

// Returns a job that has many sheds for its shafts, and often has to be spread or renumbered.
pub fn made_up_floor_job(seed: u64) -> Job {
  var rng = random.new(seed)
  ends = List.filled_by(rng.between(4, 14), _ => "{rng.between(1, 5)}") + ["f", "-"]
  tie_up = List.filled_by(12, _ => List.filled_by(rng.between(1, 3), _ => rng.between(1, 6)))
  treadling = List.filled_by(rng.between(1, 20), _ => rng.between(1, tie_up.size))
  heddles = List
    .filled_by(8, _ => "{rng.between(1, 4)}")
    .first_items(if rng.chance(0.5) { 1 } else { 8 })
    .join(",")
  Job { ends, tie_up, treadling, options: "--shafts 8 --heddles {heddles}" }
}

// Returns the job with each shaft's number changed to the one that `numbers` has in its place.
pub fn Job.renumbered(self, numbers: [Int]) -> Job {
  Job {
    ..self,
    ends: @ends.map(end => if end.to_int() is some(shaft) { "{numbers[shaft - 1]}" } else { end }),
    tie_up: @tie_up.map(shafts => shafts.map(shaft => numbers[shaft - 1])),
  }
}

pub fn Job.page(self) -> Text {
  treadles = @tie_up.map(shafts => shafts.map(shaft => "{shaft}").join("+"))
  input = """
    threading: {@ends.join(" ")}
    tieup: {treadles.join(" ")}
    treadling: {@treadling.map(treadle => "{treadle}").join(" ")}
    """
  run_command(@options, input: input).stdout
}

fn Job.mark(self, end: Str, treadle: Int) -> Text {
  if end is "f" | "F" { return "|" }
  if @tie_up[treadle - 1].any(shaft => "{shaft}" == end) { "█" } else { "·" }
}

// Returns the row of marks that she should see for each pick.
pub fn Job.picture(self) -> List<Text> {
  @treadling.map(treadle => @ends.map(end => @mark(end, treadle)).join(""))
}

// Returns the warnings that she should see, by looking at each shaft in turn.
pub fn Job.warnings(self) -> List<Text> {
  var idle = List<Text>(), empty = List<Text>()
  for shaft in 1..=most_shafts {
    has_ends = @ends.has("{shaft}")
    rises = @treadling.any(treadle => @tie_up[treadle - 1].has(shaft))
    if has_ends and not rises { idle.push("{shaft}") }
    if rises and not has_ends { empty.push("{shaft}") }
  }

  var lines = List<Text>()
  if idle.size == 1 { lines.push("shaft {idle[0]} has ends but never rises") }
  if idle.size > 1 {
    lines.push("shafts {idle.join(", ")} have ends but never rise")
  }

  if empty.size == 1 { lines.push("shaft {empty[0]} rises but has no ends") }
  if empty.size > 1 {
    lines.push("shafts {empty.join(", ")} rise but have no ends")
  }

  lines.map(line => "Check your draft: {line}.")
}

// Says what's wrong with her lowest shaft that has ends, and that a loom with these heddles can't
// take.
pub fn Job.obstacle(self, heddles: [Int]) -> Text? {
  for shaft in 1..=most_shafts {
    ends = @ends.count(end => end == "{shaft}")
    if ends == 0 { continue }
    has = heddles.get(shaft - 1) else return "your loom has no shaft {shaft}"
    noun = if ends == 1 { "heddle" } else { "heddles" }
    if ends > has { return "shaft {shaft} needs {ends} {noun}, and has {has}" }
  }

  none
}
