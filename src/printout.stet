// The page that the weaver takes to her loom.
import unicode
import ./draft { Draft, Shaft, Tally }
import ./guild { Drawdown }
import ./loom { Fitting, Loom, Obstacle }
import ./notation
import ./slips

const ends_per_panel = 60
const longest_gap_shown = 100
const warp_on_top = "█"
const weft_on_top = "·"
const woven_by_hand = "|"

fn shafts(count: Int) -> Text { count.with_noun("shaft", "shafts") }

// Says one thing of a single shaft, another of several, and nothing if there are none.
fn warning(suspects: [Shaft], of_one: Str, of_several: Str) -> Text {
  numbers = suspects.map(shaft => "{shaft}").join(", ")
  match suspects.size {
    0 => ""
    1 => "Check your draft: shaft {numbers} {of_one}.\n"
    else => "Check your draft: shafts {numbers} {of_several}.\n"
  }
}

fn warnings(original: Draft) -> Text {
  found = slips.find(original)
  warning(found.idle, "has ends but never rises", "have ends but never rise")
    + warning(found.empty, "rises but has no ends", "rise but have no ends")
}

fn reason(obstacle: Obstacle) -> Text {
  match obstacle {
    :missing(shaft) => "your loom has no shaft {shaft}"
    :crowded(shaft, ends, heddles) =>
      "shaft {shaft} needs {ends.with_noun("heddle", "heddles")}, and has {heddles}"
  }
}

fn verdict(original: Draft, loom: Loom, fitting: Fitting) -> Text {
  fewest = shafts(fitting.fewest_shafts)
  (used, hers) = (fitting.draft.shafts_used(), original.shafts_used())
  headline = match fitting.verdict {
    :fits if used == fitting.fewest_shafts => "It fits, on {fewest}."
    :fits => "It fits, on {shafts(used)}: {fitting.fewest_shafts} for the cloth, and {used - fitting.fewest_shafts} more to have enough heddles."
    :too_few_shafts => "It won't fit: this cloth needs {fewest}, however it's threaded."
    :too_few_heddles =>
      "It won't fit: {fewest} would do, but there are too few heddles, however it's spread."
    :too_few_treadles(sheds) => "It won't fit: there are too few treadles for its {sheds} different sheds, however they're tied."
  }

  var text = "{headline}\n"
  if fitting.treadling is some(treadling) and loom.treadles is some(treadles) {
    text += "Treadles used: {treadling.tie_up.size} of {treadles.count}. "
    text += "Picks that take two feet: {treadling.two_footed_picks()} of {treadling.presses.size}.\n"
  }

  text += "The original uses {shafts(hers)}, and your loom has {loom.shafts}.\n"
  text += warnings(original)

  // If rethreading saves her no shaft, she's told why she has to.
  if fitting.verdict is :fits and used == hers and loom.obstacle_to(original) is some(obstacle) {
    text += "Your numbers can't be kept: {reason(obstacle)}.\n"
  }

  if fitting.verdict is not :fits {
    text += "Here is the draft for a loom that could weave it.\n"
  }

  text
}

// Lists the shafts that have ends, and the empty ones below each unless there's a long run of them.
fn table_rows(draft: Draft) -> List<Tally> {
  claim never panics
  claim draft.is_tallied_by(result)

  // However high her numbers are, the table only grows with her ends.
  claim result.size <= 101 * draft.threading.size

  tallies = draft.tallies()
  var rows = List<Tally>(), below = 0
  for at, tally in tallies {
    invariant rows.size <= 101 * at
    invariant every row in rows { row.shaft <= below and row.ends == draft.ends_on(row.shaft) }
    invariant every done in tallies[..at] { rows.has(done) }

    gap = tally.shaft - below - 1
    if gap <= longest_gap_shown {
      rows += List.filled_by(gap, step => Tally { shaft: below + 1 + step, ends: 0 })
    }

    rows.push(tally)
    below = tally.shaft
  }

  rows
}

fn heddles_needed(draft: Draft) -> Text {
  var rows: List<List<Text>> = [["Shaft", "Heddles needed"]]
  for row in table_rows(draft) { rows.push(["{row.shaft}", "{row.ends}"]) }
  unicode.format_table(rows, [:right, :right])
}

fn threading(draft: Draft) -> Text {
  var text = "Threading, from left to right\n" + notation.write_threading(draft)
  if draft.has_loose_end() {
    text += "An end marked - never rises. Leave it out of the heddles, and pass the shuttle over it.\n"
  }

  if not draft.floating.is_empty() {
    text += "An end marked f is a floating selvage, shown as {woven_by_hand} in the cloth.\n"
    text += "Leave it out of the heddles, and weave it in by hand on every pick.\n"
  }

  text
}

fn lifting(fitting: Fitting) -> Text {
  treadling = fitting.treadling
    else return "Lift plan: the shafts to raise\n" + notation.write_lift_plan(fitting.draft.lifts)

  "Tie-up: the shafts that each treadle raises\n"
    + notation.write_tie_up(treadling.tie_up)
    + "\nTreadling: the treadles to press\n"
    + notation.write_treadling(treadling.presses)
}

// Draws a wide cloth in panels, one below another, so that no line wraps.
fn picture(cloth: Drawdown, ends: Size, floating: Set<Size>) -> Text {
  var text =
    "Cloth, with {warp_on_top} where the warp is on top and {weft_on_top} where the weft is\n"
  label_width = "{cloth.size}".size
  for first in 0..ends by ends_per_panel {
    last = min(first + ends_per_panel, ends)
    floats = List.filled_by(last - first, at => floating.has(first + at))
    if ends > ends_per_panel { text += "\nEnds {first + 1} to {last}\n" }
    for pick, row in cloth {
      text += "{pick + 1}".pad_start(label_width) + " "
      for at, is_up in row[first..last] {
        text += if floats[at] { woven_by_hand } else if is_up { warp_on_top } else { weft_on_top }
      }

      text += "\n"
    }
  }

  text
}

pub fn write(original: Draft, loom: Loom, fitting: Fitting, cloth: Drawdown) -> Text {
  draft = fitting.draft
  [
    verdict(original, loom, fitting),
    heddles_needed(draft),
    threading(draft),
    lifting(fitting),
    picture(cloth, draft.threading.size, draft.floating),
  ].join("\n")
}
