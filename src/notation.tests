import random
import ./made_up { Sketch, draft_of }

test "lines with the same heading add up, and each can repeat" {
  text = """
    # A selvage, and then the pattern.
    threading: -
    Threading: 1 2 x2  # twice

    liftplan: 1+2 - x2
    """
  expect parse(text) == draft_of([0, 1, 2, 1, 2], [[1, 2], [], [1, 2], []])
}

test "a treadling lifts the shafts of all its treadles, wherever the tie-up is given" {
  expect parse("threading: 1 2 3\ntreadling: 2 1+2 3 -\ntieup: 1+2 2+3 -")
    == draft_of([1, 2, 3], [[2, 3], [1, 2, 3], [], []])
}

test "an f in either case is a floating selvage, and can be repeated" {
  expect parse("threading: - 1\nthreading: f 2 x2\nthreading: F\nliftplan: 1")
    == draft_of([0, 1, 0, 2, 0, 2, 0], [[1]], floating: [2, 4, 6])
}

test "a file from Windows is read" {
  expect parse("\u{feff}threading:\t1\r\nliftplan: 1\r\n") == draft_of([1], [[1]])
}

fn message_for(text: Str) -> Text {
  _ = parse(text) catch bad { return bad.message() }
  "it was accepted"
}

test "an end needs exactly one shaft" {
  word = each("0", "1+2", "-1", "+1", "a", "1,2", "ff", "f+1", "9223372036854775808")
  expect message_for("liftplan: 1\nthreading: 1 {word}")
    == "line 2: expected one shaft from 1 up, - for none, or f for a floating selvage, but found '{word}'"
}

test "a pick's numbers are joined by plus signs" {
  word = each("0", "1+", "+", "1++2", "1+-", "1,2", "f", "F")
  expect parse("{each("liftplan", "tieup", "treadling")}: {word}") fails BadDraft {
    line: 1,
    problem: :bad_numbers(_),
  }
}

test "a repeat is a count that follows something" {
  expect parse("threading: {each("1 x0", "1 x", "1 x10000", "1 x-1", "x2")}") fails BadDraft {
    line: 1,
    problem: :bad_repeat(_),
  }

  expect parse("threading: 1 x2 3") fails BadDraft { line: 1, problem: :bad_end(_) }
  expect parse("threading: 1 x9999\nliftplan: 1").threading.size == 9999
}

test "a draft whose parts don't go together is refused" {
  expect message_for("1 2 3") == "line 1: expected threading:, liftplan:, tieup: or treadling:"
  expect parse("warp: 1") fails BadDraft { line: 1, problem: :unknown_heading }
  expect message_for("threading: 1\ntreadling: 1 3\ntieup: 1 2")
    == "line 2: treadle 3 isn't in the tieup"
  expect parse("liftplan: 1\n{each("tieup", "treadling")}: 1") fails BadDraft {
    line: 2,
    problem: :two_plans,
  }

  expect message_for("") == "the draft has no threading"
  expect message_for("threading: 1\ntieup: 1") == "the draft has no liftplan or treadling"
}

test "a draft is written in columns" {
  expect write_threading(draft_of([no_shaft] + List.filled(19, Place(10)) + [Place(2)], [])) == """
    threading:  - 10 10 10 10 10 10 10 10 10 10 10 10 10 10 10 10 10 10 10  # ends 1 to 20
    threading:  2                                                           # end 21

    """
  expect write_lift_plan(draft_of([], [[10, 2], []]).lifts)
    == "liftplan: 2+10  # pick 1\nliftplan: -     # pick 2\n"
}

test "what's written reads back the same" (sketch: Sketch) {
  draft = sketch.draft()
  text = write_threading(draft) + write_lift_plan(draft.lifts)
  if draft.threading.is_empty() or draft.lifts.is_empty() {
    expect parse(text) fails BadDraft { line: none, .. }
  } else {
    expect parse(text) == draft
  }
}

test "each line of a threading says which ends it has" {
  comments = write_threading(draft_of(List.filled(45, Place(1)), []))
    .lines()
    .filter_map(line => line.cut('#').1.map(comment => Text(comment)))
  expect comments == [" ends 1 to 20", " ends 21 to 40", " ends 41 to 45"]
}

// Some lines under one heading, and the items that they stand for once the repeats are written out.
data Section { lines: List<Text>, items: List<List<Shaft>> }

// Makes up a section in which each item joins up to `most` numbers, none of them above `highest`.
fn made_up_section(edit rng: random.Rng, heading: Str, most: Int, highest: Int) -> Section {
  var section = Section { lines: [], items: [] }
  for _ in 0..rng.between(1, 4) {
    items = List.filled_by(
      rng.between(1, 15),
      _ => List.filled_by(rng.between(0, most), _ => Shaft(rng.between(1, highest))),
    )
    words = items.map(item => if item.is_empty() {
      Text("-")
    } else {
      item.map(number => "{number}").join("+")
    })

    repeats = if rng.chance(0.5) { 1 } else { rng.between(2, 12) }
    section.lines.push(
      "{heading}: {words.join(" ")}" + if repeats > 1 { " x{repeats}" } else { "" }
    )
    for _ in 0..repeats { section.items += items }
  }

  section
}

// The proofs and the guild's check both begin at the draft that was read, so neither would notice
// if it weren't the one that she wrote.
test "a made-up tie-up and treadling are read as they were meant" (seed: u64) {
  var rng = random.new(seed)
  threading = made_up_section(edit rng, "threading", most: 1, highest: 120)
  tie_up = made_up_section(edit rng, "tieup", most: 6, highest: 120)
  treadling = made_up_section(edit rng, "treadling", most: 4, highest: tie_up.items.size)

  // The sections are mixed together, though each one's lines stay in order.
  var waiting = [threading, tie_up, treadling].map(section => section.lines), text = ""
  while waiting.any(lines => not lines.is_empty()) {
    edit lines = waiting[rng.below(3)]
    if not lines.is_empty() { text += lines.remove(0) + "\n" }
  }

  expect parse(text) == draft_of(
    threading.items.map(item => Place(item.first() else no_shaft)),
    treadling.items.map(treadles => treadles.flat_map(treadle => tie_up.items[treadle - 1])),
  )
}

test "a made-up lift plan is read as it was meant" (seed: u64) {
  var rng = random.new(seed)
  plan = made_up_section(edit rng, "liftplan", most: 6, highest: 120)
  expect parse("threading: 1\n" + plan.lines.join("\n")) == draft_of([1], plan.items)
}

test "a damaged draft is read or refused, and never panics" (position: u16, replacement: Char) {
  var chars = "threading: - 1 2 x3 # a\ntieup: 1+2 -\ntreadling: 1+2 1 x2\n".char_list()
  chars[Int(position) % chars.size] = replacement
  _ = message_for(chars.map(char => "{char}").join(""))
}

test "a comment ends at a carriage return, so the line after it isn't lost" {
  expect parse("threading: 1 2  # border\rthreading: 3 4\nliftplan: 1 2 3 4\n")
    == draft_of([1, 2, 3, 4], [[1], [2], [3], [4]])
}

// What Unicode says must end a line, and so what her editor may show as the end of one.
const line_endings: List<Text> = [
  "\n",
  "\r\n",
  "\r",
  "\u{b}",
  "\u{c}",
  "\u{85}",
  "\u{2028}",
  "\u{2029}",
]

test "every line that she sees is read and counted, however each one ends" (seed: u64) {
  var rng = random.new(seed)
  threading = made_up_section(edit rng, "threading", most: 1, highest: 12)
  plan = made_up_section(edit rng, "liftplan", most: 3, highest: 12)
  lines = threading.lines + plan.lines

  var text = ""
  for line in lines {
    text += line + if rng.chance(0.5) { "  # a note" } else { "" }
    text += line_endings[rng.below(line_endings.size)]
  }

  expect parse(text)
    == draft_of(threading.items.map(item => Place(item.first() else no_shaft)), plan.items)
  expect message_for(text + "a mistake").starts_with("line {lines.size + 1}: ")
}
