import ./made_up { Sketch, draft_of }

test "lines with the same heading add up, and each can repeat" {
  text = """
    # A selvage, and then the pattern.
    threading: -
    Threading: 1 2 x2  # twice

    liftplan: 1+2 - x2
    """
  expect parse(text) == draft_of([0, 1, 2, 1, 2], [[1, 2], [], [1, 2], []])
}

test "a treadling lifts the shafts of all its treadles, wherever the tie-up is given" {
  expect parse("threading: 1 2 3\ntreadling: 2 1+2 3 -\ntieup: 1+2 2+3 -")
    == draft_of([1, 2, 3], [[2, 3], [1, 2, 3], [], []])
}

test "a file from Windows is read" {
  expect parse("\u{feff}threading:\t1\r\nliftplan: 1\r\n") == draft_of([1], [[1]])
}

fn message_for(text: Str) -> Text {
  _ = parse(text) catch bad { return bad.message() }
  "it was accepted"
}

test "an end needs exactly one shaft" {
  word = each("0", "1+2", "-1", "+1", "a", "1,2", "9223372036854775808")
  expect message_for("liftplan: 1\nthreading: 1 {word}")
    == "line 2: expected one shaft from 1 up, or - for none, but found '{word}'"
}

test "a pick's numbers are joined by plus signs" {
  word = each("0", "1+", "+", "1++2", "1+-", "1,2")
  expect parse("{each("liftplan", "tieup", "treadling")}: {word}") fails BadDraft {
    line: 1,
    problem: :bad_numbers(_),
  }
}

test "a repeat is a count that follows something" {
  expect parse("threading: {each("1 x0", "1 x", "1 x10000", "1 x-1", "x2")}") fails BadDraft {
    line: 1,
    problem: :bad_repeat(_),
  }

  expect parse("threading: 1 x2 3") fails BadDraft { line: 1, problem: :bad_end(_) }
  expect parse("threading: 1 x9999\nliftplan: 1").threading.size == 9999
}

test "a draft whose parts don't go together is refused" {
  expect message_for("1 2 3") == "line 1: expected threading:, liftplan:, tieup: or treadling:"
  expect parse("warp: 1") fails BadDraft { line: 1, problem: :unknown_heading }
  expect message_for("threading: 1\ntreadling: 1 3\ntieup: 1 2")
    == "line 2: treadle 3 isn't in the tieup"
  expect parse("liftplan: 1\n{each("tieup", "treadling")}: 1") fails BadDraft {
    line: 2,
    problem: :two_plans,
  }

  expect message_for("") == "the draft has no threading"
  expect message_for("threading: 1\ntieup: 1") == "the draft has no liftplan or treadling"
}

test "a draft is written in columns" {
  expect write_threading([no_shaft] + List.filled(19, Place(10)) + [Place(2)]) == """
    threading:  - 10 10 10 10 10 10 10 10 10 10 10 10 10 10 10 10 10 10 10  # ends 1 to 20
    threading:  2                                                           # end 21

    """
  expect write_lift_plan(draft_of([], [[10, 2], []]).lifts)
    == "liftplan: 2+10  # pick 1\nliftplan: -     # pick 2\n"
}

test "what's written reads back the same" (sketch: Sketch) {
  draft = sketch.draft()
  text = write_threading(draft.threading) + write_lift_plan(draft.lifts)
  if draft.threading.is_empty() or draft.lifts.is_empty() {
    expect parse(text) fails BadDraft { line: none, .. }
  } else {
    expect parse(text) == draft
  }
}

test "a damaged draft is read or refused, and never panics" (position: u16, replacement: Char) {
  var chars = "threading: - 1 2 x3 # a\ntieup: 1+2 -\ntreadling: 1+2 1 x2\n".char_list()
  chars[Int(position) % chars.size] = replacement
  _ = message_for(chars.map(char => "{char}").join(""))
}
