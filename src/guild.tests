import ./made_up { Sketch, draft_of }

test "an end lies over the weft in the picks that lift its shaft" {
  draft = draft_of([1, 2, 3, 0], [[1, 2], [3], []])
  expect Guild.drawdown(draft)
    == [[true, true, false, false], [false, false, true, false], [false, false, false, false]]
}

test "the guild's drawdown agrees with Draft.is_up at every crossing" (sketch: Sketch) {
  draft = sketch.draft()
  expect Guild.drawdown(draft) == List.filled_by(
    draft.lifts.size,
    pick => List.filled_by(draft.threading.size, end => draft.is_up(end, pick)),
  )
}

test "plain weave on four shafts comes down to two, which keep their order" {
  expect Guild.reduce(draft_of([4, 3, 2, 1], [[1, 3], [2, 4]]))
    == draft_of([2, 1, 2, 1], [[1], [2]])
}

test "an end that never rises gets no shaft" {
  expect Guild.reduce(draft_of([1, 5, 0], [[5, 7]])) == draft_of([0, 1, 0], [[1]])
}

test "the old reduction keeps the cloth" (sketch: Sketch) {
  draft = sketch.draft()
  expect Guild.drawdown(Guild.reduce(draft)) == Guild.drawdown(draft)
}
