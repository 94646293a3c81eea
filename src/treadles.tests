import ./made_up { draft_of }

test "if there are treadles enough, each different shed gets one" {
  draft = draft_of([1, 2], [[1], [], [2], [1, 2], [1], [2], [1]])
  expect Treadles { count: each(3, 4, Int.max_value()) }.plan(draft)
    == :presses([[0], [], [1], [2], [0], [1], [0]])
}

test "a pick that raises nothing isn't counted as a shed" {
  draft = draft_of([1, 2], [[1], [], [2], [1, 2], [1]])
  expect Treadles { count: 2 }.plan(draft) == :too_many_sheds(3)
}
