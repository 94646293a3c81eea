import ./guild { Guild }
import ./made_up { Sketch, disguised, draft_of }

fn expect_old_and_new_agree(draft: Draft) {
  by_pairs = Guild.reduce(draft)
  by_splitting = reduce(draft)
  expect by_splitting.shafts_used() == by_pairs.shafts_used()
  expect Guild.drawdown(by_splitting) == Guild.drawdown(by_pairs)
  expect Guild.drawdown(by_splitting) == Guild.drawdown(draft)
  expect by_splitting.floating == draft.floating and by_pairs.floating == draft.floating
}

test "old and new agree on small drafts" (sketch: Sketch) {
  expect_old_and_new_agree(sketch.draft())
}

test "old and new agree on drafts of a real size" (seed: u64) {
  expect_old_and_new_agree(disguised(seed, ends: 120, picks: 40, shafts: 24, kinds: 9))
}

test "old and new agree even when they number the shafts differently" {
  draft = draft_of([4, 3, 2, 1], [[1, 3], [2, 4]])
  expect reduce(draft) == draft_of([1, 2, 1, 2], [[2], [1]])
  expect Guild.reduce(draft).threading == [2, 1, 2, 1]
  expect_old_and_new_agree(draft)
}

test "a selvage keeps a shaft of its own if it differs in just the last pick" {
  draft = draft_of([3, 1, 2, 1, 2, 4], [[1, 4], [2, 3], [1, 3, 4]])
  expect reduce(draft) == draft_of([1, 2, 3, 2, 3, 2], [[2], [1, 3], [1, 2]])
}

test "an end that never rises needs no shaft, and one that always rises does" {
  expect reduce(draft_of([1, 2, 0], [[2], [2, 9]])) == draft_of([0, 1, 0], [[1], [1]])
}

test "a draft with no ends or no picks needs no shafts" {
  expect reduce(draft_of([], [[1]])) == draft_of([], [[]])
  expect reduce(draft_of([1, 2], [])) == draft_of([0, 0], [])
}

test "a shaft's number can be as large as she likes" {
  highest = Int.max_value()
  expect reduce(draft_of([highest, 1], [[highest], [1]])) == draft_of([1, 2], [[1], [2]])
}
