import random
import ./draft { Place }
import ./guild { Guild }
import ./made_up { disguised, draft_of }

fn Loom.fitting_for(self, draft: Draft) -> Fitting { @fit(draft, @prepare(draft)) }

// Lists the heddles on each shaft. No shaft could use more than one for each end.
fn heddle_list(loom: Loom, ends: Size) -> List<Int> {
  match loom.heddles {
    :plenty => List.filled(loom.shafts, Int(ends))
    :on_each_shaft(count) => List.filled(loom.shafts, Int(count))
    :by_shaft(counts) => counts.map(count => Int(count))
  }
}

fn has_room(heddles: [Int], threading: [Place]) -> Bool {
  threading.all(
    place => place == 0
      or place <= heddles.size and threading.count(other => other == place) <= heddles[place - 1]
  )
}

// A lift plan exists if ends that share a shaft cross every pick alike, and loose ones stay down.
fn has_lift_plan(cloth: [List<Bool>], threading: [Place]) -> Bool {
  for end, place in threading {
    if place == 0 and cloth.any(row => row[end]) { return false }
    for other in 0..end {
      if threading[other] == place and cloth.any(row => row[other] != row[end]) { return false }
    }
  }

  true
}

// The slow model. It tries every way to finish a threading, and returns the fewest shafts that any
// of those that work use.
fn fewest_by_trying(cloth: [List<Bool>], heddles: [Int], start: List<Place>) -> Int? {
  if not has_room(heddles, start) or not has_lift_plan(cloth, start) { return none }
  if start.size == cloth[0].size { return Set.of(start).count(place => place != 0) }

  List
    .filled_by(heddles.size + 1, place => Place(place))
    .filter_map(place => fewest_by_trying(cloth, heddles, start + [place]))
    .min()
}

// She keeps her numbers if it fits on as many shafts as she used, counting spare ones, and her loom
// has room for them. Otherwise they make no difference.
fn expect_numbering(draft: Draft, loom: Loom, fitting: Fitting) {
  used = fitting.draft.shafts_used()
  if used == draft.shafts_used()
      and has_room(heddle_list(loom, draft.threading.size), draft.threading) {
    expect fitting.draft.threading == draft.threading
  } else {
    expect fitting == loom.fitting_for(reduction.reduce(draft))
  }
}

fn expect_best_fit(draft: Draft, loom: Loom) {
  cloth = Guild.drawdown(draft)
  heddles = heddle_list(loom, draft.threading.size)
  fitting = loom.fitting_for(draft)
  expect Guild.drawdown(fitting.draft) == cloth
  expect fitting.fewest_shafts == Guild.reduce(draft).shafts_used()

  if fewest_by_trying(cloth, heddles, []) is some(fewest) {
    expect fitting.verdict == :fits and has_room(heddles, fitting.draft.threading)
    expect fitting.draft.shafts_used() == fewest
    expect_numbering(draft, loom, fitting)
  } else {
    with_plenty = List.filled(loom.shafts, Int(draft.threading.size))
    is_short_of_shafts = fewest_by_trying(cloth, with_plenty, []) is none
    expect fitting.verdict == if is_short_of_shafts { :too_few_shafts } else { :too_few_heddles }
  }
}

type Few = Int where 1 <= it <= 5

test "with plenty of heddles, it does as well as trying every threading" (seed: u64, shafts: Few) {
  expect_best_fit(disguised(seed, ends: 6, picks: 3, shafts: 6, kinds: 4), Loom {
    shafts,
    heddles: :plenty,
  })
}

test "with equal heddles, it does as well as trying every threading" (
  seed: u64,
  shafts: Few,
  heddles: Few,
) {
  expect_best_fit(disguised(seed, ends: 7, picks: 3, shafts: 6, kinds: 3), Loom {
    shafts,
    heddles: :on_each_shaft(heddles),
  })
}

test "with unequal heddles, it does as well as trying every threading" (seed: u64, shafts: Few) {
  var rng = random.new(seed)
  counts = List.filled_by(shafts, _ => HeddleCount(rng.between(0, 4)))
  expect_best_fit(disguised(rng.next(), ends: 7, picks: 3, shafts: 6, kinds: 3), Loom {
    shafts,
    heddles: :by_shaft(counts),
  })
}

// These drafts have few enough shafts that the loom can often take them as they are.
test "with few shafts to save, it does as well as trying every threading" (seed: u64, shafts: Few) {
  var rng = random.new(seed)
  heddles: Heddles = each(
    :plenty,
    :on_each_shaft(rng.between(1, 4)),
    :by_shaft(List.filled_by(shafts, _ => HeddleCount(rng.between(0, 4)))),
  )
  expect_best_fit(disguised(rng.next(), ends: 5, picks: 4, shafts: 4, kinds: 12), Loom {
    shafts,
    heddles,
  })
}

// Her loom has hardly more heddles than her threading takes, so a saved shaft is often taken back.
test "with few heddles to spare, it does as well as trying every threading" (seed: u64) {
  var rng = random.new(seed)
  draft = disguised(rng.next(), ends: 7, picks: 3, shafts: 4, kinds: 2)
  loads = List.filled_by(4, at => draft.threading.count(place => place == at + 1))
  heddles: Heddles = each(
    :on_each_shaft(rng.between(2, 3)),
    :by_shaft(loads.map(load => HeddleCount(load + Int(rng.chance(0.2))))),
  )
  expect_best_fit(draft, Loom { shafts: 4, heddles })
}

test "a crowded shaft takes turns with a spare one, which rises with it" {
  draft = draft_of([1, 1, 2, 1, 1, 0, 1], [[1], [2]])
  fitting = Loom { shafts: 8, heddles: :on_each_shaft(3) }.fitting_for(draft)
  expect fitting == Fitting {
    verdict: :fits,
    draft: draft_of([1, 3, 2, 1, 3, 0, 1], [[1, 3], [2]]),
    fewest_shafts: 2,
  }
}

test "a shaft drops out of the turns when it's full" {
  draft = draft_of([1, 1, 1, 1, 1, 1, 1], [[1]])
  expect Loom { shafts: 3, heddles: :by_shaft([2, 1, 4]) }.fitting_for(draft).draft
    == draft_of([1, 2, 3, 1, 3, 3, 3], [[1, 2, 3]])
}

test "a cloth in which no end rises needs no shaft and no heddle" {
  heddles: Heddles = each(:plenty, :on_each_shaft(1), :by_shaft([0, 0]))
  expect Loom { shafts: 2, heddles }.fitting_for(draft_of([1, 2, 0], [[3]]))
    == Fitting { verdict: :fits, draft: draft_of([0, 0, 0], [[]]), fewest_shafts: 0 }
}

test "a shaft that's exactly full isn't spread" {
  draft = draft_of([1, 1, 1], [[1]])
  expect Loom { shafts: 2, heddles: :on_each_shaft(3) }.fitting_for(draft).draft == draft
}

test "a loom can be as large as she likes" {
  draft = draft_of([1, 2], [[1], [2]])
  most = Int.max_value()
  expect Loom { shafts: most, heddles: :on_each_shaft(each(1, most)) }.fitting_for(draft).draft
    == draft
}

test "her numbers aren't kept on a shaft or a heddle that she doesn't have" {
  draft = draft_of([4, 2, 4], [[4], [2]])
  loom = each(
    Loom { shafts: 3, heddles: :plenty },
    Loom { shafts: 3, heddles: :on_each_shaft(2) },
    Loom { shafts: 3, heddles: :by_shaft([2, 2, 2]) },
    Loom { shafts: 4, heddles: :by_shaft([2, 2, 2, 1]) },
  )
  expect loom.fitting_for(draft)
    == Fitting { verdict: :fits, draft: draft_of([1, 2, 1], [[1], [2]]), fewest_shafts: 2 }

  // Shaft 2 has no heddles, so the draft moves to the shafts that have.
  expect Loom { shafts: 4, heddles: :by_shaft([0, 0, 2, 2]) }.fitting_for(draft).draft
    == draft_of([4, 3, 4], [[4], [3]])
}

test "with her numbers kept, a shaft that has no ends doesn't rise" {
  draft = draft_of([3, 1], [[3, 2], [1, 9], [2]])
  treadles: Treadles? = each(none, Treadles { count: 2, feet: 1 })
  expect Loom { shafts: 3, heddles: :plenty, treadles }.fitting_for(draft).draft
    == draft_of([3, 1], [[3], [1], []])
}

test "her numbers can be as large as she likes" {
  most = Int.max_value()
  draft = draft_of([most, 1], [[most], [1]])
  heddles: Heddles = each(:plenty, :on_each_shaft(1))
  expect Loom { shafts: most, heddles }.fitting_for(draft).draft == draft
  expect Loom { shafts: 2, heddles }.fitting_for(draft).draft == draft_of([1, 2], [[1], [2]])
}
