import random
import ../draft { Place, Shaft }
import ../made_up { draft_of }
import ./tie_up_and_treadling { Treadling }

fn Treadles.footwork_for(self, draft: Draft) -> Footwork { @plan(draft, Shedding.of(draft)) }

test "if there are treadles enough, each different shed gets one" {
  draft = draft_of([1, 2], [[1], [], [2], [1, 2], [1], [2], [1]])
  expect Treadles { count: each(3, 4, Int.max_value()), feet: each(1, 2) }.footwork_for(draft)
    == :presses([[0], [], [1], [2], [0], [1], [0]])
}

test "a pick that raises nothing isn't counted as a shed" {
  draft = draft_of([1, 2], [[1], [], [2], [1, 2], [1]])
  expect Treadles { count: 2, feet: 1 }.footwork_for(draft) == :too_many_sheds(3)
}

test "it's the picks that are counted, and not the sheds" {
  // The spare treadle could go to 1+2 or to 1+3.
  draft = draft_of([1, 2, 3], [[1], [2], [3], [1, 2], [1, 2], [1, 3], [1, 3], [1, 3]])
  expect Treadles { count: 4, feet: 2 }.footwork_for(draft) is :presses(presses)
    and presses.map(press => press.size) == [1, 1, 1, 2, 2, 1, 1, 1]
}

// The slow model, in which a shed or a treadle has a bit for each of four shafts. It tries every
// way to add to a tie-up, and returns the fewest picks that take two feet.
fn fewest_by_trying(picks: [u8], treadles: Treadles, start: List<u8>) -> Int? {
  if start.size < treadles.count and start.last() != 15 {
    above = start.last() else 0
    return List
      .filled_by(15 - above, at => above + 1 + u8(at))
      .filter_map(ties => fewest_by_trying(picks, treadles, start + [ties]))
      .min()
  }

  others = picks.filter(shed => shed != 0 and not start.has(shed))
  is_woven = others.all(
    shed => treadles.feet == 2 and start.any(one => start.any(other => one | other == shed))
  )
  if is_woven { others.size } else { none }
}

type Few = Int where 1 <= it <= 6

test "it does as well as trying every tie-up" (seed: u64, count: Few) {
  var rng = random.new(seed)
  kinds = List.filled_by(count + rng.between(0, 6), _ => u8(rng.below(16)))
  picks = kinds.flat_map(shed => List.filled(rng.between(1, 4), shed))
  shafts: List<Shaft> = [1, 2, 3, 4]
  draft =
    draft_of([1, 2, 3, 4], picks.map(shed => shafts.filter(at => (shed >> (at - 1)) & 1 == 1)))
  treadles = Treadles { count, feet: if rng.chance(0.2) { 1 } else { 2 } }

  match treadles.footwork_for(draft) {
    :too_many_sheds(sheds) => {
      expect fewest_by_trying(picks, treadles, []) is none
      expect sheds == Set.of(picks).count(shed => shed != 0)
    }
    :presses(presses) => {
      treadling = Treadling.of(presses, draft.lifts)
      expect treadling.lifts() == draft.lifts and treadling.tie_up.size <= count
      expect treadling.two_footed_picks() == fewest_by_trying(picks, treadles, [])
    }
  }
}

test "there's no limit on the shafts or the treadles" {
  shafts = List.filled_by(70, at => Shaft(at + 1))
  draft =
    draft_of(shafts.map(shaft => Place(shaft)), shafts.map(shaft => [shaft]) + [[1, 70], [69, 70]])
  expect Treadles { count: 71, feet: 2 }.footwork_for(draft) is :presses(presses)
    and presses.count(press => press.size == 2) == 1
}

test "summer and winter on sixteen shafts gets its skeleton tie-up" {
  blocks = List.filled_by(14, at => Shaft(at + 3))
  var lifts = List<List<Shaft>>()
  for block in blocks { lifts += [[1, 2], [1, block], blocks, [2, block]] }
  draft = draft_of([1, 2] + blocks.map(block => Place(block)), lifts)
  expect Treadles { count: 18, feet: 2 }.footwork_for(draft) is :presses(presses)
    and presses.count(press => press.size == 2) == 28
}

test "seventeen sheds that each leave down just one or two of eight shafts" {
  shafts: List<Shaft> = [1, 2, 3, 4, 5, 6, 7, 8]
  sheds = [111, 175, 251, 237, 190, 191, 235, 125, 250, 123, 63, 187, 249, 239, 189, 246, 127]
  lifts = sheds.map(shed => shafts.filter(at => (shed >> (at - 1)) & 1 == 1))
  expect Treadles { count: 10, feet: 2 }.footwork_for(draft_of([1, 2, 3, 4, 5, 6, 7, 8], lifts))
      is :presses(presses)
    and presses.count(press => press.size == 2) == 12
}
