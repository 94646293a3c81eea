import random

// The slow model. It gives the first shaft to each load that still needs heddles, or to none, and
// returns the fewest shafts that meet every need.
fn fewest_by_trying(needs: [Int], heddles: [HeddleCount]) -> Int? {
  if needs.all(need => need <= 0) { return 0 }
  if heddles.is_empty() { return none }

  var outcomes: List<Int?> = [fewest_by_trying(needs, heddles[1..])]
  for at, need in needs {
    if need <= 0 { continue }
    var rest = copy needs
    rest[at] -= heddles[0]
    outcomes.push(fewest_by_trying(rest, heddles[1..]).map(count => count + 1))
  }

  outcomes.filter_map(outcome => outcome).min()
}

// Checks that the duties give every load enough of the loom's heddles, and counts their shafts.
fn checked_shaft_count(duties: [Duty], loads: [Size], heddles: [HeddleCount]) -> Int {
  for at, duty in duties {
    expect duty.heddles == heddles[at] and duty.source <= loads.size
  }

  for at, load in loads {
    expect duties.filter(duty => duty.source == at + 1).sum(duty => duty.heddles) >= load
  }

  duties.count(duty => duty.source != no_shaft)
}

test "the search does as well as trying every way to share, on tight looms" (seed: u64) {
  var rng = random.new(seed)
  for _ in 0..5 {
    heddles = List.filled_by(rng.between(4, 7), _ => HeddleCount(rng.between(0, 12)))
    count = rng.between(2, 4)
    average = heddles.sum() / count
    loads = List.filled_by(count, _ => Size(rng.between(average / 2 + 1, average * 5 / 4 + 1)))

    found =
      share_unevenly(loads, heddles).map(duties => checked_shaft_count(duties, loads, heddles))
    expect found == fewest_by_trying(loads.map(load => Int(load)), heddles)
  }
}

test "a hidden way to use every heddle of a 16-shaft loom is found" (seed: u64) {
  var rng = random.new(seed)
  heddles = List.filled_by(16, _ => HeddleCount(rng.between(40, 160)))
  var loads = List.filled(rng.between(2, 10), Size(0))
  for at, count in heddles {
    loads[if at < loads.size { at } else { rng.below(loads.size) }] += count
  }

  rng.shuffle(edit loads)

  expect share_unevenly(loads, heddles).map(duties => checked_shaft_count(duties, loads, heddles))
    == 16
}

test "the search and the formula agree when all shafts are the same" (seed: u64) {
  var rng = random.new(seed)
  loads = List.filled_by(rng.between(0, 12), _ => Size(rng.between(1, 300)))
  heddles = List.filled(rng.between(1, 32), HeddleCount(100))
  expect share_unevenly(loads, heddles).map(duties => checked_shaft_count(duties, loads, heddles))
    == share_evenly(loads, heddles.size, 100)
      .map(duties => checked_shaft_count(duties, loads, heddles))
}

fn sources(loads: [Size], heddles: [HeddleCount]) -> List<Int>? {
  share_unevenly(loads, heddles).map(duties => duties.map(duty => Int(duty.source)))
}

test "the fullest shaft doesn't always get the most heddles" {
  expect sources([120, 100], [100, 60, 60]) == [2, 1, 1]
}

test "shafts stay where they are if they fit there, and move if they don't" {
  expect sources([10, 50], [10, 50, 200]) == [1, 2]
  expect sources([50, 10], [10, 50]) == [2, 1]
}

test "enough heddles in all isn't enough" { expect sources([60, 60], [100, 30]) is none }

test "huge numbers of heddles don't overflow" {
  expect sources([5, 5], [0, Int.max_value(), Int.max_value()]) == [0, 2, 1]
}

test "a 32-shaft loom with about 100 heddles on each shaft is refused without a long wait" {
  heddles: List<HeddleCount> = [
    102, 102, 103, 107, 107, 97, 97, 110, 102, 108, 97, 108, 96, 104, 98, 105, 102, 93, 107, 98, 91,
    109, 94, 91, 92, 91, 108, 108, 106, 90, 97, 91,
  ]
  expect share_unevenly(List.filled(7, Size(432)), heddles) is none
}

test "four crowded shafts are spread over a 32-shaft loom without a long wait" {
  heddles: List<HeddleCount> = [
    78, 94, 48, 42, 82, 116, 42, 152, 142, 124, 92, 66, 50, 124, 90, 68, 54, 46, 94, 112, 104, 126,
    118, 74, 142, 154, 152, 64, 76, 136, 108, 86,
  ]
  loads: List<Size> = [686, 379, 1187, 719]

  // The 30 largest shafts have one heddle to spare, but three of the loads are odd.
  expect share_unevenly(loads, heddles).map(duties => checked_shaft_count(duties, loads, heddles))
    == 31
}
