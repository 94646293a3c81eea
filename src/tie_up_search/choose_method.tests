import random
import ../treadles/sheds { Row, TieUp, different_sheds, press_for }

// Makes up a task that's near the edge of what fits. Most of its sheds come from a hidden tie-up.
fn made_up_task(seed: u64, shafts: Size, treadles: Size) -> Task {
  var rng = random.new(seed)
  density = 0.2 + 0.4 * rng.float()
  hidden =
    List.filled_by(treadles + rng.below(2), _ => List.filled_by(shafts, _ => rng.chance(density)))

  var rows = List<Row>()
  for _ in 0..rng.between(treadles, 3 * treadles) {
    (one, other) = (rng.below(hidden.size), rng.below(hidden.size))
    row = List.filled_by(shafts, at => hidden[one][at] or hidden[other][at])
    rows.grow_by(rng.between(1, 9), row)
  }

  Task.new(different_sheds(rows), shafts, treadles)
}

fn two_footed(task: Task, tie_up: TieUp) -> Int {
  expect tie_up.size <= task.treadles
  task.sheds.sum(
    shed => ((press_for(shed.row, tie_up) else panic("a shed is lost")).size - 1) * shed.picks
  )
}

// Counts the picks that take two feet in what the methods find. If there are several, each is
// stopped many times on the way.
fn fewest_by(methods: [Method], task: Task) -> Int? {
  take_turns(task, methods, 1).map(answer => two_footed(task, answer.tie_up))
}

type Width = Int where 3 <= it <= 9
type Few = Int where 1 <= it <= 8

test "the search by shaft does as well as the one by shed" (
  seed: u64,
  shafts: Width,
  treadles: Few,
) {
  task = made_up_task(seed, shafts, treadles)
  expect fewest_by([:by_shaft], task) == fewest_by([:by_shed], task)
}

type Narrow = Int where 1 <= it <= by_treadle.most_shafts
type Several = Int where 1 <= it <= 9

test "the search by treadle does as well as the one by shaft" (
  seed: u64,
  shafts: Narrow,
  treadles: Several,
) {
  task = made_up_task(seed, shafts, treadles)
  expect fewest_by([:by_treadle], task) == fewest_by([:by_shaft], task)
}

test "taking turns does as well as one whole search" (seed: u64, shafts: Narrow, treadles: Few) {
  task = made_up_task(seed, shafts, treadles)
  var rng = random.new(seed), methods: List<Method> = [:by_shed, :by_treadle, :by_shaft]
  rng.shuffle(edit methods)
  expect fewest_by(methods, task) == fewest_by([:by_shaft], task)
}

test "ten treadles can make 55 sheds, and fourteen can make 105" {
  (treadles, pairs) = each((10, 45), (14, 91))
  var rows = List<Row>()
  for second in 0..treadles {
    for first in 0..=second {
      rows.push(List.filled_by(treadles, at => at == first or at == second))
    }
  }

  expect fewest_by([:by_shaft], Task.new(different_sheds(rows), treadles, treadles)) == pairs
}
