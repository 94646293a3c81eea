// Searches for the best tie-up by giving one shed at a time its treadles. It doesn't choose their
// ties, but only keeps track of what the sheds so far demand and forbid.
import ./sheds { Row }
import ./tying { Answer, Pair, Task }

// For each shed, its treadles if they've been chosen.
type Plan = List<Pair?>

// The shafts that a treadle has to be tied to, and those that it may be.
data Bounds { needed: Row, allowed: Row }

// A shaft that a shed can only get from a treadle that isn't used yet.
data Need { shed: Size, shaft: Size }

pub fn search(task: Task) -> Answer? {
  claim terminates
  claim never panics except ["deep recursion", prelude.Slice.sum]
  claim task.is_settled_by(result)

  var plan: Plan = List.filled(task.sheds.size, none), best: Answer? = none
  explore(task, edit plan, 0, edit best)
  best
}

// Tries every way to finish the plan, which has used the first `used` treadles so far.
fn explore(task: Task, edit plan: Plan, used: Size, edit best: Answer?) {
  bounds = bounds_of(task, plan)
  if best is some(known) and fewest_two_footed(task, plan, bounds) >= known.two_footed { return }
  if used + separate_needs(task, plan, bounds[..used]).size > task.treadles { return }

  shed = hardest_shed(task, plan, bounds, used) else {
    task.offer(bounds.map(each => each.allowed), edit best)
    return
  }

  for pair in pairs_to_try(task.sheds[shed].row, bounds, used) {
    plan[shed] = pair
    explore(task, edit plan, max(used, pair.second + 1), edit best)
    plan[shed] = none
  }
}

// A treadle may only raise what all of its sheds do, and has to raise what a partner may not.
fn bounds_of(task: Task, plan: [Pair?]) -> List<Bounds> {
  var allowed = List.filled(task.treadles, List.filled(task.shafts, true))
  for shed, chosen in plan {
    pair = chosen else continue
    for shaft, rises in task.sheds[shed].row {
      if not rises {
        allowed[pair.first][shaft] = false
        allowed[pair.second][shaft] = false
      }
    }
  }

  var needed = List.filled(task.treadles, List.filled(task.shafts, false))
  for shed, chosen in plan {
    pair = chosen else continue
    for shaft, rises in task.sheds[shed].row {
      if not rises { continue }
      if pair.first == pair.second or not allowed[pair.second][shaft] {
        needed[pair.first][shaft] = true
      }

      if not allowed[pair.first][shaft] { needed[pair.second][shaft] = true }
    }
  }

  List.filled_by(task.treadles, at => Bounds { needed: needed[at], allowed: allowed[at] })
}

fn Bounds.can_serve(self, row: [Bool]) -> Bool {
  every shaft, rises in row { rises or not @needed[shaft] }
}

fn Bounds.can_make(self, row: [Bool]) -> Bool {
  every shaft, rises in row {
    if rises { @allowed[shaft] } else { not @needed[shaft] }
  }
}

// Two feet are only worth it if each treadle raises a shaft that the other doesn't.
fn can_share(one: Bounds, other: Bounds, row: [Bool]) -> Bool {
  (every shaft, rises in row { not rises or one.allowed[shaft] or other.allowed[shaft] })
    and (any shaft, rises in row { rises and one.allowed[shaft] and not other.needed[shaft] })
    and any shaft, rises in row { rises and other.allowed[shaft] and not one.needed[shaft] }
}

// Lists single treadles first. The unused ones are all alike, so they're brought in in order.
fn pairs_to_try(row: [Bool], bounds: [Bounds], used: Size) -> List<Pair> {
  var serving = List<Size>(), pairs = List<Pair>()
  for treadle in 0..min(used + 2, bounds.size) {
    if not bounds[treadle].can_serve(row) { continue }
    serving.push(treadle)
    if treadle <= used and bounds[treadle].can_make(row) {
      pairs.push(Pair { first: treadle, second: treadle })
    }
  }

  for at, first in serving {
    for second in serving[at + 1..] {
      if (second <= used or first == used) and can_share(bounds[first], bounds[second], row) {
        pairs.push(Pair { first, second })
      }
    }
  }

  pairs
}

// Of the sheds that are left, one with few choices finds a dead end soonest, and one with few
// shafts forbids the most.
fn hardest_shed(task: Task, plan: [Pair?], bounds: [Bounds], used: Size) -> Size? {
  var hardest: Size? = none, lowest = Int.max_value()
  for at, shed in task.sheds {
    if plan[at] is not none { continue }
    choices = pairs_to_try(shed.row, bounds, used).size
    if choices == 0 { return at }

    ease = choices + shed.row.count(rises => rises)
    if ease < lowest { (hardest, lowest) = (at, ease) }
  }

  hardest
}

// Lists some needs that each take a different unused treadle, since one that met two of them would
// raise a shaft that one of their sheds leaves down.
fn separate_needs(task: Task, plan: [Pair?], in_use: [Bounds]) -> List<Need> {
  var needs = List<Need>()
  for at, shed in task.sheds {
    if plan[at] is not none { continue }
    for shaft, rises in shed.row {
      if rises
          and not needs.any(other => shed.row[other.shaft] and task.sheds[other.shed].row[shaft])
          and not in_use.any(each => each.allowed[shaft] and each.can_serve(shed.row)) {
        needs.push(Need { shed: at, shaft })
        break
      }
    }
  }

  needs
}

// However the plan is finished, at least this many picks take two feet. The sheds that could still
// have a treadle to themselves compete for the treadles that they could have.
fn fewest_two_footed(task: Task, plan: [Pair?], bounds: [Bounds]) -> Int {
  sheds = List.filled_by(plan.size, at => Size(at))
  hopeful =
    sheds.filter(at => plan[at] is none and bounds.any(each => each.can_make(task.sheds[at].row)))
  free = bounds.filter(each => hopeful.any(at => each.can_make(task.sheds[at].row)))

  certain = sheds.sum(at => match plan[at] {
    some(pair) if pair.first == pair.second => 0
    else => if hopeful.has(at) { 0 } else { task.sheds[at].picks }
  })

  certain + hopeful[min(free.size, hopeful.size)..].sum(at => task.sheds[at].picks)
}
