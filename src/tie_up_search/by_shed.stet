// Searches for the best tie-up by giving one shed at a time its treadles. It doesn't choose their
// ties, but only keeps track of what the sheds so far demand and forbid.
import ../treadles/sheds { Row, Ties, is_wide }
import ./effort { Effort }
import ./tie_up_task { Answer, Pair, Task, is_no_worse, pair_for, swapped }

part by_shed_proofs

// Roughly how long one call of `explore` takes for each shed, in steps of effort. Changing it can
// change which tie-up is printed, as effort.stet explains.
const steps_per_shed = 30

// For each shed, its treadles if they've been chosen.
type Plan = List<Pair?>

// The shafts that a treadle has to be tied to, and those that it may be.
data Bounds { needed: Row, allowed: Row }

// A shaft that a shed can only get from a treadle that isn't used yet.
data Need { shed: Size, shaft: Size }

// Improves on the best answer until there's no better one, or the effort is spent.
pub fn search(task: Task, edit effort: Effort, edit best: Answer?) {
  proved require task.bears_out(best)
  claim terminates
  claim never panics except ["deep recursion", prelude.Slice.sum]
  claim task.bears_out(best) and (effort.left is none) == (old effort.left is none)
  claim effort.is_spent() or task.is_settled_by(best)

  var plan: Plan = List.filled(task.sheds.size, none)
  explore(task, edit plan, 0, edit effort, edit best)
}

// Tries every way to finish the plan, which has used the first `used` treadles so far.
fn explore(task: Task, edit plan: Plan, used: Size, edit effort: Effort, edit best: Answer?) {
  proved require is_plan(task, plan, used), task.bears_out(best)
  claim terminates
  claim never panics except ["deep recursion", prelude.Slice.sum]
  claim plan == old plan and task.bears_out(best) and is_no_worse(best, old best)
  claim (effort.left is none) == (old effort.left is none)
  claim effort.is_spent() or every ties: Ties {
    if follows(ties, task, plan) { task.rules_out(best, ties) }
  }

  decreases plan.count(chosen => chosen is none)

  effort.spend(steps_per_shed * task.sheds.size)
  bounds = bounds_of(task, plan)
  if best is some(known) and fewest_two_footed(task, plan, bounds) >= known.two_footed { return }
  if separate_needs(task, plan, bounds, used).size > task.treadles - used { return }

  shed = hardest_shed(task, plan, bounds, used) else {
    rows = bounds.map(each => each.allowed)
    prove every ties: Ties {
      if follows(ties, task, plan) { task.is_as_good(Ties { rows }, ties) }
    } by {
      allowed_ties_will_do(task, plan, bounds, rows, ties)
    }

    task.offer(rows, edit best)
    return
  }

  row = task.sheds[shed].row
  pairs = pairs_to_try(row, bounds, used)
  for tried, pair in pairs {
    invariant every ties: Ties {
      every done in pairs[..tried] {
        if follows(ties, task, old plan) and presses(ties, done.first, done.second, row) {
          task.rules_out(best, ties)
        }
      }
    }

    plan[shed] = pair
    explore(task, edit plan, max(used, pair.second + 1), edit effort, edit best)
    plan[shed] = none
    if effort.is_spent() { return }
  }

  prove every ties: Ties {
    if follows(ties, task, plan) and task.is_met_by(ties) { task.rules_out(best, ties) }
  } by {
    unused_treadles_are_alike(task, plan, used, shed, pairs, best, ties)
  }
}

// A treadle may only raise what all of its sheds do, and has to raise what a partner may not.
fn bounds_of(task: Task, plan: [Pair?]) -> List<Bounds> {
  proved require is_plan(task, plan, task.treadles)
  claim never panics
  claim are_bounds(task, result) and forbid_other_shafts(task, plan, result)
  claim every ties: Ties {
    if follows(ties, task, plan) { is_within(ties, result) }
  }

  var bounds = List.filled(task.treadles, Bounds {
    needed: List.filled(task.shafts, false),
    allowed: List.filled(task.shafts, true),
  })

  for shed, chosen in plan {
    pair = chosen else continue
    forbid(edit bounds, pair.first, task.sheds[shed].row)
    forbid(edit bounds, pair.second, task.sheds[shed].row)
  }

  for shed, chosen in plan {
    pair = chosen else continue
    demand(edit bounds, pair.first, pair.second, task.sheds[shed].row)
    demand(edit bounds, pair.second, pair.first, task.sheds[shed].row)
  }

  bounds
}

fn forbid(edit bounds: List<Bounds>, treadle: Size, row: [Bool]) {
  proved require treadle < bounds.size, are_wide(bounds, row.size)
  claim never panics
  claim bounds.size == old bounds.size and are_wide(bounds, row.size)
  claim every at, each in bounds {
    every shaft, rises in row {
      each.allowed[shaft] == ((old bounds)[at].allowed[shaft] and (rises or at != treadle))
    }
  }

  claim every ties: Ties {
    if is_within(ties, old bounds) and stays_in(ties, treadle, row) { is_within(ties, bounds) }
  }

  for shaft, rises in row {
    invariant every at, each in bounds {
      each.needed == (old bounds)[at].needed and every other in 0..row.size {
        each.allowed[other]
          == ((old bounds)[at].allowed[other] and (other >= shaft or row[other] or at != treadle))
      }
    }

    if not rises { bounds[treadle].allowed[shaft] = false }
  }
}

fn demand(edit bounds: List<Bounds>, treadle: Size, partner: Size, row: [Bool]) {
  proved require treadle < bounds.size, partner < bounds.size, are_wide(bounds, row.size)
  claim never panics
  claim bounds.size == old bounds.size and are_wide(bounds, row.size)
  claim every at, each in bounds { each.allowed == (old bounds)[at].allowed }
  claim every ties: Ties {
    if is_within(ties, old bounds) and ties.make(treadle, partner, row) { is_within(ties, bounds) }
  }

  for shaft, rises in row {
    if rises and (treadle == partner or not bounds[partner].allowed[shaft]) {
      bounds[treadle].needed[shaft] = true
    }
  }
}

fn Bounds.can_serve(self, row: [Bool]) -> Bool {
  every shaft, rises in row { rises or not @needed[shaft] }
}

fn Bounds.can_make(self, row: [Bool]) -> Bool {
  every shaft, rises in row {
    if rises { @allowed[shaft] } else { not @needed[shaft] }
  }
}

// Two feet are only worth it if each treadle raises a shaft that the other doesn't.
fn can_share(one: Bounds, other: Bounds, row: [Bool]) -> Bool {
  (every shaft, rises in row { not rises or one.allowed[shaft] or other.allowed[shaft] })
    and (any shaft, rises in row { rises and one.allowed[shaft] and not other.needed[shaft] })
    and any shaft, rises in row { rises and other.allowed[shaft] and not one.needed[shaft] }
}

// Lists single treadles first. The unused ones are all alike, so they're brought in in order.
fn pairs_to_try(row: [Bool], bounds: [Bounds], used: Size) -> List<Pair> {
  proved require are_wide(bounds, row.size)
  claim never panics
  claim every pair in result { pair.first <= pair.second < bounds.size }
  claim every ties: Ties {
    if is_within(ties, bounds) and ties.rows.size == bounds.size {
      has_its_pairs(result, ties, row, used)
    }
  }

  serving = List
    .filled_by(min(used + 2, bounds.size), at => Size(at))
    .filter(at => bounds[at].can_serve(row))
  var pairs = serving
    .filter(at => at <= used and bounds[at].can_make(row))
    .map(at => Pair { first: at, second: at })
  spec singles = pairs
  for at, first in serving {
    invariant every pair in pairs { pair.first <= pair.second < bounds.size }
    invariant every pair in singles { pairs.has(pair) }
    invariant every one in serving[..at] {
      every second in serving {
        if one < second
            and is_in_order(one, second, used)
            and can_share(bounds[one], bounds[second], row) {
          pairs.has(Pair { first: one, second })
        }
      }
    }

    partners = serving.filter(
      second => first < second
        and (second <= used or first == used)
        and can_share(bounds[first], bounds[second], row)
    )
    pairs += partners.map(second => Pair { first, second })
  }

  prove every ties: Ties {
    every second in 0..bounds.size {
      every first in 0..second + 1 {
        if is_within(ties, bounds)
            and is_in_order(first, second, used)
            and presses(ties, first, second, row) {
          pairs.has(Pair { first, second })
        }
      }
    }
  } by {
    bounds_let_through(ties, bounds, first, second, row)
    prove serving.has(first) and serving.has(second)
    prove if first == second { singles.has(Pair { first, second }) }
  }

  pairs
}

// Of the sheds that are left, one with few choices finds a dead end soonest, and one with few
// shafts forbids the most.
fn hardest_shed(task: Task, plan: [Pair?], bounds: [Bounds], used: Size) -> Size? {
  proved require plan.size == task.sheds.size, are_bounds(task, bounds)
  claim never panics
  claim if result is some(shed) { shed < plan.size and plan[shed] is none }
  claim if result is none {
    every chosen in plan { chosen is not none }
  }

  var hardest: Size? = none, lowest = Int.max_value()
  for at, shed in task.sheds {
    invariant if hardest is none {
      lowest == Int.max_value() and every chosen in plan[..at] { chosen is not none }
    }

    if plan[at] is not none { continue }
    choices = pairs_to_try(shed.row, bounds, used).size
    if choices == 0 { return at }

    ease = choices + shed.row.count(rises => rises)
    if ease < lowest { (hardest, lowest) = (at, ease) }
  }

  hardest
}

// Lists some needs that each take a different unused treadle, since one that met two of them would
// raise a shaft that one of their sheds leaves down.
fn separate_needs(task: Task, plan: [Pair?], bounds: [Bounds], used: Size) -> List<Need> {
  proved require plan.size == task.sheds.size, are_bounds(task, bounds), used <= task.treadles
  claim never panics
  claim every ties: Ties {
    if task.is_met_by(ties) and is_within(ties, bounds) { result.size <= task.treadles - used }
  } by {
    needs_take_a_treadle_each(task, bounds, used, result, ties)
  }

  var needs = List<Need>()
  for at, shed in task.sheds {
    invariant are_separate(task, bounds, used, needs)

    if plan[at] is not none { continue }
    for shaft, rises in shed.row {
      invariant are_separate(task, bounds, used, needs)

      if rises
          and not needs.any(other => shed.row[other.shaft] and task.sheds[other.shed].row[shaft])
          and not bounds[..used].any(each => each.allowed[shaft] and each.can_serve(shed.row)) {
        needs.push(Need { shed: at, shaft })
        break
      }
    }
  }

  needs
}

// However the plan is finished, at least this many picks take two feet. The sheds that could still
// have a treadle to themselves compete for the treadles that they could have.
fn fewest_two_footed(task: Task, plan: [Pair?], bounds: [Bounds]) -> Int {
  proved require plan.size == task.sheds.size, are_bounds(task, bounds)
  claim never panics except [prelude.Slice.sum]
  claim every ties: Ties {
    if task.is_met_by(ties) and follows(ties, task, plan) and is_within(ties, bounds) {
      result <= ties.cost(task.sheds)
    }
  }

  sheds = List.filled_by(plan.size, at => Int(at))
  is_hopeful =
    sheds.map(at => plan[at] is none and bounds.any(each => each.can_make(task.sheds[at].row)))
  hopeful = sheds.filter(at => is_hopeful[at])
  free = treadles_for(task, hopeful, bounds)

  doomed = sheds.filter(at => not is_hopeful[at] and not is_single(plan[at]))
  crowded_out = hopeful[min(free.size, hopeful.size)..]
  fewest =
    [doomed.sum(at => task.sheds[at].picks), crowded_out.sum(at => task.sheds[at].picks)].sum()
  prove every ties: Ties {
    if task.is_met_by(ties) and follows(ties, task, plan) and is_within(ties, bounds) {
      fewest <= ties.cost(task.sheds)
    }
  } by {
    singles_stay_possible(task, plan, bounds, ties)
    prove every at in sheds {
      if task.is_alone(ties, at) { is_hopeful[at] or is_single(plan[at]) }
    }

    prove every at in doomed { task.sheds[at].picks == task.cost_of(ties, at) }
    prove every at in hopeful {
      if task.is_alone(ties, at) { free.has(task.pair_of(ties, at).0) }
    }

    tie_up_task.treadles_run_out(task, ties, hopeful, free)
    tie_up_task.heaviest_go_alone(task, ties, hopeful, free.size)
    tie_up_task.cost_adds_up(task, ties)
    prove sheds == range_list(0, task.sheds.size)
    prove doomed.sum(at => task.sheds[at].picks) == doomed.sum(at => task.cost_of(ties, at))
    prove crowded_out.sum(at => task.sheds[at].picks) == crowded_out.sum(at => task.picks_of(at))
    prove doomed.sum(at => task.cost_of(ties, at)) + hopeful.sum(at => task.cost_of(ties, at))
      <= sheds.sum(at => task.cost_of(ties, at))
  }

  fewest
}

// Lists the treadles that could make one of these sheds alone.
fn treadles_for(task: Task, sheds: [Int], bounds: [Bounds]) -> List<Int> {
  proved require are_bounds(task, bounds), every at in sheds { 0 <= at < task.sheds.size }
  claim never panics
  claim every at in sheds {
    every treadle, each in bounds {
      if each.can_make(task.sheds[at].row) { result.has(treadle) }
    }
  }

  var treadles = List<Int>()
  for treadle, each in bounds {
    invariant every at in sheds {
      every done in 0..treadle {
        if bounds[done].can_make(task.sheds[at].row) { treadles.has(done) }
      }
    }

    if sheds.any(at => each.can_make(task.sheds[at].row)) { treadles.push(treadle) }
  }

  treadles
}

fn is_single(chosen: Pair?) -> Bool { chosen is some(pair) and pair.first == pair.second }
