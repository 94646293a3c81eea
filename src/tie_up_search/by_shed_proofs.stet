// Proves that the search by shed leaves out no tie-up that's better than those it tries. Nothing
// here runs.
part of by_shed

spec fn is_plan(task: Task, plan: [Pair?], used: Int) -> Bool {
  plan.size == task.sheds.size and used <= task.treadles and every chosen in plan {
    if chosen is some(pair) { pair.first <= pair.second < used }
  }
}

// These treadles make the row, and they're only two if no single one does.
spec fn presses(ties: Ties, first: Int, second: Int, row: [Bool]) -> Bool {
  ties.make(first, second, row) and (first == second or not ties.make_alone(row))
}

// The tie-up makes each shed with the treadles that the plan has chosen for it.
spec fn follows(ties: Ties, task: Task, plan: [Pair?]) -> Bool {
  plan.size == task.sheds.size and every shed, chosen in plan {
    if chosen is some(pair) { presses(ties, pair.first, pair.second, task.sheds[shed].row) }
  }
}

spec fn are_wide(bounds: [Bounds], shafts: Int) -> Bool {
  every each in bounds { each.needed.size == shafts and each.allowed.size == shafts }
}

spec fn are_bounds(task: Task, bounds: [Bounds]) -> Bool {
  bounds.size == task.treadles and are_wide(bounds, task.shafts)
}

spec fn is_within(ties: Ties, bounds: [Bounds]) -> Bool {
  every treadle, each in bounds {
    (every shaft, is_needed in each.needed {
      if is_needed { ties.has(treadle, shaft) }
    })
      and every shaft, is_allowed in each.allowed {
        if ties.has(treadle, shaft) { is_allowed }
      }
  }
}

spec fn stays_in(ties: Ties, treadle: Int, row: [Bool]) -> Bool {
  every shaft, rises in row {
    if ties.has(treadle, shaft) { rises }
  }
}

spec fn allows(bounds: [Bounds], treadle: Int, shaft: Int) -> Bool {
  0 <= treadle < bounds.size
    and 0 <= shaft < bounds[treadle].allowed.size
    and bounds[treadle].allowed[shaft]
}

// No treadle is allowed a shaft that one of its sheds leaves down.
spec fn forbid_other_shafts(task: Task, plan: [Pair?], bounds: [Bounds]) -> Bool {
  plan.size <= task.sheds.size and every shed, chosen in plan {
    if chosen is some(pair) {
      every shaft, rises in task.sheds[shed].row {
        rises or not (allows(bounds, pair.first, shaft) or allows(bounds, pair.second, shaft))
      }
    }
  }
}

// No unused treadle is skipped.
spec fn is_in_order(first: Int, second: Int, used: Int) -> Bool {
  first <= used and second <= max(used, first + 1)
}

spec fn has_its_pairs(pairs: [Pair], ties: Ties, row: [Bool], used: Int) -> Bool {
  every second in 0..ties.rows.size {
    every first in 0..second + 1 {
      if is_in_order(first, second, used) and presses(ties, first, second, row) {
        any pair in pairs { pair.first == first and pair.second == second }
      }
    }
  }
}

proof fn bounds_let_through(ties: Ties, bounds: [Bounds], first: Size, second: Size, row: [Bool]) {
  require first < bounds.size, second < bounds.size, are_wide(bounds, row.size)
  require is_within(ties, bounds), presses(ties, first, second, row)
  claim bounds[first].can_serve(row) and bounds[second].can_serve(row)
  claim if first == second {
    bounds[first].can_make(row)
  } else {
    can_share(bounds[first], bounds[second], row)
  }
}

proof fn singles_stay_possible(task: Task, plan: [Pair?], bounds: [Bounds], ties: Ties) {
  require are_bounds(task, bounds),
    task.is_met_by(ties),
    follows(ties, task, plan),
    is_within(ties, bounds)
  claim every at, shed in task.sheds {
    if task.is_alone(ties, at) {
      0 <= task.pair_of(ties, at).0 < bounds.size
        and bounds[task.pair_of(ties, at).0].can_make(shed.row)
        and (plan[at] is none or is_single(plan[at]))
    }
  }
}

// Once every shed has its treadles, each may as well be tied to all that it's allowed.
proof fn allowed_ties_will_do(
  task: Task,
  plan: [Pair?],
  bounds: [Bounds],
  rows: [List<Bool>],
  ties: Ties,
) {
  require is_plan(task, plan, task.treadles), every chosen in plan { chosen is not none }
  require are_bounds(task, bounds), forbid_other_shafts(task, plan, bounds)
  require rows.size == bounds.size, every at, row in rows { row == bounds[at].allowed }
  require follows(ties, task, plan), is_within(ties, bounds)
  claim task.is_as_good(Ties { rows }, ties)
}

proof fn swap_follows_plan(task: Task, plan: [Pair?], used: Size, ties: Ties, a: Int, b: Int) {
  require is_plan(task, plan, used), task.is_met_by(ties), follows(ties, task, plan)
  require 0 <= a <= b < task.treadles, a == b or used <= a
  claim follows(swapped(ties, a, b), task, plan) and task.is_as_good(swapped(ties, a, b), ties)

  tie_up_task.swap_is_as_good(task, ties, a, b)
  prove every shed, chosen in plan {
    if chosen is some(pair) {
      presses(swapped(ties, a, b), pair.first, pair.second, task.sheds[shed].row)
    }
  }
}

// If a tie-up makes the shed with unused treadles, they can trade places with the first unused
// ones.
proof fn unused_treadles_are_alike(
  task: Task,
  plan: [Pair?],
  used: Size,
  shed: Size,
  pairs: [Pair],
  best: Answer?,
  ties: Ties,
) {
  require is_plan(task, plan, used),
    shed < plan.size,
    task.is_met_by(ties),
    follows(ties, task, plan)
  require every other: Ties {
    if follows(other, task, plan) and task.is_met_by(other) {
      has_its_pairs(pairs, other, task.sheds[shed].row, used) and every pair in pairs {
        if presses(other, pair.first, pair.second, task.sheds[shed].row) {
          task.rules_out(best, other)
        }
      }
    }
  }

  claim task.rules_out(best, ties)

  row = task.sheds[shed].row
  (one, other) = pair_for(ties, row)
  first = min(one, used)
  halfway = swapped(ties, first, one)
  swap_follows_plan(task, plan, used, ties, first, one)
  tie_up_task.swap_keeps_shed(ties, first, one, row)
  if one == other {
    prove presses(halfway, first, first, row)
  } else {
    second = min(other, max(used, first + 1))
    swap_follows_plan(task, plan, used, halfway, second, other)
    prove presses(swapped(halfway, second, other), first, second, row)
    prove task.rules_out(best, swapped(halfway, second, other))
  }
}

spec fn raises(task: Task, shed: Int, shaft: Int) -> Bool {
  0 <= shed < task.sheds.size
    and 0 <= shaft < task.sheds[shed].row.size
    and task.sheds[shed].row[shaft]
}

spec fn are_separate(task: Task, bounds: [Bounds], used: Int, needs: [Need]) -> Bool {
  are_bounds(task, bounds)
    and used <= bounds.size
    and (every need in needs {
      raises(task, need.shed, need.shaft) and every treadle in 0..used {
        not (allows(bounds, treadle, need.shaft)
          and bounds[treadle].can_serve(task.sheds[need.shed].row))
      }
    })
    and every b in 0..needs.size {
      every a in 0..b {
        not (raises(task, needs[a].shed, needs[b].shaft)
          and raises(task, needs[b].shed, needs[a].shaft))
      }
    }
}

// Returns the treadle that raises the need's shaft in its shed.
spec fn supplier(task: Task, ties: Ties, need: Need) -> Int {
  (first, second) = task.pair_of(ties, need.shed)
  if ties.has(first, need.shaft) { first } else { second }
}

proof fn needs_take_a_treadle_each(
  task: Task,
  bounds: [Bounds],
  used: Size,
  needs: [Need],
  ties: Ties,
) {
  require are_separate(task, bounds, used, needs), task.is_met_by(ties), is_within(ties, bounds)
  claim needs.size <= task.treadles - used

  prove every need in needs { used <= supplier(task, ties, need) } by {
    prove bounds[supplier(task, ties, need)].can_serve(task.sheds[need.shed].row)
  }

  pigeonhole_in_range(needs, need => supplier(task, ties, need), used, task.treadles)
}
