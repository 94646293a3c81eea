// Proves what the searches rely on: that treadles can trade places, and that no two sheds are made
// by the same treadles. Nothing here runs. Sheds are given by their indexes in the task.
part of tie_up_task

pub spec fn traded(treadle: Int, a: Int, b: Int) -> Int {
  if treadle == a { b } else if treadle == b { a } else { treadle }
}

// The same tie-up, once two of its treadles have traded places.
pub spec fn swapped(ties: Ties, a: Int, b: Int) -> Ties {
  require 0 <= a < ties.rows.size, 0 <= b < ties.rows.size
  claim result.rows.size == ties.rows.size
  claim every treadle, row in result.rows { row == ties.rows[traded(treadle, a, b)] }

  Ties { rows: ties.rows.with_item_at(a, ties.rows[b]).with_item_at(b, ties.rows[a]) }
}

pub proof fn swap_keeps_shed(ties: Ties, a: Int, b: Int, row: [Bool]) {
  require 0 <= a < ties.rows.size, 0 <= b < ties.rows.size

  spec after = swapped(ties, a, b)
  claim every first in 0..ties.rows.size {
    every second in 0..ties.rows.size {
      ties.make(first, second, row) == after.make(traded(first, a, b), traded(second, a, b), row)
    }
  }

  claim if ties.can_make(row) { after.can_make(row) }
  claim ties.make_alone(row) == after.make_alone(row)
}

// The other tie-up makes every shed, with no more picks that take two feet.
pub spec fn Task.is_as_good(self, other: Ties, ties: Ties) -> Bool {
  @is_met_by(other) and other.cost(@sheds) <= ties.cost(@sheds)
}

pub proof fn swap_is_as_good(task: Task, ties: Ties, a: Int, b: Int) {
  require task.is_met_by(ties), 0 <= a < task.treadles, 0 <= b < task.treadles
  claim task.is_as_good(swapped(ties, a, b), ties)

  prove every shed in task.sheds {
    swapped(ties, a, b).can_make(shed.row)
      and swapped(ties, a, b).make_alone(shed.row) == ties.make_alone(shed.row)
  } by {
    swap_keeps_shed(ties, a, b, shed.row)
  }
}

// Returns a treadle that makes the row alone, if there is one.
pub spec fn treadle_for(ties: Ties, row: [Bool]) -> Int {
  claim if ties.make_alone(row) { ties.make(result, result, row) }

  range_list(0, ties.rows.size).find_where(treadle => ties.make(treadle, treadle, row)) else 0
}

// Returns the fewest treadles that make the row, with the lower one first.
pub spec fn pair_for(ties: Ties, row: [Bool]) -> (Int, Int) {
  claim if ties.can_make(row) {
    result.0 <= result.1
      and ties.make(result.0, result.1, row)
      and (result.0 == result.1) == ties.make_alone(row)
  }

  if ties.make_alone(row) { return (treadle_for(ties, row), treadle_for(ties, row)) }
  treadles = range_list(0, ties.rows.size)
  one = treadles.find_where(first => any second in 0..ties.rows.size {
    ties.make(first, second, row)
  }) else 0

  other = treadles.find_where(second => ties.make(one, second, row)) else 0
  (min(one, other), max(one, other))
}

pub spec fn Task.is_alone(self, ties: Ties, shed: Int) -> Bool {
  0 <= shed < @sheds.size and ties.make_alone(@sheds[shed].row)
}

pub spec fn Task.picks_of(self, shed: Int) -> Int {
  if 0 <= shed < @sheds.size { @sheds[shed].picks } else { 0 }
}

pub spec fn Task.cost_of(self, ties: Ties, shed: Int) -> Int {
  if @is_alone(ties, shed) { 0 } else { @picks_of(shed) }
}

pub spec fn Task.pair_of(self, ties: Ties, shed: Int) -> (Int, Int) {
  if 0 <= shed < @sheds.size { pair_for(ties, @sheds[shed].row) } else { (0, 0) }
}

pub spec fn Task.lists_in_order(self, sheds: [Int]) -> Bool {
  (every shed in sheds { 0 <= shed < @sheds.size }) and every b in 0..sheds.size {
    every a in 0..b { sheds[a] < sheds[b] }
  }
}

pub proof fn cost_adds_up(task: Task, ties: Ties) {
  claim ties.cost(task.sheds)
    == range_list(0, task.sheds.size).sum(shed => task.cost_of(ties, shed))
}

pub proof fn pairs_differ(task: Task, ties: Ties) {
  require task.is_met_by(ties)
  claim every b in 0..task.sheds.size {
    every a in 0..b { task.pair_of(ties, a) != task.pair_of(ties, b) }
  } by {
    prove task.sheds[a].row != task.sheds[b].row
  }
}

// No more of the sheds have a treadle to themselves than there are treadles for them to have.
pub proof fn treadles_run_out(task: Task, ties: Ties, sheds: [Int], treadles: [Int]) {
  require task.is_met_by(ties), task.lists_in_order(sheds)
  require every shed in sheds {
    if task.is_alone(ties, shed) { treadles.has(task.pair_of(ties, shed).0) }
  }

  claim sheds.count(shed => task.is_alone(ties, shed)) <= treadles.size

  pairs_differ(task, ties)
  pigeonhole(
    sheds.filter(shed => task.is_alone(ties, shed)),
    shed => task.pair_of(ties, shed).0,
    treadles,
  )
}

pub proof fn some_shed_takes_two(task: Task, ties: Ties) {
  require task.is_met_by(ties), task.treadles < task.sheds.size
  claim any shed in task.sheds { not ties.make_alone(shed.row) }

  treadles_run_out(task, ties, range_list(0, task.sheds.size), range_list(0, task.treadles))
}

// If only so many of the sheds can have a treadle to themselves, it's best that they're the first.
pub proof fn heaviest_go_alone(task: Task, ties: Ties, sheds: [Int], room: Int) {
  require task.lists_in_order(sheds), sheds.count(shed => task.is_alone(ties, shed)) <= room
  claim sheds[min(room, sheds.size)..].sum(shed => task.picks_of(shed))
    <= sheds.sum(shed => task.cost_of(ties, shed))

  if room < sheds.size {
    heaviest_go_alone(task, ties, sheds[1..], room - Int(task.is_alone(ties, sheds[0])))
  }
}

// Counts the ways to press one or two of so many treadles.
spec fn pair_count(treadles: Int) -> Int {
  claim if treadles >= 0 { 2 * result == treadles * (treadles + 1) }

  if treadles <= 0 { 0 } else { pair_count(treadles - 1) + treadles }
}

pub proof fn pairs_run_out(task: Task, ties: Ties) {
  require task.is_met_by(ties)
  claim 2 * task.sheds.size <= task.treadles * (task.treadles + 1)

  // Each shed has a pair of its own, and each pair gets a number of its own below the count.
  pairs_differ(task, ties)
  prove every more in 0..=task.treadles {
    every few in 0..more { pair_count(few) + few < pair_count(more) }
  }

  pigeonhole_in_range(
    range_list(0, task.sheds.size),
    shed => pair_count(task.pair_of(ties, shed).1) + task.pair_of(ties, shed).0,
    0,
    pair_count(task.treadles),
  )
}
