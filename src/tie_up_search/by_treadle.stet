// Searches for the best tie-up by choosing one whole treadle at a time. That's quick if some of the
// sheds raise few shafts, but there have to be few shafts, since it lists every way to tie a
// treadle.
//
// It's a dead end if the treadles that are left can't make enough of the sheds that are left.
import ../treadles/sheds { Row, Ties, is_wide }
import ./bits { Bits, capacity }
import ./effort { Effort }
import ./tie_up_task { Answer, Task, is_no_worse }
import ./totals { Totals }

part by_treadle_proofs

pub const most_shafts = 8

// A treadle is either tied to each shaft or not, so there are this many Lifts.
const ways_to_tie = 1 << most_shafts

// Roughly how long one round of `explore` takes for each candidate, in steps of effort. Changing it
// can change which tie-up is printed, as effort.stet explains.
const steps_per_candidate = 4

// With fewer halves of a shed than this to spare, a dead end is near. It was found by timing.
const little_slack = 10

// Has a bit for each shaft that a shed or a treadle raises.
type Lift = u8

fn joined(one: Lift, other: Lift) -> Lift { one | other }

fn with_shaft(lift: Lift, shaft: Size) -> Lift {
  require shaft < most_shafts
  claim every at in 0..most_shafts { has_bit(result, at) == (has_bit(lift, at) or at == shaft) }
  claim joined(lift, result) == result

  lift | (Lift(1) << shaft)
}

// One way to tie another treadle.
data Candidate {
  lift: Lift,
  picks: Size,  // those that it would weave alone
  makes: Bits,  // the sheds that it would make, alone or with a treadle that's tied already
}

// A tie-up that's partly chosen.
data Start {
  tied: List<Lift>,
  two_footed: Int,        // the picks that none of those weaves alone
  unmade: Bits,           // the sheds that they don't make
  open: List<Candidate>,  // what the other treadles are to be chosen from
}

// The last two have a set of sheds for each Lift.
type TreadleSearch {
  task: Task,
  lifts: List<Lift>,    // for each shed
  exactly: List<Bits>,  // the shed that raises just those shafts
  around: List<Bits>,   // the sheds that raise at least those
}
  claim can_do(@task)
  claim are_lifts(@lifts, @task) and are_tables(@exactly, @around, @lifts)

pub fn can_do(task: Task) -> Bool {
  task.shafts <= most_shafts and task.treadles < capacity and task.sheds.size <= capacity
}

// Improves on the best answer until there's no better one, or the effort is spent.
pub fn search(task: Task, edit effort: Effort, edit best: Answer?) {
  proved require task.bears_out(best)
  require can_do(task)
  claim terminates
  claim never panics except ["deep recursion", prelude.Slice.sum]
  claim task.bears_out(best) and (effort.left is none) == (old effort.left is none)
  claim effort.is_spent() or task.is_settled_by(best)

  state = TreadleSearch(task)
  state.explore(state.first_start(), edit effort, edit best)
  prove every ties: Ties {
    if not effort.is_spent() { task.rules_out(best, ties) }
  } by {
    no_rival_is_left(state, best, ties)
  }
}

fn TreadleSearch.new(task: Task) -> TreadleSearch {
  proved require can_do(task)
  claim never panics
  claim identical(result.task, task)

  lifts = task.sheds.map(shed => lift_of(shed.row))
  exactly = List.filled_by(ways_to_tie, at => Bits.of(lifts.map(lift => lift == at)))
  around =
    List.filled_by(ways_to_tie, at => Bits.of(lifts.map(lift => joined(Lift(at), lift) == lift)))
  TreadleSearch { task, lifts, exactly, around }
}

fn lift_of(row: [Bool]) -> Lift {
  proved require row.size <= most_shafts
  claim never panics
  claim is_lift_of(result, row)

  var lift: Lift = 0
  for shaft, rises in row {
    if rises { lift = with_shaft(lift, shaft) }
  }

  lift
}

fn row_of_lift(lift: Lift, shafts: Size) -> Row {
  proved require shafts <= most_shafts
  claim result.size == shafts and every shaft, rises in result { rises == has_bit(lift, shaft) }

  List.filled_by(shafts, shaft => (u64(lift) >> shaft) & 1 == 1)
}

// The sheds themselves come first, from the one with the most picks down.
fn TreadleSearch.first_start(self) -> Start {
  claim never panics except [prelude.Slice.sum]
  claim @is_sound(result)
  claim every rival: List<Lift> {
    if rival.size == @task.treadles { @follows(rival, result) }
  }

  sheds = List.filled_by(@lifts.size, at => Candidate {
    lift: @lifts[at],
    picks: @task.sheds[at].picks,
    makes: @exactly[@lifts[at]],
  })

  all = List.filled_by(ways_to_tie, at => Lift(at))
  others = all
    .filter(lift => not @lifts.has(lift))
    .map(lift => Candidate { lift, picks: 0, makes: @exactly[lift] })
  start = Start {
    tied: [],
    two_footed: @task.sheds.sum(shed => shed.picks),
    unmade: Bits.below(@lifts.size),
    open: sheds + others,
  }

  prove start.open.all_distinct(each => each.lift) by { lifts_differ(self) }

  prove every rival: List<Lift> {
    if rival.size == @task.treadles { @follows(rival, start) }
  } by {
    all_follow_at_first(self, rival, start)
  }

  start
}

// Tries every way to finish the tie-up: first those that have some candidate, and then the rest.
fn TreadleSearch.explore(self, take start: Start, edit effort: Effort, edit best: Answer?) {
  proved require @is_sound(start), @task.bears_out(best)
  claim terminates
  claim never panics except ["deep recursion", prelude.Slice.sum]
  claim @task.bears_out(best) and is_no_worse(best, old best)
  claim (effort.left is none) == (old effort.left is none)
  claim effort.is_spent() or every rival: List<Lift> { not @is_sought(rival, old start, best) }
  decreases @task.treadles - start.tied.size

  @drop_narrow(edit start)
  loop {
    invariant every rival: List<Lift> {
      if @is_sought(rival, old start, best) { @follows(rival, start) }
    }

    decreases start.open.size

    effort.spend(steps_per_candidate * start.open.size)
    slack = @slack(start, best)
    if slack < 0 { return }
    if start.tied.size == @task.treadles or start.open.is_empty() {
      @offer(start, edit best)
      return
    }

    at = @next_candidate(start, slack) else return
    next = @split_off(edit start, at)
    @explore(next, edit effort, edit best)
    if effort.is_spent() { return }
  }
}

// Takes a candidate out of the start, and returns the start in which it's tied.
fn TreadleSearch.split_off(self, edit start: Start, at: Size) -> Start {
  proved require @is_sound(start), at < start.open.size, start.tied.size < @task.treadles
  claim never panics
  claim @is_sound(start)
    and start.tied == (old start).tied
    and start.open.size < (old start).open.size
  claim @is_sound(result) and result.tied.size == start.tied.size + 1
  claim every rival: List<Lift> {
    if @follows(rival, old start) { @follows(rival, start) or @follows(rival, result) }
  }

  chosen = start.open.remove(at)
  next = Start {
    tied: start.tied + [chosen.lift],
    two_footed: start.two_footed - chosen.picks,
    unmade: start.unmade.difference(chosen.makes),
    open: start.open.map(each => Candidate {
      ..each,
      makes: each.makes.union(@exactly[joined(each.lift, chosen.lift)]),
    }),
  }

  prove @is_sound(next) by { joining_is_a_union() }
  prove every rival: List<Lift> {
    if @follows(rival, old start) { @follows(rival, start) or @follows(rival, next) }
  } by {
    rival_follows_one(self, rival, old start, at, start, next)
  }

  next
}

fn TreadleSearch.drop_narrow(self, edit start: Start) {
  proved require @is_sound(start)
  claim never panics
  claim @is_sound(start) and start.tied == (old start).tied
  claim every rival: List<Lift> {
    if @is_sought(rival, old start, none) { @follows(rival, start) }
  }

  var kept = List<Candidate>()
  kept.reserve(start.open.size)
  for at, each in start.open {
    invariant kept.all_distinct(one => one.lift) and every one in kept { start.open[..at].has(one) }
    invariant every rival: List<Lift> {
      if @is_sought(rival, start, none) {
        kept.filter(one => rival.has(one.lift))
          == start.open[..at].filter(one => rival.has(one.lift))
      }
    }

    if not @is_too_narrow(each.lift, start) { kept.push(each) }
  }

  start.open = kept
  prove every rival: List<Lift> {
    if @is_sought(rival, old start, none) { @follows(rival, start) }
  } by {
    others_can_go(self, rival, old start, start)
  }
}

// A treadle that's never pressed alone may as well have any shaft that all of its sheds raise.
fn TreadleSearch.is_too_narrow(self, lift: Lift, start: Start) -> Bool {
  proved require @is_sound(start), not start.tied.has(lift)
  claim never panics
  claim every rival: List<Lift> {
    if result and @is_sought(rival, start, none) { not rival.has(lift) }
  }

  if not @exactly[lift].is_empty() { return false }

  served = @around[lift].intersection(start.unmade)
  for shaft in 0..most_shafts {
    wider = with_shaft(lift, shaft)
    if wider != lift and served.difference(@around[wider]).is_empty() {
      prove every rival: List<Lift> {
        if @is_sought(rival, start, none) and rival.has(lift) { @can_widen(rival, lift, wider) }
      } by {
        narrow_can_widen(self, rival, start, lift, wider)
      }

      return true
    }
  }

  false
}

// To beat the best answer, enough of the treadles that are left have to be sheds themselves. Those
// and the others still have to make every shed that's left. Returns how many halves of a shed they
// could have to spare.
fn TreadleSearch.slack(self, start: Start, best: Answer?) -> i128 {
  proved require @is_sound(start)
  claim never panics
  claim every rival: List<Lift> {
    if @is_sought(rival, start, best) { result >= 0 }
  }

  room = @task.treadles - start.tied.size
  var picks = Totals(room), by_sheds = Totals(room), by_others = Totals(room)
  for at, each in start.open {
    invariant every rival: List<Lift> {
      picks.covers(taken(rival, start.open[..at], true), picks_taken(rival, start.open[..at]))
        and by_sheds.covers(
          taken(rival, start.open[..at], true),
          @halves_taken(rival, start.open[..at], true, start.unmade, room),
        )
        and by_others.covers(
          taken(rival, start.open[..at], false),
          @halves_taken(rival, start.open[..at], false, start.unmade, room),
        )
    }

    halves = @halves(each, start.unmade, room)
    if each.picks > 0 {
      picks.consider(each.picks)
      by_sheds.consider(halves)
    } else {
      by_others.consider(halves)
    }
  }

  var most: i128 = -1
  for alone in 0..room + 1 {
    invariant every done in 0..alone {
      if is_better(start.two_footed - picks.sums[done], best) {
        by_sheds.sums[done] + by_others.sums[room - done] <= most
      }
    }

    if best is some(known) and known.two_footed <= i128(start.two_footed) - picks.sums[alone] {
      continue
    }

    most = max(most, i128(by_sheds.sums[alone]) + by_others.sums[room - alone])
  }

  prove every rival: List<Lift> {
    if @is_sought(rival, start, best) { most >= 2 * start.unmade.size() }
  } by {
    rival_is_within_reach(self, rival, start, room)
    alone = taken(rival, start.open, true)
    prove is_better(start.two_footed - picks.sums[alone], best)
  }

  most - 2 * start.unmade.size()
}

// Counts the most that a candidate could do, in halves of a shed, as one of `room` new treadles. It
// can make one shed with each of the others, and gets half of the credit for it.
fn TreadleSearch.halves(self, candidate: Candidate, unmade: Bits, room: Size) -> Size {
  claim never panics

  shared = @around[candidate.lift].intersection(unmade).difference(candidate.makes)
  2 * candidate.makes.intersection(unmade).size() + min(shared.size(), max(room - 1, 0))
}

// Chooses a candidate that helps to make the hardest shed, or returns none if there isn't one. Near
// a dead end, it's quicker to rule out the candidate that could do the most.
fn TreadleSearch.next_candidate(self, start: Start, slack: i128) -> Size? {
  proved require @is_sound(start), not start.open.is_empty()
  claim never panics
  claim if result is some(at) { at < start.open.size }
  claim every rival: List<Lift> {
    if @is_sought(rival, start, none) { result is not none }
  }

  room = @task.treadles - start.tied.size
  if slack < little_slack and not start.unmade.is_empty() {
    return start.open.find_max_by(each => @halves(each, start.unmade, room))
  }

  shed = @hardest_shed(start) else return 0
  lift = @lifts[shed]
  within = start.open.map(each => each.lift).filter(each => joined(each, lift) == lift)
  proof joining_is_a_union()

  var chosen: Size? = none, most = (false, 0)
  for at, each in start.open {
    invariant if chosen is none {
      every done in start.open[..at] {
        not done.makes.holds(shed)
          and every other in start.open { joined(done.lift, other.lift) != lift }
      }
    }

    finishes = each.makes.has(shed)
    if finishes
        or (joined(each.lift, lift) == lift
          and within.any(other => joined(each.lift, other) == lift)) {
      worth = (finishes, Int(@halves(each, start.unmade, room)))
      if chosen is none or worth > most { (chosen, most) = (at, worth) }
    }
  }

  prove every rival: List<Lift> {
    if @is_sought(rival, start, none) { chosen is not none }
  } by {
    shed_has_two_halves(self, rival, start, shed)
  }

  chosen
}

// The shed that has the fewest ways to be made finds a dead end soonest.
fn TreadleSearch.hardest_shed(self, start: Start) -> Size? {
  claim never panics
  claim if result is some(shed) { shed < @lifts.size and start.unmade.holds(shed) }

  var hardest: Size? = none, fewest: i128 = i128.max_value(), partners = List<Lift>()
  for shed, lift in @lifts {
    if not start.unmade.has(shed) { continue }

    var ways: i128 = 0
    partners.clear()
    for each in start.open {
      if joined(each.lift, lift) != lift { continue }
      if each.makes.has(shed) {
        ways += 1
      } else {
        ways += partners.count(other => joined(each.lift, other) == lift)
        partners.push(each.lift)
      }

      if ways >= fewest { break }
    }

    if ways < fewest { (hardest, fewest) = (shed, ways) }
  }

  hardest
}

// Offers a tie-up that no candidate can be added to. Any treadles that are left over raise nothing.
fn TreadleSearch.offer(self, start: Start, edit best: Answer?) {
  proved require @is_sound(start), @task.bears_out(best)
  proved require start.tied.size == @task.treadles or start.open.is_empty()
  claim never panics except [prelude.Slice.sum]
  claim @task.bears_out(best) and is_no_worse(best, old best)
  claim every rival: List<Lift> { not @is_sought(rival, start, best) }

  treadles = start.tied + List.filled(@task.treadles - start.tied.size, Lift(0))
  rows = treadles.map(lift => row_of_lift(lift, @task.shafts))
  @task.offer(rows, edit best)
  prove every rival: List<Lift> {
    if @is_sought(rival, start, best) { false }
  } by {
    prove every each in start.open { not rival.has(each.lift) }
    more_treadles_do_as_well(self, rival, treadles, Ties { rows }, best)
  }
}
