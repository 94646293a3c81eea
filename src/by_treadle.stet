// Searches for the best tie-up by choosing one whole treadle at a time. That's quick if some of the
// sheds raise few shafts, but there have to be few shafts, since it lists every way to tie a
// treadle.
//
// It's a dead end if the treadles that are left can't make enough of the sheds that are left.
import ./bits { Bits, capacity }
import ./sheds { TieUp, Ties, is_wide }
import ./tying { Answer, Task, is_no_worse }

pub const most_shafts = 8

// With fewer halves of a shed than this to spare, a dead end is near. It was found by timing.
const little_slack = 10

// Has a bit for each shaft that a shed or a treadle raises.
type Lift = u8

// One way to tie another treadle.
data Candidate {
  lift: Lift,
  picks: Size,  // those that it would weave alone
  makes: Bits,  // the sheds that it would make, alone or with a treadle that's tied already
}

// A tie-up that's partly chosen.
data Start {
  tied: List<Lift>,
  two_footed: Int,        // the picks that none of those weaves alone
  unmade: Bits,           // the sheds that they don't make
  open: List<Candidate>,  // what the other treadles are to be chosen from
}

// The last two have a set of sheds for each Lift.
type Search {
  task: Task,
  lifts: List<Lift>,    // for each shed
  exactly: List<Bits>,  // the shed that raises just those shafts
  around: List<Bits>,   // the sheds that raise at least those
}

pub fn search(task: Task) -> Answer? {
  require task.shafts <= most_shafts, task.treadles < capacity, task.sheds.size <= capacity

  lifts = task.sheds.map(shed => lift_of(shed.row))
  exactly = List.filled_by(256, at => Bits.of(lifts.map(lift => lift == at)))
  around = List.filled_by(256, at => Bits.of(lifts.map(lift => lift | Lift(at) == lift)))
  state = Search { task, lifts, exactly, around }

  var best: Answer? = none
  state.explore(state.first_start(), edit best)
  best
}

fn lift_of(row: [Bool]) -> Lift {
  var lift: Lift = 0
  for shaft, rises in row {
    if rises { lift |= Lift(1) << shaft }
  }

  lift
}

// The sheds themselves come first, from the one with the most picks down.
fn Search.first_start(self) -> Start {
  sheds = List.filled_by(@lifts.size, at => Candidate {
    lift: @lifts[at],
    picks: @task.sheds[at].picks,
    makes: @exactly[@lifts[at]],
  })

  others = List
    .filled_by(256, at => Lift(at))
    .filter(lift => not @lifts.has(lift))
    .map(lift => Candidate { lift, picks: 0, makes: @exactly[lift] })
  unmade = Bits.below(@lifts.size)
  Start {
    tied: [],
    two_footed: @task.sheds.sum(shed => shed.picks),
    unmade,
    open: sheds + others.filter(each => not @is_too_narrow(each.lift, unmade)),
  }
}

// Tries every way to finish the tie-up: first those that have some candidate, and then the rest.
fn Search.explore(self, take start: Start, edit best: Answer?) {
  while @slack(start, best) is some(slack) {
    if start.tied.size == @task.treadles or start.open.is_empty() {
      @task.offer(@tie_up(start.tied), edit best)
      return
    }

    at = @next_candidate(start, slack) else return
    chosen = start.open.remove(at)
    @explore(@tie(start, chosen), edit best)
  }
}

fn Search.tie(self, start: Start, chosen: Candidate) -> Start {
  unmade = start.unmade.difference(chosen.makes)
  open = start.open
    .filter(each => not @is_too_narrow(each.lift, unmade))
    .map(each => Candidate { ..each, makes: each.makes.union(@exactly[each.lift | chosen.lift]) })
  Start {
    tied: start.tied + [chosen.lift],
    two_footed: start.two_footed - chosen.picks,
    unmade,
    open,
  }
}

// A treadle that's never pressed alone may as well have any shaft that all of its sheds raise.
fn Search.is_too_narrow(self, lift: Lift, unmade: Bits) -> Bool {
  if not @exactly[lift].is_empty() { return false }

  served = @around[lift].intersection(unmade)
  for shaft in 0..most_shafts {
    wider = lift | (Lift(1) << shaft)
    if wider != lift and served.difference(@around[wider]).is_empty() { return true }
  }

  false
}

// To beat the best answer, enough of the treadles that are left have to be sheds themselves. Those
// and the others still have to make every shed that's left. Returns how many halves of a shed they
// could have to spare, or none if they fall short.
fn Search.slack(self, start: Start, best: Answer?) -> Int? {
  room = @task.treadles - start.tied.size
  var picks = List.filled(room + 1, 0), by_sheds = copy picks, by_others = copy picks
  for each in start.open {
    halves = @halves(each, start.unmade, room)
    if each.picks > 0 {
      consider(edit picks, each.picks)
      consider(edit by_sheds, halves)
    } else {
      consider(edit by_others, halves)
    }
  }

  var most = -1
  for alone in 0..room + 1 {
    if best is some(known) and known.two_footed <= i128(start.two_footed) - picks[alone] {
      continue
    }

    most = max(most, by_sheds[alone] + by_others[room - alone])
  }

  slack = most - 2 * start.unmade.size()
  if slack >= 0 { slack } else { none }
}

// Counts the most that a candidate could do, in halves of a shed, as one of `room` new treadles. It
// can make one shed with each of the others, and gets half of the credit for it.
fn Search.halves(self, candidate: Candidate, unmade: Bits, room: Size) -> Size {
  shared = @around[candidate.lift].intersection(unmade).difference(candidate.makes)
  2 * candidate.makes.intersection(unmade).size() + min(shared.size(), max(room - 1, 0))
}

// `totals[n]` is the largest sum of up to n of the values so far.
fn consider(edit totals: List<Int>, value: Size) {
  for n in reverse 1..totals.size { totals[n] = max(totals[n], totals[n - 1] + value) }
}

// Chooses a candidate that helps to make the hardest shed, or returns none if there isn't one. Near
// a dead end, it's quicker to rule out the candidate that could do the most.
fn Search.next_candidate(self, start: Start, slack: Int) -> Size? {
  room = @task.treadles - start.tied.size
  if slack < little_slack and not start.unmade.is_empty() {
    return start.open.find_max_by(each => @halves(each, start.unmade, room))
  }

  shed = @hardest_shed(start) else return 0
  lift = @lifts[shed]
  within = start.open.map(each => each.lift).filter(each => each | lift == lift)
  var chosen: Size? = none, most = (false, 0)
  for at, each in start.open {
    finishes = each.makes.has(shed)
    if finishes or (each.lift | lift == lift and within.any(other => each.lift | other == lift)) {
      worth = (finishes, Int(@halves(each, start.unmade, room)))
      if chosen is none or worth > most { (chosen, most) = (at, worth) }
    }
  }

  chosen
}

// The shed that has the fewest ways to be made finds a dead end soonest.
fn Search.hardest_shed(self, start: Start) -> Size? {
  var hardest: Size? = none, fewest: i128 = i128.max_value(), partners = List<Lift>()
  for shed, lift in @lifts {
    if not start.unmade.has(shed) { continue }

    var ways: i128 = 0
    partners.clear()
    for each in start.open {
      if each.lift | lift != lift { continue }
      if each.makes.has(shed) {
        ways += 1
      } else {
        ways += partners.count(other => each.lift | other == lift)
        partners.push(each.lift)
      }

      if ways >= fewest { break }
    }

    if ways < fewest { (hardest, fewest) = (shed, ways) }
  }

  hardest
}

// Any treadles that are left over are tied to nothing.
fn Search.tie_up(self, tied: [Lift]) -> TieUp {
  List.filled_by(
    @task.treadles,
    at => List.filled_by(@task.shafts, shaft => at < tied.size and (tied[at] >> shaft) & 1 == 1),
  )
}
