// Proves that the search by treadle leaves out no tie-up that's better than those it tries. Nothing
// here runs. A *rival* is any tie-up, as a Lift for each treadle.
part of by_treadle

spec fn is_lift_of(lift: Lift, row: [Bool]) -> Bool {
  row.size <= most_shafts
    and every shaft in 0..most_shafts { has_bit(lift, shaft) == (shaft < row.size and row[shaft]) }
}

spec fn are_lifts(lifts: [Lift], task: Task) -> Bool {
  lifts.size == task.sheds.size
    and every shed, lift in lifts { is_lift_of(lift, task.sheds[shed].row) }
}

spec fn are_tables(exactly: [Bits], around: [Bits], lifts: [Lift]) -> Bool {
  exactly.size == ways_to_tie and around.size == ways_to_tie and every key: Lift {
    every shed, lift in lifts {
      exactly[key].holds(shed) == (lift == key)
        and around[key].holds(shed) == (joined(key, lift) == lift)
    }
  }
}

spec fn can_make(treadles: [Lift], lift: Lift) -> Bool {
  any one in treadles {
    any other in treadles { joined(one, other) == lift }
  }
}

// Counts the picks that take two feet.
spec fn TreadleSearch.cost(self, rival: [Lift]) -> Int {
  range_list(0, @lifts.size).sum(shed => if 0 <= shed < @lifts.size and rival.has(@lifts[shed]) {
    0
  } else {
    @task.picks_of(shed)
  })
}

spec fn is_better(two_footed: Int, best: Answer?) -> Bool {
  known = best else return true
  two_footed < known.two_footed
}

spec fn TreadleSearch.beats(self, rival: [Lift], best: Answer?) -> Bool {
  rival.size == @task.treadles
    and (every lift in @lifts { can_make(rival, lift) })
    and is_better(@cost(rival), best)
}

// The treadle is never pressed alone, and any shed that needs it would be just the same if it were
// wider.
spec fn TreadleSearch.can_widen(self, rival: [Lift], narrow: Lift, wider: Lift) -> Bool {
  rival.has(narrow)
    and not @lifts.has(narrow)
    and narrow != wider
    and joined(narrow, wider) == wider
    and every lift in @lifts {
      joined(wider, lift) == lift or any one in rival {
        any other in rival {
          one != narrow and other != narrow and joined(one, other) == lift
        }
      }
    }
}

spec fn TreadleSearch.is_widest(self, rival: [Lift]) -> Bool {
  every narrow: Lift {
    every wider: Lift { not @can_widen(rival, narrow, wider) }
  }
}

// What's been worked out from the treadles that are tied is right. Each of them takes one shed's
// picks, which are a Size, off `two_footed`, so its lower bound shows that it can't overflow.
spec fn TreadleSearch.is_sound(self, start: Start) -> Bool {
  start.tied.size <= @task.treadles
    and start.two_footed >= -start.tied.size * Size.largest()
    and (every shed in 0..capacity {
      start.unmade.holds(shed) == (shed < @lifts.size and not can_make(start.tied, @lifts[shed]))
    })
    and start.open.all_distinct(each => each.lift)
    and every each in start.open {
      not start.tied.has(each.lift) and @has_its_sheds(each, start.tied)
    }
}

spec fn TreadleSearch.has_its_sheds(self, candidate: Candidate, tied: [Lift]) -> Bool {
  every shed, lift in @lifts {
    candidate.makes.holds(shed)
      == (lift == candidate.lift or any other in tied { joined(candidate.lift, other) == lift })
  }
}

spec fn picks_taken(rival: [Lift], open: [Candidate]) -> Int {
  open.sum(each => if rival.has(each.lift) { each.picks } else { 0 })
}

// The rival has the treadles that are tied, and its others are among the candidates.
spec fn TreadleSearch.follows(self, rival: [Lift], start: Start) -> Bool {
  (every lift in start.tied { rival.has(lift) })
    and (every lift in rival {
      start.tied.has(lift) or any each in start.open { each.lift == lift }
    })
    and start.tied.size + start.open.count(each => rival.has(each.lift)) <= @task.treadles
    and start.two_footed - picks_taken(rival, start.open) <= @cost(rival)
}

// The search has to find this rival, or one as good, from this start.
spec fn TreadleSearch.is_sought(self, rival: [Lift], start: Start, best: Answer?) -> Bool {
  @beats(rival, best) and @is_widest(rival) and @follows(rival, start)
}

proof fn all_follow_at_first(state: TreadleSearch, rival: [Lift], start: Start) {
  require rival.size == state.task.treadles,
    start.tied.size == 0,
    state.lifts.size <= start.open.size
  require start.two_footed == state.task.sheds.sum(shed => shed.picks)
  require every at, lift in state.lifts {
    start.open[at].lift == lift and start.open[at].picks == state.task.picks_of(at)
  }

  require start.open.all_distinct(each => each.lift)
  require every lift: Lift {
    any each in start.open { each.lift == lift }
  }

  claim state.follows(rival, start)

  pigeonhole(start.open.filter(each => rival.has(each.lift)), each => each.lift, rival)
  sheds = start.open[..state.lifts.size]
  prove start.two_footed - picks_taken(rival, sheds) == state.cost(rival)
}

// A rival either lacks a candidate, or has it.
proof fn rival_follows_one(
  state: TreadleSearch,
  rival: [Lift],
  start: Start,
  at: Size,
  lacking: Start,
  having: Start,
) {
  require state.follows(rival, start), at < start.open.size
  require lacking.tied == start.tied,
    lacking.two_footed == start.two_footed,
    lacking.open == start.open.without(at)
  require having.tied == start.tied + [start.open[at].lift],
    having.two_footed == start.two_footed - start.open[at].picks
  require having.open.size == lacking.open.size
  require every index, each in having.open {
    each.lift == lacking.open[index].lift and each.picks == lacking.open[index].picks
  }

  claim if rival.has(start.open[at].lift) {
    state.follows(rival, having)
  } else {
    state.follows(rival, lacking)
  }

  prove picks_taken(rival, having.open) == picks_taken(rival, lacking.open)
  prove having.open.count(each => rival.has(each.lift))
    == lacking.open.count(each => rival.has(each.lift))
}

proof fn others_can_go(state: TreadleSearch, rival: [Lift], before: Start, after: Start) {
  require state.follows(rival, before),
    after.tied == before.tied,
    after.two_footed == before.two_footed

  spec own = before.open.filter(one => rival.has(one.lift))

  require after.open.filter(one => rival.has(one.lift)) == own

  claim state.follows(rival, after)

  prove picks_taken(rival, before.open) == own.sum(each => each.picks)
}

proof fn joining_is_a_union() {
  claim every a: Lift { joined(a, a) == a }
  claim every a: Lift {
    every b: Lift {
      joined(a, b) == joined(b, a) and joined(a, b) >= a and joined(a, joined(a, b)) == joined(a, b)
    }
  }
}

proof fn wider_makes_it_too(narrow: Lift, wider: Lift, other: Lift, lift: Lift) {
  claim if joined(narrow, wider) == wider
      and joined(wider, lift) == lift
      and joined(narrow, other) == lift {
    joined(wider, other) == lift and (other != narrow or wider == lift)
  }
}

proof fn narrow_can_widen(
  state: TreadleSearch,
  rival: [Lift],
  start: Start,
  narrow: Lift,
  wider: Lift,
) {
  require state.beats(rival, none), state.follows(rival, start)
  require rival.has(narrow), not start.tied.has(narrow), not state.lifts.has(narrow)
  require narrow != wider, joined(narrow, wider) == wider
  require every lift in state.lifts {
    joined(narrow, lift) != lift or joined(wider, lift) == lift or can_make(start.tied, lift)
  }

  claim state.can_widen(rival, narrow, wider)

  joining_is_a_union()
}

// Any rival can be widened, a treadle at a time, until it's as wide as it can be.
proof fn widest_will_do(state: TreadleSearch, rival: List<Lift>, best: Answer?) {
  require every other: List<Lift> { not (state.is_widest(other) and state.beats(other, best)) }
  claim not state.beats(rival, best)
  decreases rival.sum(lift => ways_to_tie - 1 - Int(lift))

  if not state.beats(rival, best) { return }
  prove every narrow: Lift {
    every wider: Lift {
      if state.can_widen(rival, narrow, wider) { false }
    }
  } by {
    widening_is_as_good(state, rival, narrow, wider, best)
    widest_will_do(state, widened(rival, narrow, wider), best)
  }
}

spec fn widened(rival: [Lift], narrow: Lift, wider: Lift) -> [Lift] {
  rival.map(lift => if lift == narrow { wider } else { lift })
}

proof fn widening_is_as_good(
  state: TreadleSearch,
  rival: [Lift],
  narrow: Lift,
  wider: Lift,
  best: Answer?,
) {
  require state.can_widen(rival, narrow, wider), state.beats(rival, best)

  spec after = widened(rival, narrow, wider)
  claim state.beats(after, best)
  claim after.sum(lift => ways_to_tie - 1 - Int(lift))
    < rival.sum(lift => ways_to_tie - 1 - Int(lift))

  joining_is_a_union()
  prove after.has(wider) and every lift in rival { lift == narrow or after.has(lift) }
  prove every lift in state.lifts {
    every other in rival {
      if joined(wider, lift) == lift and joined(narrow, other) == lift { can_make(after, lift) }
    }
  } by {
    wider_makes_it_too(narrow, wider, other, lift)
  }

  prove every lift in state.lifts { can_make(after, lift) }
}

// The rival is this tie-up.
spec fn TreadleSearch.stands_for(self, rival: [Lift], ties: Ties) -> Bool {
  rival.size == ties.rows.size and every treadle, lift in rival {
    every shaft in 0..most_shafts {
      has_bit(lift, shaft) == (shaft < @task.shafts and ties.has(treadle, shaft))
    }
  }
}

spec fn lift_below(ties: Ties, treadle: Int, top: Int) -> Lift {
  require top <= most_shafts
  claim every shaft in 0..most_shafts {
    has_bit(result, shaft) == (shaft < top and ties.has(treadle, shaft))
  }

  if top <= 0 { return 0 }
  lower = lift_below(ties, treadle, top - 1)
  if ties.has(treadle, top - 1) { with_shaft(lower, top - 1) } else { lower }
}

spec fn TreadleSearch.rival_of(self, ties: Ties) -> [Lift] {
  claim @stands_for(result, ties)

  range_list(0, ties.rows.size).map(treadle => lift_below(ties, treadle, @task.shafts))
}

proof fn joined_by_shaft(one: Lift, other: Lift, lift: Lift) {
  claim (joined(one, other) == lift) == every shaft in 0..most_shafts {
    has_bit(lift, shaft) == (has_bit(one, shaft) or has_bit(other, shaft))
  }
}

proof fn rival_does_as_well(state: TreadleSearch, rival: [Lift], ties: Ties) {
  require state.stands_for(rival, ties)
  claim every shed, lift in state.lifts {
    can_make(rival, lift) == ties.can_make(state.task.sheds[shed].row)
  }

  claim state.cost(rival) == ties.cost(state.task.sheds)

  prove every shed, lift in state.lifts {
    every first, one in rival {
      every second, other in rival {
        (joined(one, other) == lift) == ties.make(first, second, state.task.sheds[shed].row)
      }
    }
  } by {
    joined_by_shaft(one, other, lift)
  }

  prove every shed, lift in state.lifts { rival.has(lift) == state.task.is_alone(ties, shed) }
}

// The tie-up has all of the rival's treadles, less any shafts that the draft doesn't have.
proof fn more_treadles_do_as_well(
  state: TreadleSearch,
  rival: [Lift],
  treadles: [Lift],
  ties: Ties,
  best: Answer?,
) {
  require state.beats(rival, best), every lift in rival { treadles.has(lift) }
  require treadles.size == state.task.treadles, ties.rows.size == treadles.size
  require every at, lift in treadles {
    every shaft in 0..state.task.shafts { ties.has(at, shaft) == has_bit(lift, shaft) }
  }

  claim not state.task.rules_out(best, ties)

  ours = state.rival_of(ties)
  joining_is_a_union()
  prove every at, one in treadles {
    every lift in state.lifts {
      if joined(one, lift) == lift { ours[at] == one }
    }
  } by {
    joined_by_shaft(one, lift, lift)
    joined_by_shaft(one, one, ours[at])
  }

  prove every one in rival {
    every lift in state.lifts {
      if joined(one, lift) == lift { ours.has(one) }
    }
  }

  prove every lift in state.lifts { can_make(ours, lift) }
  prove state.cost(ours) <= state.cost(rival)
  rival_does_as_well(state, ours, ties)
}

proof fn no_rival_is_left(state: TreadleSearch, best: Answer?, ties: Ties) {
  require every other: List<Lift> { not (state.is_widest(other) and state.beats(other, best)) }
  claim state.task.rules_out(best, ties)

  if not state.task.is_met_by(ties) { return }
  rival = state.rival_of(ties)
  rival_does_as_well(state, rival, ties)
  widest_will_do(state, rival, best)
}

// How many halves of a shed are a candidate's, if the rival has it.
spec fn TreadleSearch.credit(
  self,
  rival: [Lift],
  open: [Candidate],
  each: Candidate,
  shed: Int,
) -> Int {
  if not rival.has(each.lift) { return 0 }
  if each.makes.holds(shed) { 2 } else { Int(@is_shared(rival, open, each, shed)) }
}

// The candidate makes the shed with another that the rival has.
spec fn TreadleSearch.is_shared(
  self,
  rival: [Lift],
  open: [Candidate],
  each: Candidate,
  shed: Int,
) -> Bool {
  0 <= shed < @lifts.size and not each.makes.holds(shed) and any other in open {
    rival.has(other.lift)
      and other.lift != each.lift
      and joined(each.lift, other.lift) == @lifts[shed]
  }
}

proof fn shed_has_two_halves(state: TreadleSearch, rival: [Lift], start: Start, shed: Int) {
  require state.is_sound(start), state.follows(rival, start)
  require 0 <= shed < state.lifts.size, start.unmade.holds(shed), can_make(rival, state.lifts[shed])

  spec halves = start.open.sum(each => state.credit(rival, start.open, each, shed))
  claim halves >= 2

  if any each in start.open { rival.has(each.lift) and each.makes.holds(shed) } { return }
  prove every a, one in start.open {
    every b, other in start.open {
      if a != b
          and state.credit(rival, start.open, one, shed) >= 1
          and state.credit(rival, start.open, other, shed) >= 1 {
        halves >= 2
      }
    }
  }

  joining_is_a_union()
}

proof fn lifts_differ(state: TreadleSearch) {
  claim every b in 0..state.lifts.size {
    every a in 0..b { state.lifts[a] != state.lifts[b] }
  }
}

proof fn credit_is_limited(
  state: TreadleSearch,
  rival: [Lift],
  start: Start,
  each: Candidate,
  room: Size,
) {
  require state.is_sound(start), start.open.has(each), rival.has(each.lift)
  require start.open.count(other => rival.has(other.lift)) <= room
  claim start.unmade.members().sum(shed => state.credit(rival, start.open, each, shed))
    <= state.halves(each, start.unmade, room)

  sheds = start.unmade.members()
  whole = sheds.filter(shed => each.makes.holds(shed))
  shared = sheds.filter(shed => state.is_shared(rival, start.open, each, shed))
  prove sheds.sum(shed => state.credit(rival, start.open, each, shed))
    == 2 * whole.size + shared.size
  pigeonhole(whole, shed => shed, each.makes.intersection(start.unmade).members())
  joining_is_a_union()
  pigeonhole(
    shared,
    shed => shed,
    state.around[each.lift].intersection(start.unmade).difference(each.makes).members(),
  )

  // Each partner makes a different shed with it.
  partners = start.open.filter(other => rival.has(other.lift) and other.lift != each.lift)
  prove partners.size < room
  lifts_differ(state)
  pigeonhole(
    shared,
    shed => state.lifts.get(shed) else 0,
    partners.map(other => joined(each.lift, other.lift)),
  )
}

proof fn halves_are_enough(state: TreadleSearch, rival: [Lift], start: Start, room: Size) {
  require state.is_sound(start),
    state.follows(rival, start),
    room == state.task.treadles - start.tied.size
  require every lift in state.lifts { can_make(rival, lift) }
  claim 2 * start.unmade.size() <= start.open.sum(each => if rival.has(each.lift) {
    state.halves(each, start.unmade, room)
  } else {
    0
  })

  sheds = start.unmade.members()
  prove every shed in sheds {
    start.open.sum(each => state.credit(rival, start.open, each, shed)) >= 2
  } by {
    shed_has_two_halves(state, rival, start, shed)
  }

  sum_le(sheds, _ => 2, shed => start.open.sum(each => state.credit(rival, start.open, each, shed)))
  sum_by_rows_or_columns(
    sheds,
    start.open,
    (shed, each) => state.credit(rival, start.open, each, shed),
    shed => start.open.sum(each => state.credit(rival, start.open, each, shed)),
    each => sheds.sum(shed => state.credit(rival, start.open, each, shed)),
  )
  prove every each in start.open {
    sheds.sum(shed => state.credit(rival, start.open, each, shed))
      <= if rival.has(each.lift) { state.halves(each, start.unmade, room) } else { 0 }
  } by {
    if rival.has(each.lift) { credit_is_limited(state, rival, start, each, room) }
  }
}

// Counts the candidates that the rival has, of those that are sheds or those that aren't.
spec fn taken(rival: [Lift], open: [Candidate], is_shed: Bool) -> Int {
  open.count(each => rival.has(each.lift) and (each.picks > 0) == is_shed)
}

spec fn TreadleSearch.halves_taken(
  self,
  rival: [Lift],
  open: [Candidate],
  is_shed: Bool,
  unmade: Bits,
  room: Size,
) -> Int {
  open.sum(each => if rival.has(each.lift) and (each.picks > 0) == is_shed {
    @halves(each, unmade, room)
  } else {
    0
  })
}

proof fn rival_is_within_reach(state: TreadleSearch, rival: [Lift], start: Start, room: Size) {
  require state.is_sound(start),
    state.follows(rival, start),
    room == state.task.treadles - start.tied.size
  require every lift in state.lifts { can_make(rival, lift) }
  claim taken(rival, start.open, true) + taken(rival, start.open, false) <= room
  claim 2 * start.unmade.size()
    <= state.halves_taken(rival, start.open, true, start.unmade, room)
      + state.halves_taken(rival, start.open, false, start.unmade, room)

  halves_are_enough(state, rival, start, room)
}
