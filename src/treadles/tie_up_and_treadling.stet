// A floor loom's tie-up, and the treadles to press in each pick, as they're printed. Once the
// presses are chosen, this ties the treadles to her shafts and numbers them.
import ../draft { Count, Draft, Shaft, same_cloth }

// The treadles that are pressed together, one with each foot. Each is an index into the tie-up.
pub type Press = List<Size>

pub data Treadling {
  tie_up: List<Set<Shaft>>,  // for each treadle, the shafts that it raises
  presses: List<Press>,      // for each pick
}
  where every press in presses {
    every treadle in press { treadle < tie_up.size }
  }

// In each pick, a shaft rises just if it's tied to a treadle that's pressed.
pub spec fn Treadling.gives(self, lifts: [Set<Shaft>]) -> Bool {
  @presses.size == lifts.size and every pick, press in @presses {
    every shaft: Shaft {
      lifts[pick].has(shaft) == any treadle in press { @tie_up[treadle].has(shaft) }
    }
  }
}

pub spec fn two_footed(presses: [Press]) -> Int { presses.count(press => press.size >= 2) }

// The shaft rises in every pick that presses the treadle.
pub spec fn can_tie(treadle: Int, shaft: Shaft, presses: [Press], lifts: [Set<Shaft>]) -> Bool {
  presses.size == lifts.size and every pick, press in presses {
    if any pressed in press { pressed == treadle } { lifts[pick].has(shaft) }
  }
}

// There's a tie-up with which these presses give the lift plan.
pub spec fn can_give(presses: [Press], lifts: [Set<Shaft>]) -> Bool {
  presses.size == lifts.size and every pick, lift in lifts {
    every shaft in lift {
      any treadle in presses[pick] { can_tie(treadle, shaft, presses, lifts) }
    }
  }
}

pub proof fn its_own_tie_up_will_do(treadling: Treadling, lifts: [Set<Shaft>]) {
  require treadling.gives(lifts)
  claim can_give(treadling.presses, lifts)
}

// Presses that suit one threading of a cloth suit any other, since each of its shafts can be tied
// as the shaft of one of its ends was.
pub proof fn any_threading_will_do(presses: [Press], from: Draft, to: Draft) {
  require same_cloth(from, to), to.has_no_slips(), can_give(presses, from.lifts)
  claim can_give(presses, to.lifts)

  prove every pick, lift in to.lifts {
    every shaft in lift {
      any treadle in presses[pick] { can_tie(treadle, shaft, presses, to.lifts) }
    }
  } by {
    if to.threading.find(shaft) is some(end) {
      source = Shaft(from.threading[end])
      prove every at in 0..presses.size { from.lifts[at].has(source) == to.lifts[at].has(shaft) }
    }
  }
}

// Returns the shafts that rise in each pick, when the treadles are pressed.
pub fn Treadling.lifts(self) -> List<Set<Shaft>> {
  claim never panics
  claim @gives(result)

  @presses.map(press => raised_by(press, @tie_up))
}

fn raised_by(press: [Size], tie_up: [Set<Shaft>]) -> Set<Shaft> {
  require every treadle in press { treadle < tie_up.size }
  claim every shaft: Shaft {
    result.has(shaft) == any treadle in press { tie_up[treadle].has(shaft) }
  }

  var lift = Set<Shaft>()
  for treadle in press { lift.add_all(tie_up[treadle]) }
  lift
}

pub fn Treadling.two_footed_picks(self) -> Size {
  claim result == two_footed(@presses)

  @presses.count(press => press.size >= 2)
}

// Ties a treadle to each shaft that rises whenever it's pressed. So shafts that always rise
// together are tied alike.
fn ties_of(treadle: Size, presses: [Press], lifts: [Set<Shaft>]) -> Set<Shaft> {
  require presses.size == lifts.size
  claim if any press in presses { press.has(treadle) } {
    every shaft: Shaft { result.has(shaft) == can_tie(treadle, shaft, presses, lifts) }
  }

  first = presses.find_where(press => press.has(treadle)) else return Set()
  var ties = copy lifts[first]
  for pick, press in presses {
    invariant every shaft: Shaft {
      ties.has(shaft)
        == (lifts[first].has(shaft) and every done in 0..pick {
          if presses[done].has(treadle) { lifts[done].has(shaft) }
        })
    }

    if press.has(treadle) { ties = ties.intersection(lifts[pick]) }
  }

  ties
}

// Of two treadles that a pick brings in, the one with the lowest shaft that the other lacks comes
// first. Neither has all of the other's shafts, so that's the order of their sorted lists.
fn add_new(edit order: List<Size>, press: [Size], presses: [Press], lifts: [Set<Shaft>]) {
  require presses.size == lifts.size
  proved require order.all_distinct(treadle => treadle)
  claim order.all_distinct(treadle => treadle)
  claim every treadle: Size {
    order.has(treadle) == ((old order).has(treadle) or press.has(treadle))
  }

  new = press
    .filter(treadle => not order.has(treadle))
    .sorted_by(treadle => ties_of(treadle, presses, lifts).keys().sorted())
  for at, treadle in new {
    invariant every each: Size {
      order.has(each) == ((old order).has(each) or new[..at].has(each))
    }

    order.push_unique(treadle)
  }
}

// Lists the treadles in the order that they're first pressed.
fn in_order_of_use(presses: [Press], lifts: [Set<Shaft>]) -> List<Size> {
  require presses.size == lifts.size
  claim never panics
  claim result.all_distinct(treadle => treadle)
  claim every treadle in result {
    any press in presses { press.has(treadle) }
  }

  claim every press in presses {
    every treadle in press { result.has(treadle) }
  }

  var order = List<Size>()
  for press in presses { add_new(edit order, press, presses, lifts) }

  order
}

// Ties up and renumbers the treadles, given which of them each pick of a lift plan is to press.
pub fn Treadling.of(presses: [Press], lifts: [Set<Shaft>]) -> Treadling {
  require presses.size == lifts.size
  claim never panics
  claim if can_give(presses, lifts) { result.gives(lifts) }
  claim result.presses.size == presses.size
  claim every pick, press in presses { result.presses[pick].size == press.size }
  claim two_footed(result.presses) == two_footed(presses)
  claim every count: Count {
    if every press in presses {
      every treadle in press { treadle < count }
    } {
      result.tie_up.size <= count
    }
  } by {
    pigeonhole_in_range(in_order_of_use(presses, lifts), treadle => treadle, 0, count)
  }

  order = in_order_of_use(presses, lifts)
  Treadling {
    tie_up: order.map(treadle => ties_of(treadle, presses, lifts)),
    presses: presses.map(press => renumbered(press, order)),
  }
}

fn renumbered(press: [Size], order: [Size]) -> Press {
  proved require every treadle in press { order.has(treadle) }
  claim result.size == press.size
  claim every foot, number in result { number < order.size and order[number] == press[foot] }

  press.map(treadle => order.find(treadle) else panic("every pressed treadle is listed"))
}
