// A floor loom's tie-up, and the treadles to press in each pick.
import ./draft { Shaft }

// The treadles that are pressed together, one with each foot. Each is an index into the tie-up.
pub type Press = List<Size>

pub data Treadling {
  tie_up: List<Set<Shaft>>,  // for each treadle, the shafts that it raises
  presses: List<Press>,      // for each pick
}
  where every press in presses {
    every treadle in press { treadle < tie_up.size }
  }

// Returns the shafts that rise in each pick, when the treadles are pressed.
pub fn Treadling.lifts(self) -> List<Set<Shaft>> {
  @presses.map(press => raised_by(press, @tie_up))
}

fn raised_by(press: [Size], tie_up: [Set<Shaft>]) -> Set<Shaft> {
  require every treadle in press { treadle < tie_up.size }

  var lift = Set<Shaft>()
  for treadle in press { lift.add_all(tie_up[treadle]) }
  lift
}

pub fn Treadling.two_footed_picks(self) -> Size { @presses.count(press => press.size >= 2) }

// Ties a treadle to each shaft that rises whenever it's pressed. So shafts that always rise
// together are tied alike.
fn ties_of(treadle: Size, presses: [Press], lifts: [Set<Shaft>]) -> Set<Shaft> {
  require presses.size == lifts.size

  first = presses.find_where(press => press.has(treadle)) else return Set()
  var ties = copy lifts[first]
  for pick, press in presses {
    if press.has(treadle) { ties = ties.intersection(lifts[pick]) }
  }

  ties
}

// Lists the treadles in the order that they're first pressed. Of two that a pick brings in, the
// one with the lowest shaft that the other lacks comes first.
fn in_order_of_use(presses: [Press], lifts: [Set<Shaft>]) -> List<Size> {
  require presses.size == lifts.size

  var order = List<Size>()
  for press in presses {
    new = press.filter(treadle => not order.has(treadle))
    for treadle in new.sorted_by(each => ties_of(each, presses, lifts).keys().sorted()) {
      order.push_unique(treadle)
    }
  }

  order
}

// Ties up and renumbers the treadles, given which of them each pick of a lift plan is to press.
pub fn Treadling.of(presses: [Press], lifts: [Set<Shaft>]) -> Treadling {
  require presses.size == lifts.size

  order = in_order_of_use(presses, lifts)
  Treadling {
    tie_up: order.map(treadle => ties_of(treadle, presses, lifts)),
    presses: presses.map(press => renumbered(press, order)),
  }
}

fn renumbered(press: [Size], order: [Size]) -> Press {
  press.map(treadle => order.find(treadle) else panic("every pressed treadle is listed"))
}
