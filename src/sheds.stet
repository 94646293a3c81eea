// The different sheds of a lift plan, and how a tie-up makes them.
import ./draft { Shaft }
import ./treadling { Press }

// Says for each shaft, from shaft 1, whether a shed or a treadle raises it.
pub type Row = List<Bool>

// A row for each treadle.
pub type TieUp = List<Row>

pub data Shed { row: Row, picks: Size }

pub fn row_of(lift: Set<Shaft>, shafts: Size) -> Row {
  List.filled_by(shafts, at => lift.has(at + 1))
}

// Lists each different shed once, from the one with the most picks down.
pub fn different_sheds(rows: [Row]) -> List<Shed> {
  var sheds = List<Shed>()
  for row in rows {
    if not row.has(true) { continue }
    if sheds.find_where(shed => shed.row == row) is some(at) {
      sheds[at].picks += 1
    } else {
      sheds.push(Shed { row, picks: 1 })
    }
  }

  sheds.sorted_by(shed => -shed.picks)
}

fn make_together(one: [Bool], other: [Bool], row: [Bool]) -> Bool {
  one.size == row.size
    and other.size == row.size
    and every shaft, rises in row { rises == (one[shaft] or other[shaft]) }
}

// Returns the fewest treadles that raise just the row's shafts, or none if two won't do it.
pub fn press_for(row: [Bool], tie_up: [Row]) -> Press? {
  if not row.has(true) { return [] }
  if tie_up.find_where(ties => ties == row) is some(treadle) { return [treadle] }

  for second in 0..tie_up.size {
    for first in 0..second {
      if make_together(tie_up[first], tie_up[second], row) { return [first, second] }
    }
  }

  none
}
