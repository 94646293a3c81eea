// The different sheds of a lift plan, and how a tie-up makes them.
import ../draft { Shaft }
import ./tie_up_and_treadling { Press }

// Says for each shaft, from shaft 1, whether a shed or a treadle raises it.
pub type Row = List<Bool>

// A row for each treadle.
pub type TieUp = List<Row>

pub data Shed { row: Row, picks: Size }

// Any tie-up at all, for claims to speak of. It counts treadles and shafts from 0.
pub spec data Ties { rows: List<List<Bool>> }

pub spec fn Ties.has(self, treadle: Int, shaft: Int) -> Bool {
  0 <= treadle < @rows.size and 0 <= shaft < @rows[treadle].size and @rows[treadle][shaft]
}

// The two treadles, which may be the same one, raise just the row's shafts.
pub spec fn Ties.make(self, first: Int, second: Int, row: [Bool]) -> Bool {
  0 <= first < @rows.size
    and 0 <= second < @rows.size
    and every shaft, rises in row { rises == (@has(first, shaft) or @has(second, shaft)) }
}

pub spec fn Ties.can_make(self, row: [Bool]) -> Bool {
  any first in 0..@rows.size {
    any second in 0..@rows.size { @make(first, second, row) }
  }
}

pub spec fn Ties.make_alone(self, row: [Bool]) -> Bool {
  any treadle in 0..@rows.size { @make(treadle, treadle, row) }
}

// Counts the picks that take two feet.
pub spec fn Ties.cost(self, sheds: [Shed]) -> Int {
  sheds.sum(shed => if @make_alone(shed.row) { 0 } else { shed.picks })
}

pub spec fn is_wide(rows: [List<Bool>], shafts: Int) -> Bool {
  every row in rows { row.size == shafts }
}

pub spec fn are_different(sheds: [Shed], shafts: Int) -> Bool {
  (every shed in sheds { shed.row.size == shafts and shed.row.has(true) })
    and sheds.all_distinct(shed => shed.row)
}

pub spec fn are_heaviest_first(sheds: [Shed]) -> Bool {
  every b in 0..sheds.size {
    every a in 0..b { sheds[a].picks >= sheds[b].picks }
  }
}

// The sheds are just the rows that raise something, and they count each one's picks.
pub spec fn are_sheds_of(sheds: [Shed], rows: [List<Bool>]) -> Bool {
  (every shed in sheds { rows.has(shed.row) })
    and (every row in rows {
      if row.has(true) {
        any shed in sheds { shed.row == row }
      }
    })
    and every ties: Ties {
      ties.cost(sheds) == rows.count(row => row.has(true) and not ties.make_alone(row))
    }
}

pub fn row_of(lift: Set<Shaft>, shafts: Size) -> Row {
  List.filled_by(shafts, at => lift.has(at + 1))
}

// Lists each different shed once, from the one with the most picks down.
pub fn different_sheds(rows: [Row]) -> List<Shed> {
  claim never panics
  claim every shafts: Size {
    if is_wide(rows, shafts) { are_different(result, shafts) }
  }

  claim are_heaviest_first(result) and are_sheds_of(result, rows)

  var sheds = List<Shed>()
  for pick, row in rows {
    invariant sheds.all_distinct(shed => shed.row)
    invariant every shed in sheds {
      rows.has(shed.row) and shed.row.has(true) and shed.picks <= pick
    }

    if not row.has(true) { continue }
    if sheds.find_where(shed => shed.row == row) is some(at) {
      sheds[at].picks += 1
    } else {
      sheds.push(Shed { row, picks: 1 })
    }
  }

  sheds.sorted_by(shed => -shed.picks)
}

fn make_together(one: [Bool], other: [Bool], row: [Bool]) -> Bool {
  one.size == row.size
    and other.size == row.size
    and every shaft, rises in row { rises == (one[shaft] or other[shaft]) }
}

// Returns the fewest treadles that raise just the row's shafts, or none if two won't do it.
pub fn press_for(row: [Bool], tie_up: [Row]) -> Press? {
  proved require is_wide(tie_up, row.size)
  spec ties = Ties { rows: tie_up }
  claim never panics
  claim if not row.has(true) { result is some(press) and press.is_empty() }
  claim if row.has(true) { (result is not none) == ties.can_make(row) }
  claim if row.has(true) and result is some(press) {
    press.size == (if ties.make_alone(row) { 1 } else { 2 })
      and ties.make(press[0], press[press.size - 1], row)
  }

  if not row.has(true) { return [] }
  if tie_up.find_where(each => make_together(each, each, row)) is some(treadle) { return [treadle] }

  for second in 0..tie_up.size {
    invariant every b in 0..second {
      every a in 0..b { not ties.make(a, b, row) }
    }

    for first in 0..second {
      invariant every a in 0..first { not ties.make(a, second, row) }

      if make_together(tie_up[first], tie_up[second], row) { return [first, second] }
    }
  }

  none
}
