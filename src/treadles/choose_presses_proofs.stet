// Proves that choosing the presses for each pick is the same job as choosing a tie-up for the
// different sheds. Nothing here runs.
part of choose_presses

spec fn are_rows_of(rows: [List<Bool>], lifts: [Set<Shaft>], shafts: Size) -> Bool {
  rows.size == lifts.size and is_wide(rows, shafts) and every pick, lift in lifts {
    (every shaft in lift { shaft <= shafts })
      and every at in 0..shafts { rows[pick][at] == lift.has(at + 1) }
  }
}

// Ties each treadle to all the shafts that the presses allow.
spec fn widest_ties(presses: [Press], lifts: [Set<Shaft>], treadles: Count, shafts: Size) -> Ties {
  claim result.rows.size == treadles and is_wide(result.rows, shafts)
  claim every treadle in 0..treadles {
    every at in 0..shafts {
      result.has(treadle, at) == can_tie(treadle, at + 1, presses, lifts)
    }
  }

  Ties {
    rows: range_list(0, treadles).map(
      treadle => range_list(0, shafts)
        .map(at => 0 <= at < shafts and can_tie(treadle, at + 1, presses, lifts))
    ),
  }
}

// The press has as few treadles as will make the row.
spec fn is_press_for(press: [Size], ties: Ties, row: [Bool]) -> Bool {
  if not row.has(true) { return press.size == 0 }
  press.size == (if ties.make_alone(row) { 1 } else { 2 })
    and ties.make(press[0], press[press.size - 1], row)
}

proof fn presses_have_ties(
  treadles: Treadles,
  presses: [Press],
  lifts: [Set<Shaft>],
  rows: [List<Bool>],
  shafts: Size,
) {
  require treadles.allow(presses), can_give(presses, lifts), are_rows_of(rows, lifts, shafts)

  spec ties = widest_ties(presses, lifts, treadles.count, shafts)
  claim every row in rows {
    if row.has(true) { treadles.can_make(ties, row) }
  }

  claim rows.count(row => row.has(true) and not ties.make_alone(row)) <= two_footed(presses)

  prove every pick, row in rows {
    if row.has(true) {
      presses[pick].size > 0
        and ties.make(presses[pick][0], presses[pick][presses[pick].size - 1], row)
    }
  }
}

proof fn ties_have_presses(
  treadles: Treadles,
  ties: Ties,
  presses: [Press],
  lifts: [Set<Shaft>],
  rows: [List<Bool>],
  shafts: Size,
) {
  require are_rows_of(rows, lifts, shafts),
    presses.size == rows.size,
    ties.rows.size <= treadles.count
  require every row in rows {
    if row.has(true) { treadles.can_make(ties, row) }
  }

  require every pick, row in rows { is_press_for(presses[pick], ties, row) }
  claim treadles.allow(presses) and can_give(presses, lifts)
  claim two_footed(presses) == rows.count(row => row.has(true) and not ties.make_alone(row))

  prove every treadle in 0..ties.rows.size {
    every at in 0..shafts {
      if ties.has(treadle, at) { can_tie(treadle, at + 1, presses, lifts) }
    }
  }

  prove every pick, lift in lifts {
    every shaft in lift {
      any treadle in presses[pick] { ties.has(treadle, shaft - 1) }
    }
  }
}
