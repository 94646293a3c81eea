// Chooses the treadles that each pick presses, so that as few picks as possible take two feet.
import cost
import ../draft { Count, Draft, Shaft }
import ../tie_up_search/choose_method
import ../tie_up_search/tie_up_task { Task }
import ./sheds {
  Shed, TieUp, Ties, are_different, are_heaviest_first, different_sheds, is_wide, press_for, row_of,
}
import ./tie_up_and_treadling { Press, can_give, can_tie, two_footed }

part choose_presses_proofs

// How many treadles she can press at once.
pub type Feet = Int where 1 <= it <= 2, "has to be 1 or 2"

pub data Treadles { count: Count, feet: Feet }

pub type Footwork = presses(List<Press>) | too_many_sheds(Size)

// The presses take no treadle and no foot that she doesn't have.
pub spec fn Treadles.allow(self, presses: [Press]) -> Bool {
  every press in presses {
    press.size <= @feet and every treadle in press { treadle < @count }
  }
}

pub fn Treadles.plan(self, draft: Draft) -> Footwork {
  proved require draft.has_no_slips(), draft.fits_on(draft.threading.size)
  claim terminates
  claim cost.wait_time() <= 0s
  claim never panics except ["deep recursion", prelude.Slice.sum]
  claim if result is :presses(presses) { @allow(presses) and can_give(presses, draft.lifts) }

  // If there's any way, it finds one, and no more of its picks take two feet.
  claim every other: List<Press> {
    if @allow(other) and can_give(other, draft.lifts) {
      result is :presses(presses) and two_footed(presses) <= two_footed(other)
    }
  }

  shafts = draft.highest_shaft()
  rows = draft.lifts.map(lift => row_of(lift, shafts))
  prove every lift in draft.lifts {
    every shaft in lift { shaft <= shafts }
  } by {
    prove draft.raises(shaft)
  }

  prove are_rows_of(rows, draft.lifts, shafts)

  sheds = different_sheds(rows)
  prove every other: List<Press> {
    if @allow(other) and can_give(other, draft.lifts) {
      @can_work(widest_ties(other, draft.lifts, @count, shafts), sheds)
        and widest_ties(other, draft.lifts, @count, shafts).cost(sheds) <= two_footed(other)
    }
  } by {
    presses_have_ties(self, other, draft.lifts, rows, shafts)
  }

  tie_up = @best_tie_up(sheds, shafts) else return :too_many_sheds(sheds.size)
  prove every row in rows {
    if row.has(true) { @can_make(Ties { rows: tie_up }, row) }
  }

  prove every row in rows { is_wide(tie_up, row.size) }
  presses = rows.map(row => press_for(row, tie_up) else panic("the tie-up makes every shed"))
  proof ties_have_presses(self, Ties { rows: tie_up }, presses, draft.lifts, rows, shafts)
  :presses(presses)
}

// Each shed needs a treadle or a pair of them that no other has.
fn Treadles.has_pairs_for(self, sheds: Size) -> Bool {
  2 * sheds <= i128(@count) * (i128(@count) + 1)
}

// She has the treadles and the feet to make every shed with this tie-up.
spec fn Treadles.can_work(self, ties: Ties, sheds: [Shed]) -> Bool {
  ties.rows.size <= @count and every shed in sheds { @can_make(ties, shed.row) }
}

spec fn Treadles.can_make(self, ties: Ties, row: [Bool]) -> Bool {
  ties.can_make(row) and (@feet == 2 or ties.make_alone(row))
}

fn Treadles.best_tie_up(self, sheds: [Shed], shafts: Size) -> TieUp? {
  proved require are_different(sheds, shafts), are_heaviest_first(sheds)
  claim terminates
  claim cost.wait_time() <= 0s
  claim never panics except ["deep recursion", prelude.Slice.sum]
  claim if result is some(rows) { is_wide(rows, shafts) and @can_work(Ties { rows }, sheds) }
  claim every other: Ties {
    if other.rows.size == @count and @can_work(other, sheds) {
      result is some(rows) and Ties { rows }.cost(sheds) <= other.cost(sheds)
    }
  }

  if sheds.size <= @count { return sheds.map(shed => shed.row) }

  task = Task.new(sheds, shafts, @count)
  if @feet == 1 {
    prove every other: Ties {
      if task.is_met_by(other) { not @can_work(other, sheds) }
    } by {
      tie_up_task.some_shed_takes_two(task, other)
    }

    return none
  }

  if not @has_pairs_for(sheds.size) {
    prove every other: Ties {
      if task.is_met_by(other) { false }
    } by {
      tie_up_task.pairs_run_out(task, other)
    }

    return none
  }

  choose_method.search(task)?.tie_up
}
