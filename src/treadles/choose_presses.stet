// Chooses the treadles that each pick presses, so that as few picks as possible take two feet.
import ../draft { Count, Draft, Shaft }
import ../tie_up_search/choose_method
import ../tie_up_search/tie_up_task { Task }
import ./sheds {
  Row, Shed, TieUp, Ties, are_different, are_heaviest_first, are_sheds_of, different_sheds, is_wide,
  press_for, row_of,
}
import ./tie_up_and_treadling { Press, can_give, can_tie, two_footed }

part choose_presses_proofs

// How many treadles she can press at once.
pub type Feet = Int where 1 <= it <= 2, "has to be 1 or 2"

pub data Treadles { count: Count, feet: Feet }

pub type Footwork = presses(List<Press>) | too_many_sheds(Size)

// A lift plan as the choice of treadles sees it: a row for each pick, and the different sheds.
pub type Shedding { shafts: Size, rows: List<Row>, sheds: List<Shed> }
  claim are_different(@sheds, @shafts)
    and are_heaviest_first(@sheds)
    and are_sheds_of(@sheds, @rows)

// How the tie-up is to be found, if there can be one.
type Approach = treadle_each | too_few_feet | too_few_pairs | search

// The presses take no treadle and no foot that she doesn't have.
pub spec fn Treadles.allow(self, presses: [Press]) -> Bool {
  every press in presses {
    press.size <= @feet and every treadle in press { treadle < @count }
  }
}

pub fn Shedding.of(draft: Draft) -> Shedding {
  proved require draft.has_no_slips(), draft.fits_on(draft.threading.size)
  claim terminates
  claim never panics
  claim result.stands_for(draft.lifts)

  shafts = draft.highest_shaft()
  rows = draft.lifts.map(lift => row_of(lift, shafts))

  prove are_rows_of(rows, draft.lifts, shafts)
  sheds = different_sheds(rows)
  Shedding { shafts, rows, sheds }
}

pub spec fn Shedding.stands_for(self, lifts: [Set<Shaft>]) -> Bool {
  are_rows_of(@rows, lifts, @shafts)
}

// Each shed needs a treadle, or a pair of them that no other has.
fn Treadles.approach_to(self, sheds: [Shed]) -> Approach {
  if sheds.size <= @count { return :treadle_each }
  if @feet == 1 { return :too_few_feet }
  if 2 * sheds.size > i128(@count) * (i128(@count) + 1) { :too_few_pairs } else { :search }
}

// Says whether `plan` will search for the tie-up, and that isn't known to be quick.
pub fn Treadles.may_take_long(self, shedding: Shedding) -> Bool {
  @approach_to(shedding.sheds) is :search and not choose_method.is_quick(shedding.shafts, @count)
}

pub fn Treadles.plan(self, draft: Draft, shedding: Shedding) -> Footwork {
  proved require shedding.stands_for(draft.lifts)
  claim terminates
  claim never panics except ["deep recursion", prelude.Slice.sum]
  claim if result is :presses(presses) { @allow(presses) and can_give(presses, draft.lifts) }

  // If there's any way, it finds one, and no more of its picks take two feet.
  claim every other: List<Press> {
    if @allow(other) and can_give(other, draft.lifts) {
      result is :presses(presses) and two_footed(presses) <= two_footed(other)
    }
  }

  Shedding { shafts, rows, sheds } = shedding
  prove every other: List<Press> {
    if @allow(other) and can_give(other, draft.lifts) {
      @can_work(widest_ties(other, draft.lifts, @count, shafts), sheds)
        and widest_ties(other, draft.lifts, @count, shafts).cost(sheds) <= two_footed(other)
    }
  } by {
    presses_have_ties(self, other, draft.lifts, rows, shafts)
  }

  tie_up = @best_tie_up(sheds, shafts) else return :too_many_sheds(sheds.size)

  presses = rows.map(row => press_for(row, tie_up) else panic("the tie-up makes every shed"))
  proof ties_have_presses(self, Ties { rows: tie_up }, presses, draft.lifts, rows, shafts)
  :presses(presses)
}

// She has the treadles and the feet to make every shed with this tie-up.
spec fn Treadles.can_work(self, ties: Ties, sheds: [Shed]) -> Bool {
  ties.rows.size <= @count and every shed in sheds { @can_make(ties, shed.row) }
}

spec fn Treadles.can_make(self, ties: Ties, row: [Bool]) -> Bool {
  ties.can_make(row) and (@feet == 2 or ties.make_alone(row))
}

fn Treadles.best_tie_up(self, sheds: [Shed], shafts: Size) -> TieUp? {
  proved require are_different(sheds, shafts), are_heaviest_first(sheds)
  claim terminates
  claim never panics except ["deep recursion", prelude.Slice.sum]
  claim if result is some(rows) { is_wide(rows, shafts) and @can_work(Ties { rows }, sheds) }
  claim every other: Ties {
    if other.rows.size == @count and @can_work(other, sheds) {
      result is some(rows) and Ties { rows }.cost(sheds) <= other.cost(sheds)
    }
  }

  match @approach_to(sheds) {
    :treadle_each => sheds.map(shed => shed.row)
    :too_few_feet => {
      spec task = Task.new(sheds, shafts, @count)
      prove every other: Ties {
        if task.is_met_by(other) { not @can_work(other, sheds) }
      } by {
        tie_up_task.some_shed_takes_two(task, other)
      }

      none
    }
    :too_few_pairs => {
      spec task = Task.new(sheds, shafts, @count)
      prove every other: Ties {
        if task.is_met_by(other) { false }
      } by {
        tie_up_task.pairs_run_out(task, other)
      }

      none
    }
    :search => choose_method.search(Task.new(sheds, shafts, @count))?.tie_up
  }
}
