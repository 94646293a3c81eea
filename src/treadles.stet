// Chooses the treadles that each pick presses.
import ./by_shaft
import ./by_shed
import ./draft { Count, Draft }
import ./sheds { Shed, TieUp, different_sheds, press_for, row_of }
import ./treadling { Press }
import ./tying { Task }

// Both searches find a best tie-up. With up to this many more sheds than treadles, the one that
// goes shed by shed was the quicker on the hardest drafts.
const few_extra_sheds = 6

// How many treadles she can press at once.
pub type Feet = Int where 1 <= it <= 2, "has to be 1 or 2"

pub data Treadles { count: Count, feet: Feet }

pub type Footwork = presses(List<Press>) | too_many_sheds(Size)

pub fn Treadles.plan(self, draft: Draft) -> Footwork {
  shafts = draft.highest_shaft()
  rows = draft.lifts.map(lift => row_of(lift, shafts))
  sheds = different_sheds(rows)
  tie_up = @best_tie_up(sheds, shafts) else return :too_many_sheds(sheds.size)
  :presses(rows.map(row => press_for(row, tie_up) else panic("the tie-up makes every shed")))
}

fn Treadles.best_tie_up(self, sheds: [Shed], shafts: Size) -> TieUp? {
  if sheds.size <= @count { return sheds.map(shed => shed.row) }
  if @feet == 1 { return none }

  // Each shed needs a treadle or a pair of them that no other has.
  if i128(@count) * (@count + 1) < 2 * sheds.size { return none }

  task = Task { sheds, shafts, treadles: @count }
  is_crowded = sheds.size - @count > few_extra_sheds
  if is_crowded and @count <= by_shaft.most_treadles {
    by_shaft.search(task)
  } else {
    by_shed.search(task)
  }
}
