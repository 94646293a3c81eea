// Chooses the treadles that each pick presses.
import ./draft { Count, Draft }
import ./sheds { different_sheds, press_for, row_of }
import ./treadling { Press }

pub data Treadles { count: Count }

pub type Footwork = presses(List<Press>) | too_many_sheds(Size)

pub fn Treadles.plan(self, draft: Draft) -> Footwork {
  shafts = draft.highest_shaft()
  rows = draft.lifts.map(lift => row_of(lift, shafts))
  sheds = different_sheds(rows)
  if sheds.size > @count { return :too_many_sheds(sheds.size) }

  tie_up = sheds.map(shed => shed.row)
  :presses(rows.map(row => press_for(row, tie_up) else panic("the tie-up makes every shed")))
}
