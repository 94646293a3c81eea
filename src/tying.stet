// What a search for a tie-up is asked, and the best answer that it has so far.
import ./sheds { Row, Shed, TieUp, press_for }

// To make every shed with this many treadles, so that as few picks as possible take two feet. The
// sheds are listed from the one with the most picks down.
pub data Task { sheds: List<Shed>, shafts: Size, treadles: Size }
  where every shed in sheds { shed.row.size == shafts }

// Two treadles that are pressed together, or the same one twice if it's pressed alone.
pub data Pair { first: Size, second: Size }

pub data Answer { tie_up: TieUp, two_footed: Int }

// Keeps the tie-up if it makes every shed, and is better than the best so far.
pub fn Task.offer(self, take tie_up: TieUp, edit best: Answer?) {
  if not @sheds.all(shed => press_for(shed.row, tie_up) is not none) { return }

  two_footed = @sheds.sum(shed => if tie_up.has(shed.row) { 0 } else { shed.picks })
  if best is some(known) and known.two_footed <= two_footed { return }
  best = Answer { tie_up, two_footed }
}
