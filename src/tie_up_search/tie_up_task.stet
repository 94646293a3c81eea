// What a search for a tie-up is asked, and the best answer that it has so far.
import ../treadles/sheds {
  Shed, TieUp, Ties, are_different, are_heaviest_first, is_wide, press_for,
}

part tie_up_task_proofs

// To make every shed with this many treadles, so that as few picks as possible take two feet.
pub type Task {
  pub readonly sheds: List<Shed>,
  pub readonly shafts: Size,
  pub readonly treadles: Size,
}
  claim are_different(@sheds, @shafts) and are_heaviest_first(@sheds)

pub fn Task.new(take sheds: List<Shed>, shafts: Size, treadles: Size) -> Task {
  proved require are_different(sheds, shafts), are_heaviest_first(sheds)

  Task { sheds, shafts, treadles }
}

// Two treadles that are pressed together, or the same one twice if it's pressed alone.
pub data Pair { first: Size, second: Size }

pub data Answer { tie_up: TieUp, two_footed: Int }

pub spec fn Task.is_met_by(self, ties: Ties) -> Bool {
  ties.rows.size == @treadles and every shed in @sheds { ties.can_make(shed.row) }
}

// If there's an answer, it makes every shed, and its count is right.
pub spec fn Task.bears_out(self, best: Answer?) -> Bool {
  answer = best else return true
  ties = Ties { rows: answer.tie_up }
  is_wide(answer.tie_up, @shafts) and @is_met_by(ties) and answer.two_footed == ties.cost(@sheds)
}

// The tie-up is no better than the best so far, or doesn't make every shed.
pub spec fn Task.rules_out(self, best: Answer?, ties: Ties) -> Bool {
  not @is_met_by(ties) or (best is some(answer) and answer.two_footed <= ties.cost(@sheds))
}

// No tie-up does better, and if there's no answer, then none makes every shed.
pub spec fn Task.is_settled_by(self, best: Answer?) -> Bool {
  @bears_out(best) and every ties: Ties { @rules_out(best, ties) }
}

pub spec fn is_no_worse(now: Answer?, before: Answer?) -> Bool {
  earlier = before else return true
  now is some(answer) and answer.two_footed <= earlier.two_footed
}

// Keeps the tie-up if it makes every shed, and is better than the best so far.
pub fn Task.offer(self, tie_up: [List<Bool>], edit best: Answer?) {
  proved require is_wide(tie_up, @shafts), @bears_out(best)
  proved require tie_up.size == @treadles
  claim never panics except [prelude.Slice.sum]
  claim @bears_out(best) and is_no_worse(best, old best)
  claim @rules_out(best, Ties { rows: tie_up })

  if not @sheds.all(shed => press_for(shed.row, tie_up) is not none) { return }

  spec ties = Ties { rows: tie_up }
  prove every shed in @sheds { tie_up.has(shed.row) == ties.make_alone(shed.row) }

  two_footed = @sheds.sum(shed => if tie_up.has(shed.row) { 0 } else { shed.picks })
  if best is some(known) and known.two_footed <= two_footed { return }
  best = Answer { tie_up, two_footed }
}
