// How long a search may go on before another has its turn. It's counted in steps and not by the
// clock, so that the same draft always gets the same tie-up. A step is very roughly 10 ns.
//
// Each search weighs its work so that its steps take about that long, and the turns are about even.
// The weights are rough estimates, and any would give a best tie-up. But they decide how far each
// search gets in its turn, and so which of two equally good tie-ups is found first, and printed.

pub type Steps = Int where it >= 0

// There's no limit if it's none.
pub data Effort { left: Steps? }

pub fn Effort.is_spent(self) -> Bool { @left == 0 }

pub fn Effort.spend(edit self, steps: Steps) {
  claim (@left is none) == (old @left is none)

  if @left is some(left) { @left = Steps(max(left - steps, 0)) }
}
