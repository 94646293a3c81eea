// How long a search may go on before another has its turn. It's counted in steps and not by the
// clock, so that the same draft always gets the same tie-up. A step is very roughly 10 ns.

pub type Steps = Int where it >= 0

// There's no limit if it's none.
pub data Effort { left: Steps? }

pub fn Effort.is_spent(self) -> Bool { @left == 0 }

pub fn Effort.spend(edit self, steps: Steps) {
  claim (@left is none) == (old @left is none)

  if @left is some(left) { @left = Steps(max(left - steps, 0)) }
}
