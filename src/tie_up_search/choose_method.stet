// Chooses how to search for the best tie-up. Each search finds one, and each is far quicker than
// the others on some drafts. Where it's hard to tell which, they take turns.
import ./by_shaft
import ./by_shed
import ./by_treadle
import ./effort { Effort, Steps }
import ./tie_up_task { Answer, Task }

// With up to this many treadles, it's known which search was the quicker on the hardest drafts: the
// one by shed with up to this many more sheds than treadles, and otherwise the one by shaft.
const few_treadles = 10
const few_extra_sheds = 6

// Within both of these, every search that was timed took seconds at most. They only decide whether
// she's told that a search may take long, and have no say in the method or the tie-up.
const quick_shafts = 8
const quick_treadles = 10

// This is long enough for the search by shed to finish most drafts. Changing it can change
// which tie-up is printed, as effort.stet explains.
const first_turn = 50_000_000

type Method = by_shed | by_treadle | by_shaft

pub fn is_quick(shafts: Int, treadles: Int) -> Bool {
  shafts <= quick_shafts and treadles <= quick_treadles
}

pub fn search(task: Task) -> Answer? {
  claim terminates
  claim never panics except ["deep recursion", prelude.Slice.sum]
  claim task.is_settled_by(result)

  take_turns(task, methods_for(task), first_turn)
}

fn Method.can_do(self, task: Task) -> Bool {
  match self {
    :by_shed => true
    :by_treadle => by_treadle.can_do(task)
    :by_shaft => by_shaft.can_do(task)
  }
}

fn methods_for(task: Task) -> List<Method> {
  claim not result.is_empty() and every method in result { method.can_do(task) }

  if task.treadles <= few_treadles {
    is_crowded = task.sheds.size - task.treadles > few_extra_sheds
    return if is_crowded and by_shaft.can_do(task) { [:by_shaft] } else { [:by_shed] }
  }

  if not by_treadle.can_do(task) { return [:by_shed] }
  if by_shaft.can_do(task) { [:by_shed, :by_treadle, :by_shaft] } else { [:by_shed, :by_treadle] }
}

// Each turn starts afresh, but with the best answer so far. The turns get longer until a search
// finishes, and one that's too long to count has no limit.
fn take_turns(task: Task, methods: [Method], first: Steps) -> Answer? {
  proved require first > 0, not methods.is_empty(), every method in methods { method.can_do(task) }
  claim terminates
  claim never panics except ["deep recursion", prelude.Slice.sum]
  claim task.is_settled_by(result)

  var best: Answer? = none
  var turn: Int? = if methods.size > 1 { first } else { none }
  while turn is some(steps) {
    decreases if turn is some(length) { Int.max_value() - length + 1 } else { 0 }

    for method in methods {
      if method.finishes(task, Steps(steps), edit best) { return best }
    }

    turn = steps.checked_mul(4)
  }

  _ = methods[0].finishes(task, none, edit best)
  best
}

// Searches for up to `limit` steps, and says whether that settled it.
fn Method.finishes(self, task: Task, limit: Steps?, edit best: Answer?) -> Bool {
  proved require @can_do(task), task.bears_out(best)
  claim terminates
  claim never panics except ["deep recursion", prelude.Slice.sum]
  claim task.bears_out(best)
  claim if result { task.is_settled_by(best) } else { limit is not none }

  var effort = Effort { left: limit }
  match self {
    :by_shed => by_shed.search(task, edit effort, edit best)
    :by_treadle => by_treadle.search(task, edit effort, edit best)
    :by_shaft => by_shaft.search(task, edit effort, edit best)
  }

  not effort.is_spent()
}
