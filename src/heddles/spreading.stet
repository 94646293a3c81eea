// Spreads the ends of crowded shafts over spare ones, which then rise with them.
import ../draft { Draft, Place, Shaft, is_taken, no_shaft, same_cloth, shafts_taken }

pub type HeddleCount = Int where it >= 0

// What one of the loom's shafts is used for: it takes some of the ends of the reduced draft's
// shaft `source`. If it's left empty, its source is `no_shaft`.
pub data Duty { source: Place, heddles: HeddleCount }

pub spec fn shafts_on_duty(duties: [Duty]) -> Int { duties.count(duty => duty.source != no_shaft) }

// Counts the heddles on all the shafts that stand for `source`.
pub spec fn heddles_for(duties: [Duty], source: Int) -> Int {
  claim result >= 0

  duties.sum(duty => if duty.source == source { duty.heddles } else { 0 })
}

spec fn holds_every_end(duties: [Duty], threading: [Place]) -> Bool {
  every source in threading {
    source == no_shaft or threading.count(place => place == source) <= heddles_for(duties, source)
  }
}

// An end that was at `source` is now at `place`, which rises in the same picks.
spec fn stands_for(duties: [Duty], place: Int, source: Int) -> Bool {
  if place == no_shaft {
    source == no_shaft
  } else {
    1 <= place <= duties.size and source != no_shaft and duties[place - 1].source == source
  }
}

// Deals each shaft's ends out in turn to the loom's shafts that stand for it, so that each of those
// is threaded across the warp and not bunched on one side. A shaft drops out when it's full.
fn deal_ends(threading: [Place], duties: [Duty]) -> List<Place> {
  proved require holds_every_end(duties, threading)
  claim never panics
  claim result.size == threading.size
  claim every end, source in threading { stands_for(duties, result[end], source) }
  claim every index, duty in duties { result.count(place => place == index + 1) <= duty.heddles }

  var turns = Map<Place, Deque<Size>>()
  for index, duty in duties {
    invariant every key, queue in turns {
      every waiting in queue { waiting < index and duties[waiting].source == key }
    }

    invariant every at, each in duties {
      turns_for(turns, each.source, at) == Int(at < index and each.heddles > 0)
    }

    if duty.heddles > 0 { turns.get_or_insert(duty.source, Deque()).push_back(index) }
  }

  // Each duty here has just the heddles that are still empty.
  var dealt = List<Place>(), free = copy duties
  for end, source in threading {
    invariant dealt.size == end and free.size == duties.size
    invariant every done in 0..end { stands_for(duties, dealt[done], threading[done]) }
    invariant every at, duty in duties {
      free[at].source == duty.source
        and dealt.count(place => place == at + 1) + free[at].heddles == duty.heddles
    }

    invariant every key, queue in turns {
      every waiting in queue { waiting < duties.size and duties[waiting].source == key }
    }

    // A shaft waits for its turn until it's full, and there's room for the ends that are left.
    invariant every at, duty in free { turns_for(turns, duty.source, at) == Int(duty.heddles > 0) }
    invariant every shaft: Shaft {
      threading[end..].count(place => place == shaft) <= heddles_for(free, shaft)
    }

    if source == no_shaft {
      dealt.push(no_shaft)
      continue
    }

    prove heddles_for(free, source) > 0
    prove any duty in free { duty.source == source and duty.heddles > 0 }
    edit turn = turns.get(source) else panic("every shaft has a place on the loom")
    index = turn.pop_front() else panic("the duties give every shaft enough heddles")
    dealt.push(index + 1)
    free[index].heddles -= 1
    if free[index].heddles > 0 { turn.push_back(index) }
  }

  dealt
}

// Counts how often the duty at `index` is in the queue for `source`.
spec fn turns_for(turns: Map<Place, Deque<Size>>, source: Place, index: Int) -> Int {
  queue = turns.get(source) else return 0
  queue.count(waiting => waiting == index)
}

fn widen_lift(lift: Set<Shaft>, duties: [Duty]) -> Set<Shaft> {
  claim every shaft in result {
    shaft <= duties.size and duties[shaft - 1].source != no_shaft
  }

  claim every index, duty in duties {
    if duty.source != no_shaft { result.has(index + 1) == lift.has(duty.source) }
  }

  var widened = Set<Shaft>()
  for index, duty in duties {
    if duty.source != no_shaft and lift.has(duty.source) { widened.add(index + 1) }
  }

  widened
}

// Moves a draft onto the loom's shafts, whose duties are listed from shaft 1. They have to give
// every end a heddle.
pub fn spread(draft: Draft, duties: [Duty]) -> Draft {
  proved require holds_every_end(duties, draft.threading)
  claim never panics
  claim same_cloth(draft, result)
  claim result.fits_on(duties.size) and result.lifts_within(duties.size)
  claim every index, duty in duties { result.ends_on(index + 1) <= duty.heddles }
  claim every top: Place {
    shafts_taken(result.threading, top) <= shafts_on_duty(duties)
  } by {
    only_duties_are_taken(result.threading, duties, top)
  }

  // A shaft that was given a duty but no ends would rise for nothing.
  claim every top: Place {
    if draft.has_no_slips()
        and top >= duties.size
        and shafts_on_duty(duties) <= shafts_taken(result.threading, top) {
      result.has_no_slips()
    }
  } by {
    only_duties_are_taken(result.threading, duties, top)
    prove every index, duty in duties {
      if duty.source != no_shaft { is_taken(result.threading, index + 1) }
    }
  }

  Draft {
    threading: deal_ends(draft.threading, duties),
    lifts: draft.lifts.map(lift => widen_lift(lift, duties)),
    floating: draft.floating,
  }
}

proof fn only_duties_are_taken(threading: [Place], duties: [Duty], top: Int) {
  require top >= 0,
    every place in threading {
      place == no_shaft or place <= duties.size and duties[place - 1].source != no_shaft
    }

  claim shafts_taken(threading, top) <= shafts_on_duty(duties[..min(top, duties.size)])

  // If it takes that many, then no shaft on duty is left empty.
  claim if shafts_taken(threading, top) == shafts_on_duty(duties[..min(top, duties.size)]) {
    every index in 0..min(top, duties.size) {
      if duties[index].source != no_shaft { is_taken(threading, index + 1) }
    }
  }

  if top > 0 { only_duties_are_taken(threading, duties, top - 1) }
}
