// Shares a loom's shafts out among a reduced draft's, so that every end gets a heddle. A *load* is
// the number of ends on one of the draft's shafts, none of which is empty.
//
// Both ways of sharing use as few shafts as they can, and return none only if there's no way.
import ../draft { Shaft, no_shaft }
import ./spreading { Duty, HeddleCount, heddles_for, shafts_on_duty }
import ./uneven_search { Load, can_place }

part sharing_proofs

// The duties give every load a heddle for each of its ends.
pub spec fn holds_loads(duties: [Duty], loads: [Size]) -> Bool {
  every index, load in loads { load <= heddles_for(duties, index + 1) }
}

// The duties are a way to hold the loads on a loom with these heddles.
pub spec fn is_sharing(duties: [Duty], loads: [Size], heddles: [HeddleCount]) -> Bool {
  duties.size <= heddles.size
    and (every at, duty in duties { duty.heddles == heddles[at] })
    and holds_loads(duties, loads)
}

// When all shafts have the same heddles, each one stays where it is, and its overflow goes onto as
// few of the spare shafts behind as will hold it.
pub fn share_evenly(loads: [Size], shafts: Int, heddles: HeddleCount) -> List<Duty>? {
  require heddles >= 1, every load in loads { load >= 1 }
  claim if result is some(duties) { holds_loads(duties, loads) }
  claim (result is none) == (loads.sum(load => load.ceil_div(heddles)) > shafts)
  claim if result is some(duties) {
    duties.size == loads.sum(load => load.ceil_div(heddles))
      and every duty in duties { duty.heddles == heddles }
  }

  if loads.sum(load => load.ceil_div(heddles)) > shafts { return none }

  var duties = List.filled_by(loads.size, index => Duty { source: index + 1, heddles })
  for index, load in loads {
    invariant duties.size == loads.size - index + loads[..index].sum(done => done.ceil_div(heddles))
    invariant every duty in duties { duty.heddles == heddles }
    invariant holds_loads(duties, loads[..index])
    invariant every at in 0..loads.size { heddles <= heddles_for(duties, at + 1) }

    duties.grow_by(load.ceil_div(heddles) - 1, Duty { source: index + 1, heddles })
  }

  duties
}

// When the shafts differ this is bin covering, where any greedy rule refuses some drafts that fit.
// So it's a complete search, which only leaves out choices that can't do better than one it tries.
pub fn share_unevenly(loads: [Size], heddles: [HeddleCount]) -> List<Duty>? {
  require every load in loads { load >= 1 }
  claim never panics except ["deep recursion", prelude.Slice.sum, uneven_search.running_totals]
  claim if result is some(duties) { is_sharing(duties, loads, heddles) }

  // Nothing moves unless it has to.
  claim if loads.size <= heddles.size and every at, load in loads { load <= heddles[at] } {
    result is some(duties)
      and duties.size == loads.size
      and every at, duty in duties { duty.source == at + 1 }
  }

  // If there's any way to share, it finds one, and on no more shafts.
  claim every other: List<Duty> {
    if other.size == heddles.size and is_sharing(other, loads, heddles) {
      result is some(duties) and shafts_on_duty(duties) <= shafts_on_duty(other)
    }
  }

  prove every other: List<Duty> {
    if holds_loads(other, loads) { loads.size <= shafts_on_duty(other) }
  } by {
    each_load_takes_a_shaft(other, loads)
  }

  if fits_in_order(loads, heddles) {
    return List.filled_by(loads.size, at => Duty { source: at + 1, heddles: heddles[at] })
  }

  // Small loads have the fewest choices, so placing them first finds a dead end soonest.
  load_order = largest_first(loads.map(load => HeddleCount(load))).reversed()
  queue = load_order.map(at => Load { source: at + 1, ends: loads[at] })
  shaft_order = largest_first(heddles)

  // No shaft can use more heddles than there are ends. Leaving the rest out keeps sums in range.
  ends = loads.sum()
  sizes: List<HeddleCount> = shaft_order.map(at => min(heddles[at], ends))

  // If some number of shafts will do, then that many of the largest will.
  prove every other: List<Duty> {
    if other.size == heddles.size and is_sharing(other, loads, heddles) {
      can_place(queue, sizes[..shafts_on_duty(other)])
    }
  } by {
    prove every load in loads { load <= ends }
    ranked = shaft_order.map(at => other[at])
    reordering_keeps_totals(other, shaft_order)
    idle_shafts_add_nothing(ranked)
    uneven_search.solution_can_be_placed(
      on_duty(ranked),
      queue,
      sizes[..shafts_on_duty(other)],
      ends,
    )
  }

  for count in loads.size..=heddles.size {
    invariant every other: List<Duty> {
      if other.size == heddles.size and is_sharing(other, loads, heddles) {
        count <= shafts_on_duty(other)
      }
    }

    if uneven_search.find_duties(queue, sizes[..count]) is some(ranked) {
      // The queue is the loads in another order, so none is left out.
      prove every index, load in loads { load <= heddles_for(ranked, index + 1) } by {
        prove any queued in queue { queued.source == index + 1 and queued.ends == load }
      }

      return in_loom_order(ranked, shaft_order, heddles)
    }
  }

  none
}

// Takes duties that are listed in `shaft_order`, and puts each on its shaft of the loom.
fn in_loom_order(ranked: [Duty], shaft_order: [Size], heddles: [HeddleCount]) -> List<Duty> {
  proved require is_ordering(shaft_order, heddles.size), ranked.size <= heddles.size
  proved require every rank, duty in ranked { duty.heddles <= heddles[shaft_order[rank]] }
  claim result.size == heddles.size and every at, duty in result { duty.heddles == heddles[at] }
  claim every source: Shaft { heddles_for(ranked, source) <= heddles_for(result, source) }
  claim shafts_on_duty(result) <= ranked.size

  var duties = heddles.map(count => Duty { source: no_shaft, heddles: count })
  for rank, duty in ranked {
    invariant shafts_on_duty(duties) <= rank
    invariant every later in rank..heddles.size { duties[shaft_order[later]].source == no_shaft }

    // Each duty lands on a shaft that was idle, so no load loses the heddles that it has been
    // given.
    invariant every source: Shaft {
      heddles_for(ranked[..rank], source) <= heddles_for(duties, source)
    }

    duties[shaft_order[rank]].source = duty.source
  }

  duties
}

fn fits_in_order(loads: [Size], heddles: [HeddleCount]) -> Bool {
  claim result == (loads.size <= heddles.size and every at, load in loads { load <= heddles[at] })

  for at, load in loads {
    if at == heddles.size or load > heddles[at] { return false }
  }

  true
}

// The list has each index below `size` just once.
spec fn is_ordering(order: [Size], size: Int) -> Bool {
  order.size == size
    and is_permutation(order.map(at => Int(at)), range_list(0, size))
    and (every at in order { at < size })
    and (every at in 0..size {
      any listed in order { listed == at }
    })
    and order.all_distinct(at => at)
}

// Returns the indexes in order of size. Equal sizes keep their order, which favors the front
// shafts.
fn largest_first(sizes: [HeddleCount]) -> List<Size> {
  claim is_ordering(result, sizes.size)
  claim every b in 0..result.size {
    every a in 0..b { sizes[result[a]] >= sizes[result[b]] }
  }

  List.filled_by(sizes.size, at => Size(at)).sorted_by(at => -sizes[at])
}
