// Proves that the search's shortcuts lose nothing. Nothing in this file runs.
part of uneven_search

// The search with no shortcuts: it's true if any choice of shafts from `first` on meets the need,
// and leaves enough for the later loads.
spec fn can_cover(need: Int, later: [Load], free: [HeddleCount], first: Int) -> Bool {
  decreases later.size + free.size

  if need <= 0 {
    return later.size == 0 or can_cover(later[0].ends, later[1..], free, 0)
  }

  any at in 0..free.size {
    first <= at and can_cover(need - free[at], later, free.without(at), at)
  }
}

// The need can be met by a choice that begins with the shaft `at`.
spec fn can_begin(need: Int, later: [Load], free: [HeddleCount], at: Int) -> Bool {
  0 <= at < free.size and can_cover(need - free[at], later, free.without(at), at)
}

// Rank by rank, the shafts in `smaller` have no more heddles than those in `larger`.
spec fn is_no_larger(smaller: [HeddleCount], larger: [HeddleCount]) -> Bool {
  smaller.size <= larger.size and every at, size in smaller { size <= larger[at] }
}

// What can be done with some shafts can be done with larger ones, for a smaller need, and with more
// of them to choose from.
proof fn larger_is_no_worse(
  need: Int,
  later: [Load],
  free: [HeddleCount],
  first: Int,
  less: Int,
  larger: [HeddleCount],
  earlier: Int,
) {
  require is_descending(larger), is_no_larger(free, larger), less <= need, earlier <= first
  claim if can_cover(need, later, free, first) { can_cover(less, later, larger, earlier) }
  decreases later.size + free.size

  if need <= 0 {
    if later.size > 0 {
      larger_is_no_worse(later[0].ends, later[1..], free, 0, later[0].ends, larger, 0)
    }
  } else {
    prove every at in 0..free.size {
      if first <= at and can_begin(need, later, free, at) {
        can_cover(less, later, larger, earlier)
      }
    } by {
      (rest, left) = (need - free[at], free.without(at))
      if less <= 0 {
        larger_is_no_worse(rest, later, left, at, min(rest, less), larger, 0)
      } else {
        larger_is_no_worse(rest, later, left, at, less - larger[at], larger.without(at), at)
      }
    }
  }
}

// If a shaft meets the need by itself, it will do whenever a larger one would.
proof fn smaller_will_do(need: Int, later: [Load], free: [HeddleCount], larger: Int, at: Int) {
  require is_descending(free), 0 <= larger <= at < free.size, need <= free[at]
  claim if can_begin(need, later, free, larger) { can_begin(need, later, free, at) }

  larger_is_no_worse(0, later, free.without(larger), 0, 0, free.without(at), 0)
}

proof fn heddles_add_up(need: Int, later: [Load], free: [HeddleCount], first: Int) {
  claim if can_cover(need, later, free, first) {
    max(need, 0) + later.sum(load => load.ends) <= free.sum()
  }

  decreases later.size + free.size

  if need <= 0 {
    if later.size > 0 { heddles_add_up(later[0].ends, later[1..], free, 0) }
  } else {
    prove every at in 0..free.size {
      if can_begin(need, later, free, at) { need + later.sum(load => load.ends) <= free.sum() }
    } by {
      heddles_add_up(need - free[at], later, free.without(at), at)
    }
  }
}

// At any prices, the shafts that the needs take are worth at least what the needs cost.
proof fn prices_add_up(need: Int, later: [Load], free: [HeddleCount], first: Int, prices: Prices) {
  claim if can_cover(need, later, free, first) {
    cost_of(need, later, prices) <= worth_of(free, prices)
  }

  decreases later.size + free.size

  if need <= 0 {
    if later.size > 0 { prices_add_up(later[0].ends, later[1..], free, 0, prices) }
  } else {
    prove every at in 0..free.size {
      if can_begin(need, later, free, at) { cost_of(need, later, prices) <= worth_of(free, prices) }
    } by {
      prices_add_up(need - free[at], later, free.without(at), at, prices)

      // Taking this shaft lowers the need's cost by no more than the shaft is worth.
      pricing.no_shaft_is_a_bargain(prices, need, free[at])
    }
  }
}

spec fn cost_of(need: Int, later: [Load], prices: Prices) -> Int {
  prices.least_for(need) + later.sum(load => prices.least_for(load.ends))
}

spec fn worth_of(free: [HeddleCount], prices: Prices) -> Int {
  free.sum(size => Int(prices.of_shaft(size)))
}

// Counts the shafts that meet a need, if they're taken in order and begin at `from`. It's one more
// than there are if they run out.
spec fn shafts_needed(sizes: [HeddleCount], from: Int, need: Int) -> Int {
  claim result >= 0
  decreases sizes.size - from

  if need <= 0 { return 0 }
  if not (0 <= from < sizes.size) { return 1 }
  1 + shafts_needed(sizes, from + 1, need - sizes[from])
}

proof fn too_few_to_reach(sizes: [HeddleCount], from: Int, to: Int, need: Int) {
  require 0 <= from <= to <= sizes.size
  claim if sizes[from..to].sum() < need { shafts_needed(sizes, from, need) > to - from }
  decreases to - from

  if from < to { too_few_to_reach(sizes, from + 1, to, need - sizes[from]) }
}

// No load takes fewer shafts than it would with its pick of `best`, the shafts that were free at
// the start. The present load has taken `taken` already, so its next is no larger than
// `best[taken]`.
proof fn shafts_add_up(
  need: Int,
  later: [Load],
  free: [HeddleCount],
  first: Int,
  best: [HeddleCount],
  taken: Int,
  less: Int,
) {
  require is_descending(best), is_no_larger(free, best), less <= need
  require 0 <= taken <= best.size - free.size
  require every at, size in free { at < first or size <= best[at + taken] }
  claim if can_cover(need, later, free, first) {
    shafts_needed(best, taken, less) + later.sum(load => shafts_needed(best, 0, load.ends))
      <= free.size
  }

  decreases later.size + free.size

  if need <= 0 {
    if later.size > 0 {
      shafts_add_up(later[0].ends, later[1..], free, 0, best, 0, later[0].ends)
    }
  } else {
    prove every at in 0..free.size {
      if first <= at and can_begin(need, later, free, at) {
        shafts_needed(best, taken, less) + later.sum(load => shafts_needed(best, 0, load.ends))
          <= free.size
      }
    } by {
      shafts_add_up(
        need - free[at],
        later,
        free.without(at),
        at,
        best,
        taken + 1,
        less - best[taken],
      )
    }
  }
}

// The search with no shortcuts finds every solution. The shafts that `duties` has may be counted as
// having `cap` heddles if they have more, as long as no load is larger than that.
proof fn solution_is_reached(
  source: Int,
  need: Int,
  later: [Load],
  duties: [Duty],
  free: [HeddleCount],
  first: Int,
  cap: Int,
) {
  require duties.size <= free.size, every at, duty in duties { min(duty.heddles, cap) <= free[at] }
  require 0 <= first <= duties.size, need <= min(heddles_for(duties[first..], source), cap)
  require later.all_distinct(load => load.source)
  require every load in later {
    load.source != source and load.ends <= min(heddles_for(duties, load.source), cap)
  }

  claim can_cover(need, later, free, first)
  decreases (later.size, duties.size - first)

  if need <= 0 {
    if later.size > 0 {
      solution_is_reached(later[0].source, later[0].ends, later[1..], duties, free, 0, cap)
    }
  } else if duties[first].source == source {
    solution_is_reached(
      source,
      need - free[first],
      later,
      duties.without(first),
      free.without(first),
      first,
      cap,
    )
  } else {
    solution_is_reached(source, need, later, duties, free, first + 1, cap)
  }
}

pub proof fn solution_can_be_placed(duties: [Duty], loads: [Load], sizes: [HeddleCount], cap: Int) {
  require duties.size <= sizes.size,
    every at, duty in duties { min(duty.heddles, cap) <= sizes[at] }
  require cap >= 0, loads.all_distinct(load => load.source)
  require every load in loads { load.ends <= min(heddles_for(duties, load.source), cap) }
  claim can_place(loads, sizes)

  solution_is_reached(no_shaft, 0, loads, duties, sizes, 0, cap)
}
