// Searches for a way to give each load enough heddles, from shafts of different sizes. A shaft's
// *size* is its number of heddles, and shafts are always listed from the largest down.
import ../draft { Shaft, no_shaft }
import ./pricing { Prices }
import ./spreading { Duty, HeddleCount, heddles_for }

part uneven_search_proofs

// The ends on one of the reduced draft's shafts.
pub data Load { source: Shaft, ends: Size }

// There's a duty for each of the shafts, and they give every load enough heddles.
pub spec fn is_solution(duties: [Duty], loads: [Load], sizes: [HeddleCount]) -> Bool {
  duties.size == sizes.size
    and (every at, duty in duties { duty.heddles == sizes[at] })
    and every load in loads { load.ends <= heddles_for(duties, load.source) }
}

pub spec fn is_descending(sizes: [HeddleCount]) -> Bool {
  every b in 0..sizes.size {
    every a in 0..b { sizes[a] >= sizes[b] }
  }
}

// A search that tried every choice would find a way.
pub spec fn can_place(loads: [Load], sizes: [HeddleCount]) -> Bool { can_cover(0, loads, sizes, 0) }

// Returns a duty for each of the shafts, or none if they can't hold the loads.
pub fn find_duties(loads: [Load], sizes: [HeddleCount]) -> List<Duty>? {
  proved require is_descending(sizes)
  claim if result is some(duties) { is_solution(duties, loads, sizes) }
  claim if result is none { not can_place(loads, sizes) }

  var search = HeddleSearch { loads: copy loads, dead_ends: Set() }
  var free = copy sizes
  search.place_from(0, edit free)
}

type HeddleSearch {
  loads: List<Load>,

  // For each search that has failed, the load that it began at and the sizes that were free.
  dead_ends: Set<(Size, List<HeddleCount>)>,
}
  claim every state in @dead_ends {
    state.0 <= @loads.size and not can_place(@loads[state.0..], state.1)
  }

// Gives shafts to this load and all the later ones, and returns a duty for each free shaft. It
// takes shafts out of `free` as it tries them, and always puts them back.
fn HeddleSearch.place_from(edit self, load: Size, edit free: List<HeddleCount>) -> List<Duty>? {
  require load <= @loads.size
  proved require is_descending(free)
  claim @loads == old @loads and free == old free
  claim if result is some(duties) { is_solution(duties, @loads[load..], free) }
  claim if result is none { not can_place(@loads[load..], free) }
  decreases (@loads.size - load, free.size + 1)

  if load == @loads.size {
    return free.map(size => Duty { source: no_shaft, heddles: size })
  }

  state = (load, copy free)
  if @dead_ends.has(state) { return none }
  prices = pricing.auction(free, @loads[load..].map(each => each.ends))
  found = @cover(load, @loads[load].ends, edit free, 0, prices)
  if found is none { @dead_ends.add(state) }
  found
}

// Finds `need` more heddles for a load, and then places the later loads. A load takes its shafts
// in order, so this only looks at those from `first` on.
fn HeddleSearch.cover(
  edit self,
  load: Size,
  need: Int,
  edit free: List<HeddleCount>,
  first: Size,
  prices: Prices,
) -> List<Duty>? {
  require load < @loads.size, first <= free.size
  proved require is_descending(free)
  claim @loads == old @loads and free == old free
  claim if result is some(duties) {
    is_solution(duties, @loads[load + 1..], free)
      and need <= heddles_for(duties, @loads[load].source)
  }

  claim if result is none { not can_cover(need, @loads[load + 1..], free, first) }
  decreases (@loads.size - load, free.size)

  if need <= 0 { return @place_from(load + 1, edit free) }
  if not could_hold(free, need, @loads[load + 1..]) { return none }
  if not could_afford(free, need, @loads[load + 1..], prices) { return none }

  choices = best_buys_first(shafts_to_try(free, need, first), free, need, prices)
  for tried, shaft in choices {
    invariant @loads == old @loads and free == old free
    invariant every failed in choices[..tried] {
      not can_begin(need, @loads[load + 1..], free, failed)
    }

    size = free.remove(shaft)
    found = @cover(load, need - size, edit free, shaft, prices)
    free.insert(shaft, size)

    var duties = found else continue
    duties.insert(shaft, Duty { source: @loads[load].source, heddles: size })
    return duties
  }

  none
}

// Of the shafts that would meet the need, only the smallest is worth trying, since whoever got it
// instead could use the larger one. Of the others, one of each size is enough.
fn shafts_to_try(free: [HeddleCount], need: Int, first: Size) -> List<Size> {
  proved require is_descending(free), need > 0
  claim every shaft in result { first <= shaft < free.size }
  claim every later: List<Load> {
    if every shaft in result { not can_begin(need, later, free, shaft) } {
      not can_cover(need, later, free, first)
    }
  }

  var shafts = List<Size>()
  for shaft in first..free.size {
    invariant every later: List<Load> {
      if every kept in shafts { not can_begin(need, later, free, kept) } {
        every passed in first..shaft { not can_begin(need, later, free, passed) }
      }
    }

    if shaft > first and free[shaft] == free[shaft - 1] { continue }

    if free[shaft] >= need {
      prove every later: List<Load> {
        every passed in first..shaft {
          if can_begin(need, later, free, passed) { can_begin(need, later, free, shaft) }
        }
      } by {
        smaller_will_do(need, later, free, passed, shaft)
      }

      shafts.clear()
    }

    shafts.push(shaft)
  }

  shafts
}

// The shafts that meet a need most cheaply are the likeliest to leave enough for the later loads.
fn best_buys_first(shafts: [Size], free: [HeddleCount], need: Int, prices: Prices) -> List<Size> {
  proved require need > 0, every shaft in shafts { shaft < free.size }
  claim never panics
  claim every shaft in result { shafts.has(shaft) }
  claim every shaft in shafts { result.has(shaft) }

  shafts.sorted_by(shaft => prices.of_need_with(need, free[shaft]))
}

// A quick test that only refuses what's hopeless. There have to be enough heddles in all, and
// enough shafts even if every need could take the largest ones.
fn could_hold(free: [HeddleCount], need: Int, later: [Load]) -> Bool {
  proved require is_descending(free), need > 0
  claim never panics except [prelude.Slice.sum, running_totals]
  claim every first: Size {
    if can_cover(need, later, free, first) { result }
  } by {
    heddles_add_up(need, later, free, first)
    shafts_add_up(need, later, free, first, free, 0, need)
  }

  totals = running_totals(free)
  prove every wanted: Int {
    shafts_to_reach(totals, wanted) <= shafts_needed(free, 0, wanted)
  } by {
    too_few_to_reach(free, 0, max(shafts_to_reach(totals, wanted) - 1, 0), wanted)
  }

  later.sum(load => load.ends) <= totals[free.size] - need
    and later.sum(load => shafts_to_reach(totals, load.ends))
      <= free.size - shafts_to_reach(totals, need)
}

// Another test that only refuses what's hopeless: the needs can't cost more than the shafts are
// worth.
fn could_afford(free: [HeddleCount], need: Int, later: [Load], prices: Prices) -> Bool {
  claim never panics except [prelude.Slice.sum]
  claim every first: Size {
    if can_cover(need, later, free, first) { result }
  } by {
    prices_add_up(need, later, free, first, prices)
  }

  later.sum(load => Int(prices.of_need(load.ends)))
    <= free.sum(size => Int(prices.of_shaft(size))) - prices.of_need(need)
}

// Returns the heddles on the first 0, 1, 2 and so on of the shafts.
fn running_totals(sizes: [HeddleCount]) -> List<Int> {
  claim result.size == sizes.size + 1
  claim every count, total in result { total == sizes[..count].sum() }

  var totals: List<Int> = [0]
  for at, size in sizes { totals.push(totals[at] + size) }

  totals
}

fn shafts_to_reach(totals: [Int], need: Int) -> Int {
  totals.partition_point(total => total < need)
}
