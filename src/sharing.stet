// Shares a loom's shafts out among a reduced draft's, so that every end gets a heddle. A *load* is
// the number of ends on one of the draft's shafts, none of which is empty.
//
// Both ways of sharing use as few shafts as they can, and return none only if there's no way.
import ./draft { no_shaft }
import ./spreading { Duty, HeddleCount }

// When all shafts have the same heddles, each one stays where it is, and its overflow goes onto as
// few of the spare shafts behind as will hold it.
pub fn share_evenly(loads: [Size], shafts: Int, heddles: HeddleCount) -> List<Duty>? {
  require heddles >= 1, every load in loads { load >= 1 }
  claim (result is none) == (loads.sum(load => load.ceil_div(heddles)) > shafts)
  claim if result is some(duties) {
    duties.size == loads.sum(load => load.ceil_div(heddles))
      and every duty in duties { duty.heddles == heddles }
  }

  if loads.sum(load => load.ceil_div(heddles)) > shafts { return none }

  var duties = List.filled_by(loads.size, index => Duty { source: index + 1, heddles })
  for index, load in loads {
    invariant duties.size == loads.size - index + loads[..index].sum(done => done.ceil_div(heddles))
    invariant every duty in duties { duty.heddles == heddles }

    duties.grow_by(load.ceil_div(heddles) - 1, Duty { source: index + 1, heddles })
  }

  duties
}

// When the shafts differ this is bin covering, where any greedy rule refuses some drafts that fit.
// So it's a complete search, which only leaves out choices that can't do better than one it tries.
pub fn share_unevenly(loads: [Size], heddles: [HeddleCount]) -> List<Duty>? {
  require every load in loads { load >= 1 }
  claim if result is some(duties) {
    duties.size <= heddles.size and every at, duty in duties { duty.heddles == heddles[at] }
  }

  // Nothing moves unless it has to.
  if fits_in_order(loads, heddles) {
    return List.filled_by(loads.size, at => Duty { source: at + 1, heddles: heddles[at] })
  }

  // Small loads have the fewest choices, so placing them first finds a dead end soonest.
  load_order = largest_first(loads.map(load => Int(load))).reversed()
  shaft_order = largest_first(heddles.map(count => Int(count)))

  // No shaft can use more heddles than there are ends. Leaving the rest out keeps sums in range.
  ends = loads.sum()
  sizes: List<Int> = shaft_order.map(at => min(heddles[at], ends))

  // If some number of shafts will do, then that many of the largest will.
  for count in loads.size..=heddles.size {
    var search = Search.new(load_order.map(at => Int(loads[at])), sizes[..count])
    if not search.place_from(0) { continue }

    var duties = heddles.map(size => Duty { source: no_shaft, heddles: size })
    for rank, taker in search.taken_by {
      if taker is some(load) { duties[shaft_order[rank]].source = load_order[load] + 1 }
    }

    return duties
  }

  none
}

fn fits_in_order(loads: [Size], heddles: [HeddleCount]) -> Bool {
  for at, load in loads {
    if at == heddles.size or load > heddles[at] { return false }
  }

  true
}

// Returns the indexes in order of size. Equal sizes keep their order, which favors the front
// shafts.
fn largest_first(sizes: [Int]) -> List<Size> {
  List.filled_by(sizes.size, at => Size(at)).sorted_by(at => -sizes[at])
}

type Search {
  loads: List<Int>,       // smallest first
  sizes: List<Int>,       // the heddles on each shaft, largest first
  taken_by: List<Size?>,  // for each shaft, the index of the load that has it

  // For each search that has failed, the load that it began at and the sizes that were free.
  dead_ends: Set<(Size, List<Int>)>,
}

fn Search.new(take loads: List<Int>, sizes: [Int]) -> Search {
  Search { loads, sizes: copy sizes, taken_by: List.filled(sizes.size, none), dead_ends: Set() }
}

// Gives shafts to this load and all the later ones. If it can't, it leaves the shafts as they were.
fn Search.place_from(edit self, load: Size) -> Bool {
  if load == @loads.size { return true }

  state = (load, @free_sizes())
  if @dead_ends.has(state) { return false }
  if @cover(load, @loads[load], 0) { return true }
  @dead_ends.add(state)
  false
}

// Finds `need` more heddles for a load, and then places the later loads. A load takes its shafts
// in order, so this only looks at those from `first` on.
fn Search.cover(edit self, load: Size, need: Int, first: Size) -> Bool {
  if need <= 0 { return @place_from(load + 1) }
  if not could_hold(@free_sizes(), [need] + @loads[load + 1..]) { return false }

  for shaft in @shafts_to_try(need, first) {
    @taken_by[shaft] = load
    if @cover(load, need - @sizes[shaft], shaft + 1) { return true }
    @taken_by[shaft] = none
  }

  false
}

fn Search.free_sizes(self) -> List<Int> { @free_shafts(0).map(shaft => @sizes[shaft]) }

fn Search.free_shafts(self, first: Size) -> List<Size> {
  var free = List<Size>()
  for shaft in first..@sizes.size {
    if @taken_by[shaft] is none { free.push(shaft) }
  }

  free
}

// Of the shafts that would meet the need, only the smallest is worth trying, since whoever got it
// instead could use the larger one. Of the others, one of each size is enough.
fn Search.shafts_to_try(self, need: Int, first: Size) -> List<Size> {
  var shafts = @free_shafts(first)
  shafts.dedup_by(shaft => @sizes[shaft])
  large_enough = shafts.count(shaft => @sizes[shaft] >= need)
  copy shafts[max(large_enough - 1, 0)..]
}

// A quick test that only refuses what's hopeless. There have to be enough heddles in all, and
// enough shafts even if every need could take the largest ones.
fn could_hold(sizes: [Int], needs: [Int]) -> Bool {
  var totals: List<Int> = [0]
  for at, size in sizes { totals.push(totals[at] + size) }

  needs.sum() <= totals[sizes.size]
    and needs.sum(need => totals.partition_point(total => total < need)) <= sizes.size
}
