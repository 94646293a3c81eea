// Proves that no threading does better than sharing the loom's shafts out among the reduced ones.
// When they all have the same heddles, counting is enough to refuse a draft. Nothing in this module
// runs.
//
// `reduced` is the reduced threading, and `other` is any threading of the same cloth. Each of the
// other's shafts holds ends from just one reduced shaft. So if its shafts are taken one at a time,
// each adds at most one to the count of shafts that the ends so far need.
import ../draft {
  Draft, Place, Shaft, distinct_shafts_are_taken, is_taken, no_shaft, same_cloth, shafts_taken,
}
import ./sharing { is_sharing }
import ./spreading { Duty, HeddleCount, heddles_for, shafts_on_duty }

// The other threading only shares a shaft, or leaves an end loose, where the reduced one does.
pub spec fn refines(other: [Place], reduced: [Place]) -> Bool {
  other.size == reduced.size
    and (every end in 0..other.size {
      if other[end] == no_shaft { reduced[end] == no_shaft }
    })
    and every a in 0..other.size {
      every b in 0..other.size {
        if other[a] == other[b] { reduced[a] == reduced[b] }
      }
    }
}

// Returns the reduced shaft whose ends the other threading has on `shaft`, if it has any there.
spec fn owner_of(other: [Place], reduced: [Place], shaft: Int) -> Place {
  end = other.find_where(place => place == shaft) else return no_shaft
  reduced.get(end) else no_shaft
}

// Counts the ends of the reduced shaft `source` that the other threading has on shafts up to `top`.
spec fn placed(other: [Place], reduced: [Place], source: Int, top: Int) -> Int {
  claim result >= 0

  if other.size == 0 or reduced.size == 0 { return 0 }
  last = other.size - 1
  placed(other[..last], reduced[..reduced.size - 1], source, top)
    + Int(reduced[reduced.size - 1] == source and other[last] <= top)
}

// Counts the shafts that those ends need, for each of the reduced shafts up to `sources`.
spec fn needed(other: [Place], reduced: [Place], sources: Int, top: Int, heddles: Int) -> Int {
  if sources <= 0 or heddles <= 0 { return 0 }
  needed(other, reduced, sources - 1, top, heddles)
    + placed(other, reduced, sources, top).ceil_div(heddles)
}

// Shaft `top` only adds to the ends of `owner`, whose ends it holds.
proof fn placed_on_next_shaft(other: [Place], reduced: [Place], source: Int, top: Int, owner: Int) {
  require other.size == reduced.size,
    every end in 0..other.size {
      if other[end] == top { reduced[end] == owner }
    }

  claim placed(other, reduced, source, top)
    == placed(other, reduced, source, top - 1)
      + if source == owner { other.count(place => place == top) } else { 0 }

  if other.size > 0 {
    placed_on_next_shaft(other[..other.size - 1], reduced[..other.size - 1], source, top, owner)
  }
}

proof fn needed_on_next_shaft(
  other: [Place],
  reduced: [Place],
  sources: Int,
  top: Int,
  heddles: Int,
  owner: Int,
) {
  require other.size == reduced.size,
    every end in 0..other.size {
      if other[end] == top { reduced[end] == owner }
    }

  require heddles >= 1, other.count(place => place == top) <= heddles
  claim needed(other, reduced, sources, top, heddles)
    <= needed(other, reduced, sources, top - 1, heddles) + Int(1 <= owner <= sources)

  if sources > 0 {
    needed_on_next_shaft(other, reduced, sources - 1, top, heddles, owner)
    placed_on_next_shaft(other, reduced, sources, top, owner)
  }
}

proof fn needed_on_no_shafts(other: [Place], reduced: [Place], sources: Int, heddles: Int) {
  require refines(other, reduced), heddles >= 1
  claim needed(other, reduced, sources, 0, heddles) == 0

  if sources > 0 { needed_on_no_shafts(other, reduced, sources - 1, heddles) }
}

proof fn needed_at_most_taken(
  other: [Place],
  reduced: [Place],
  sources: Int,
  top: Int,
  heddles: Int,
) {
  require refines(other, reduced), heddles >= 1, top >= 0
  require every index in 0..top { other.count(place => place == index + 1) <= heddles }
  claim needed(other, reduced, sources, top, heddles) <= shafts_taken(other, top)

  if top == 0 {
    needed_on_no_shafts(other, reduced, sources, heddles)
  } else {
    needed_at_most_taken(other, reduced, sources, top - 1, heddles)
    needed_on_next_shaft(other, reduced, sources, top, heddles, owner_of(other, reduced, top))
  }
}

// If any threading of the cloth fits the loom, then so do the reduced shafts, each spread by
// itself, and they take no more shafts.
pub proof fn counting_is_enough(
  other: [Place],
  reduced: [Place],
  loads: [Size],
  shafts: Int,
  heddles: Int,
) {
  require heddles >= 1, shafts >= 0
  require every index, load in loads { load == reduced.count(place => place == index + 1) }
  claim if refines(other, reduced)
      and (every place in other { place <= shafts })
      and every index in 0..shafts { other.count(place => place == index + 1) <= heddles } {
    loads.sum(load => load.ceil_div(heddles)) <= shafts_taken(other, shafts)
  } by {
    needed_at_most_taken(other, reduced, loads.size, shafts, heddles)
  }
}

// The duty that the other threading gives to each shaft of a loom.
pub spec fn duties_of(other: [Place], reduced: [Place], heddles: [HeddleCount]) -> [Duty] {
  range_list(0, heddles.size)
    .map(at => Duty { source: owner_of(other, reduced, at + 1), heddles: heddles[at] })
}

proof fn duties_hold_placed(
  other: [Place],
  reduced: [Place],
  heddles: [HeddleCount],
  source: Int,
  top: Int,
) {
  require refines(other, reduced), source >= 1, 0 <= top <= heddles.size
  require every index, count in heddles { other.count(place => place == index + 1) <= count }
  claim placed(other, reduced, source, top)
    <= heddles_for(duties_of(other, reduced, heddles)[..top], source)

  if top > 0 {
    duties_hold_placed(other, reduced, heddles, source, top - 1)
    placed_on_next_shaft(other, reduced, source, top, owner_of(other, reduced, top))
  }
}

proof fn duties_are_taken(other: [Place], reduced: [Place], heddles: [HeddleCount], top: Int) {
  require 0 <= top <= heddles.size
  claim shafts_on_duty(duties_of(other, reduced, heddles)[..top]) <= shafts_taken(other, top)

  if top > 0 { duties_are_taken(other, reduced, heddles, top - 1) }
}

// Any threading of the cloth that fits the loom is a way to share its shafts.
pub proof fn threading_is_a_sharing(
  other: [Place],
  reduced: [Place],
  loads: [Size],
  heddles: [HeddleCount],
) {
  require refines(other, reduced), every place in other { place <= heddles.size }
  require every index, count in heddles { other.count(place => place == index + 1) <= count }
  require every index, load in loads { load == reduced.count(place => place == index + 1) }
  claim is_sharing(duties_of(other, reduced, heddles), loads, heddles)
  claim shafts_on_duty(duties_of(other, reduced, heddles)) <= shafts_taken(other, heddles.size)

  duties_are_taken(other, reduced, heddles, heddles.size)
  prove every index, load in loads {
    load <= heddles_for(duties_of(other, reduced, heddles), index + 1)
  } by {
    duties_hold_placed(other, reduced, heddles, index + 1, heddles.size)
  }
}

// The same draft, with this shaft's ends left out of the heddles.
pub spec fn unthreaded(draft: Draft, idle: Shaft) -> Draft {
  Draft {
    ..draft,
    threading: draft.threading.map(place => if place == idle { Place(no_shaft) } else { place }),
  }
}

// A shaft that has ends but never rises can always be saved.
pub proof fn idle_shaft_is_saved(draft: Draft, idle: Shaft, top: Int) {
  require draft.threading.has(idle), not draft.raises(idle), draft.fits_on(top)

  spec fewer = unthreaded(draft, idle)
  claim same_cloth(draft, fewer) and fewer.fits_on(top)
  claim every shaft: Shaft { fewer.ends_on(shaft) <= draft.ends_on(shaft) }
  claim shafts_taken(fewer.threading, top) < shafts_taken(draft.threading, top)

  prove range_list(1, top + 1)[idle - 1] == idle
}
