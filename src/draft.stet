// A weaving draft, and the cloth that it stands for. An end is a warp thread, and a pick is one
// pass of the weft.

// Shafts are numbered from 1, as on a loom.
pub type Shaft = Int where it >= 1

// How many of something a loom has.
pub type Count = Int where it >= 1, "has to be 1 or more"

// Where an end is threaded: a shaft, or `no_shaft`.
pub type Place = Int where it >= 0

// The place of an end that goes through no heddle. It isn't a Shaft, so no pick can lift it.
pub const no_shaft = 0

pub data Draft {
  threading: List<Place>,   // for each end, from the left selvage to the right one
  lifts: List<Set<Shaft>>,  // for each pick, the shafts that rise
  floating: Set<Size>,      // the ends that are floating selvages, which she weaves in by hand
} where every end in floating { end < threading.size and threading[end] == no_shaft }

// How many ends are on a shaft.
pub data Tally { shaft: Shaft, ends: Int }

// Says whether the loom lifts the end over the weft in the pick. It never lifts a floating selvage.
pub fn Draft.is_up(self, end: Size, pick: Size) -> Bool {
  require end < @threading.size, pick < @lifts.size

  place = @threading[end]
  place != no_shaft and @lifts[pick].has(place)
}

// Says whether an end is on no shaft and isn't a floating selvage, and so lies under every pick.
pub fn Draft.has_loose_end(self) -> Bool {
  for end, place in @threading {
    if place == no_shaft and not @floating.has(end) { return true }
  }

  false
}

// Counts the shafts that have an end on them.
pub fn Draft.shafts_used(self) -> Size {
  claim every top: Place {
    if @fits_on(top) { result == shafts_taken(@threading, top) }
  }

  shafts = Set.of(@threading.filter(place => place != no_shaft))
  prove every top: Place {
    if @fits_on(top) { shafts.size == shafts_taken(@threading, top) }
  } by {
    keys = shafts.keys().map(shaft => Int(shaft))
    prove every place in @threading {
      if place != no_shaft { shafts.has(place) and shafts.keys().has(place) }
    }

    distinct_shafts_are_taken(keys, @threading, top)
    taken_shafts_are_listed(keys, @threading, top)
  }

  shafts.size
}

// Returns how many shafts a loom needs for the threading as it's numbered.
pub fn Draft.highest_shaft(self) -> Place {
  claim @fits_on(result)
  claim result == no_shaft or @threading.has(result)

  @threading.max() else no_shaft
}

// Returns how many ends are on each shaft, from shaft 1 to the highest. It isn't for her own
// numbers, which can be far larger than the draft.
pub fn Draft.loads(self) -> List<Size> {
  proved require @fits_on(@threading.size)
  claim result.size == @highest_shaft()
  claim every index, load in result { load == @ends_on(index + 1) }

  var loads = List.filled(@highest_shaft(), Size(0))
  for place in @threading {
    if place != no_shaft { loads[place - 1] += 1 }
  }

  loads
}

// Counts the ends on each shaft that has some, from the lowest shaft up.
pub fn Draft.tallies(self) -> List<Tally> {
  claim never panics
  claim @is_tallied_by(result)
  claim every tally in result { @threading.has(tally.shaft) }
  claim result.size <= @threading.size

  var counts = Map<Shaft, Int>()
  for end, place in @threading {
    invariant counts.size <= end
    invariant every shaft, count in counts { @threading.has(shaft) and count <= end }
    invariant every shaft: Shaft {
      (counts.get(shaft) else 0) == @threading[..end].count(done => done == shaft)
    }

    if place != no_shaft { counts.increment(place) }
  }

  counts.keys().sorted().map(shaft => Tally { shaft, ends: counts[shaft] })
}

// Returns the same draft, but with no pick raising a shaft that has no ends.
pub fn Draft.without_empty_lifts(self) -> Draft {
  claim same_cloth(self, result) and result.threading == @threading
  claim every shaft: Shaft {
    result.raises(shaft) == (@raises(shaft) and @threading.has(shaft))
  }

  claim every top: Place {
    if @fits_on(top) { result.lifts_within(top) }
  }

  threaded = Set.of(@threading.filter_map(place => Shaft.of(place)))
  Draft { ..self, lifts: @lifts.map(lift => lift.intersection(threaded)) }
}

pub spec fn Draft.ends_on(self, shaft: Int) -> Int { @threading.count(place => place == shaft) }

// Every shaft that has ends is listed, every count is right, and the shafts go from the lowest up.
pub spec fn Draft.is_tallied_by(self, tallies: [Tally]) -> Bool {
  (every place in @threading {
    place == no_shaft or any tally in tallies { tally.shaft == place }
  })
    and (every tally in tallies { tally.ends == @ends_on(tally.shaft) })
    and every b in 0..tallies.size {
      every a in 0..b { tallies[a].shaft < tallies[b].shaft }
    }
}

pub spec fn Draft.raises(self, shaft: Shaft) -> Bool {
  any lift in @lifts { lift.has(shaft) }
}

// The shafts that rise are just those that have ends, so there's nothing to warn of.
pub spec fn Draft.has_no_slips(self) -> Bool {
  every shaft: Shaft { @raises(shaft) == @threading.has(shaft) }
}

pub spec fn is_taken(threading: [Place], shaft: Int) -> Bool {
  any place in threading { place == shaft }
}

// Counts the shafts from 1 to `top` that have an end on them.
pub spec fn shafts_taken(threading: [Place], top: Int) -> Int {
  range_list(1, top + 1).count(shaft => is_taken(threading, shaft))
}

pub spec fn Draft.fits_on(self, shafts: Int) -> Bool {
  every place in @threading { place <= shafts }
}

pub spec fn Draft.lifts_within(self, shafts: Int) -> Bool {
  every lift in @lifts {
    every shaft in lift { shaft <= shafts }
  }
}

// The same ends are floating selvages, and every other crossing is the same.
pub spec fn same_cloth(a: Draft, b: Draft) -> Bool {
  a.threading.size == b.threading.size
    and a.lifts.size == b.lifts.size
    and a.floating == b.floating
    and every end in 0..a.threading.size {
      every pick in 0..a.lifts.size { a.is_up(end, pick) == b.is_up(end, pick) }
    }
}

// No threading and lift plan at all give the draft's cloth on a loom with this many shafts.
pub spec fn needs_more_than(draft: Draft, shafts: Int) -> Bool {
  every other: Draft {
    if same_cloth(draft, other) { not other.fits_on(shafts) }
  }
}

// A threading takes at least as many shafts as any list of its shafts that has no repeats.
pub proof fn distinct_shafts_are_taken(shafts: [Int], threading: [Place], top: Int) {
  require shafts.all_distinct(shaft => shaft)
  require every shaft in shafts { 1 <= shaft <= top and is_taken(threading, shaft) }
  claim shafts.size <= shafts_taken(threading, top)

  range = range_list(1, top + 1)
  taken = range.filter(shaft => is_taken(threading, shaft))
  prove every shaft in shafts { range[shaft - 1] == shaft }
  pigeonhole(shafts, shaft => shaft, taken)
}

// It takes no more than a list that has them all.
proof fn taken_shafts_are_listed(shafts: [Int], threading: [Place], top: Int) {
  require every place in threading {
    place == no_shaft or any shaft in shafts { shaft == place }
  }

  claim shafts_taken(threading, top) <= shafts.size

  taken = range_list(1, top + 1).filter(shaft => is_taken(threading, shaft))
  pigeonhole(taken, shaft => shaft, shafts)
}
