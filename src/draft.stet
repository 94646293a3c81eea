// A weaving draft, and the cloth that it stands for. An end is a warp thread, and a pick is one
// pass of the weft.

// Shafts are numbered from 1, as on a loom.
pub type Shaft = Int where it >= 1

// Where an end is threaded: a shaft, or `no_shaft`.
pub type Place = Int where it >= 0

// The place of an end that goes through no heddle. It isn't a Shaft, so no pick can lift it.
pub const no_shaft = 0

pub data Draft {
  threading: List<Place>,   // for each end, from the left selvage to the right one
  lifts: List<Set<Shaft>>,  // for each pick, the shafts that rise
}

// Says whether the end lies over the weft where it crosses the pick.
pub fn Draft.is_up(self, end: Size, pick: Size) -> Bool {
  require end < @threading.size, pick < @lifts.size

  place = @threading[end]
  place != no_shaft and @lifts[pick].has(place)
}

// Counts the shafts that have an end on them.
pub fn Draft.shafts_used(self) -> Size {
  Set.of(@threading.filter(place => place != no_shaft)).size
}
