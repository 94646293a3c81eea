// Made-up drafts, for the tests of the other modules.
import random
import ./draft { Draft, Place, Shaft, no_shaft }

pub fn draft_of(threading: List<Place>, lifts: List<List<Shaft>>, floating: [Size] = []) -> Draft {
  Draft { threading, lifts: lifts.map(shafts => Set.of(shafts)), floating: Set.of(floating) }
}

// A generated draft has only a few shafts, so that ends often share one or rise together.
// An end whose place is `floats` is a floating selvage.
const floats = 9
pub type FewPlaces = Int where 0 <= it <= floats
pub type FewShafts = Int where 1 <= it <= 8
pub data Sketch { threading: List<FewPlaces>, lifts: List<List<FewShafts>> }

pub fn Sketch.draft(self) -> Draft {
  ends = List.filled_by(@threading.size, end => Size(end))
  Draft {
    threading: @threading.map(place => Place(if place == floats { no_shaft } else { place })),
    lifts: @lifts.map(shafts => Set.of(shafts.map(shaft => Shaft(shaft)))),
    floating: Set.of(ends.filter(end => @threading[end] == floats)),
  }
}

// Makes a draft whose shafts are copies of a few `kinds`, so that it has plenty to reduce. One
// crossing of the lift plan is then flipped, which may be all that tells two shafts apart.
pub fn disguised(seed: u64, ends: Size, picks: Shaft, shafts: Shaft, kinds: Shaft) -> Draft {
  var rng = random.new(seed)
  kind_of_shaft = List.filled_by(shafts, _ => rng.below(kinds))
  var lifts = List<Set<Shaft>>()
  for _ in 0..picks {
    rises = List.filled_by(kinds, _ => rng.chance(0.5))
    var lift = Set<Shaft>()
    for index, kind in kind_of_shaft {
      if rises[kind] { lift.add(index + 1) }
    }

    lifts.push(lift)
  }

  flipped = rng.between(1, shafts)
  edit lift = lifts[rng.below(picks)]
  if not lift.swap_remove(flipped) { lift.add(flipped) }

  Draft {
    threading: List.filled_by(ends, _ => Place(rng.between(1, shafts))),
    lifts,
    floating: Set(),
  }
}
