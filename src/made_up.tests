// Made-up drafts, for the tests of the other modules.
import ./draft { Draft, Place, Shaft }

pub fn draft_of(threading: List<Place>, lifts: List<List<Shaft>>) -> Draft {
  Draft { threading, lifts: lifts.map(shafts => Set.of(shafts)) }
}

// A generated draft has only a few shafts, so that ends often share one or rise together.
pub type FewPlaces = Int where 0 <= it <= 8
pub type FewShafts = Int where 1 <= it <= 8
pub data Sketch { threading: List<FewPlaces>, lifts: List<List<FewShafts>> }

pub fn Sketch.draft(self) -> Draft {
  Draft {
    threading: @threading.map(place => Place(place)),
    lifts: @lifts.map(shafts => Set.of(shafts.map(shaft => Shaft(shaft)))),
  }
}
