// Finds the shafts that suggest a slip of the pen. A draft that has some may still be meant.
import ./draft { Draft, Shaft }

pub data Slips {
  idle: List<Shaft>,   // these have ends but never rise
  empty: List<Shaft>,  // these rise but have no ends
}

pub fn find(draft: Draft) -> Slips {
  claim every shaft: Shaft {
    result.idle.has(shaft) == (draft.threading.has(shaft) and not draft.raises(shaft))
  }

  claim every shaft: Shaft {
    result.empty.has(shaft) == (draft.raises(shaft) and not draft.threading.has(shaft))
  }

  // Each is listed once, from the lowest up.
  claim result.idle.strictly_sorted((a, b) => a < b)
  claim result.empty.strictly_sorted((a, b) => a < b)

  threaded = Set.of(draft.threading.filter_map(place => Shaft.of(place)))
  var raised = Set<Shaft>()
  for pick, lift in draft.lifts {
    invariant every shaft: Shaft {
      raised.has(shaft) == any earlier in draft.lifts[..pick] { earlier.has(shaft) }
    }

    raised.add_all(lift)
  }

  Slips {
    idle: threaded.difference(raised).keys().sorted(),
    empty: raised.difference(threaded).keys().sorted(),
  }
}
