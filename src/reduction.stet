// Finds the fewest shafts for a cloth, by partition refinement.
//
// Two ends can share a shaft exactly if they rise in the same picks. So all the ends start in one
// group, and each pick splits every group into the ends that rise and those that stay down. The
// groups that are left at the end are the shafts.
import ./draft {
  Draft, Place, Shaft, distinct_shafts_are_taken, needs_more_than, no_shaft, same_cloth,
  shafts_taken,
}
import ./heddles/fewest_shafts_proofs { refines }

// The ends, grouped by what they've done in the picks so far. Those that haven't risen yet are in
// the group `no_shaft`. The other groups are numbered from 1, in the order of their first ends.
type Partition {
  groups: List<Place>,     // for each end
  first_ends: List<Size>,  // for each group from 1 on
}
  claim every group in @groups { group <= @first_ends.size }
  claim every index, end in @first_ends { end < @groups.size and @groups[end] == index + 1 }

// Splits each group in two, by which of its ends rise in a pick. An empty half gets no number.
fn Partition.split(self, rises: [Bool]) -> Partition {
  require rises.size == @groups.size
  claim result.groups.size == @groups.size
  claim every a in 0..@groups.size {
    (result.groups[a] == no_shaft) == (@groups[a] == no_shaft and not rises[a])
  }

  claim every a in 0..@groups.size {
    every b in 0..@groups.size {
      (result.groups[a] == result.groups[b]) == (@groups[a] == @groups[b] and rises[a] == rises[b])
    }
  }

  var groups = List<Place>(), first_ends = List<Size>()
  var numbers: List<Place?> = List.filled(2 * (@first_ends.size + 1), none)
  numbers[half_of(no_shaft, false)] = no_shaft

  for end, group in @groups {
    invariant groups.size == end and numbers[0] == no_shaft
    invariant every done in 0..end { numbers[half_of(@groups[done], rises[done])] == groups[done] }
    invariant every at in 1..numbers.size {
      if numbers[at] is some(number) {
        1 <= number <= first_ends.size
          and half_of(@groups[first_ends[number - 1]], rises[first_ends[number - 1]]) == at
      }
    }

    half = half_of(group, rises[end])
    if numbers[half] is some(number) {
      groups.push(number)
    } else {
      first_ends.push(end)
      numbers[half] = first_ends.size
      groups.push(first_ends.size)
    }
  }

  Partition { groups, first_ends }
}

// Gives each half of each group an index of its own.
fn half_of(group: Place, rises: Bool) -> Size {
  2 * group + if rises { 1 } else { 0 }
}

spec fn rise_together(draft: Draft, a: Size, b: Size, picks: Int) -> Bool {
  every pick in 0..picks { draft.is_up(a, pick) == draft.is_up(b, pick) }
}

spec fn stays_down(draft: Draft, end: Size, picks: Int) -> Bool {
  every pick in 0..picks { not draft.is_up(end, pick) }
}

// The groups tell apart just the ends that the draft's first picks do.
spec fn is_grouped(draft: Draft, groups: [Place], picks: Int) -> Bool {
  groups.size == draft.threading.size
    and (every end in 0..groups.size { (groups[end] == no_shaft) == stays_down(draft, end, picks) })
    and every a in 0..groups.size {
      every b in 0..groups.size {
        (groups[a] == groups[b]) == rise_together(draft, a, b, picks)
      }
    }
}

fn group_ends(draft: Draft) -> Partition {
  claim is_grouped(draft, result.groups, draft.lifts.size)

  ends = draft.threading.size
  var partition = Partition { groups: List.filled(ends, no_shaft), first_ends: [] }
  for pick in 0..draft.lifts.size {
    // This is why refinement works: each split brings the groups up to date with one more pick.
    invariant is_grouped(draft, partition.groups, pick)

    partition = partition.split(List.filled_by(ends, end => draft.is_up(end, pick)))
  }

  partition
}

// A shaft rises in the picks in which its first end did.
fn lift_for(draft: Draft, pick: Size, first_ends: [Size]) -> Set<Shaft> {
  require pick < draft.lifts.size, every end in first_ends { end < draft.threading.size }
  claim every shaft in result { shaft <= first_ends.size }
  claim every index, end in first_ends { result.has(index + 1) == draft.is_up(end, pick) }

  var lift = Set<Shaft>()
  for index, end in first_ends {
    if draft.is_up(end, pick) { lift.add(index + 1) }
  }

  lift
}

// No threading of the cloth takes fewer shafts, even if it leaves gaps and they aren't counted.
pub spec fn has_fewest_shafts(reduced: Draft, draft: Draft) -> Bool {
  every other: Draft {
    every top: Place {
      if same_cloth(draft, other) and other.fits_on(top) {
        reduced.fits_on(shafts_taken(other.threading, top))
      }
    }
  }
}

pub spec fn skips_no_shaft(reduced: Draft) -> Bool {
  reduced.fits_on(reduced.threading.size) and every place in reduced.threading {
    every shaft in 1..place { reduced.threading.has(shaft) }
  }
}

// What the steps after `reduce` rely on. Any other threading of the cloth only splits these shafts.
pub spec fn is_reduction_of(reduced: Draft, draft: Draft) -> Bool {
  same_cloth(draft, reduced)
    and reduced.has_no_slips()
    and has_fewest_shafts(reduced, draft)
    and skips_no_shaft(reduced)
    and every other: Draft {
      if same_cloth(draft, other) { refines(other.threading, reduced.threading) }
    }
}

// Rethreads a draft onto the fewest shafts. They're numbered from 1, in the order that they first
// appear in the threading.
pub fn reduce(draft: Draft) -> Draft {
  claim is_reduction_of(result, draft)
  claim every place in result.threading {
    if place != no_shaft { needs_more_than(draft, place - 1) }
  }

  claim every lift in result.lifts {
    every shaft in lift { result.threading.has(shaft) }
  }

  partition = group_ends(draft)
  lifts = List.filled_by(draft.lifts.size, pick => lift_for(draft, pick, partition.first_ends))
  proof groups_need_shafts(draft, partition)
  prove every shaft in 1..=partition.first_ends.size { partition.groups.has(shaft) } by {
    prove partition.groups[partition.first_ends[shaft - 1]] == shaft
  }

  proof pigeonhole_in_range(partition.first_ends, end => end, 0, partition.groups.size)
  Draft { threading: partition.groups, lifts, floating: draft.floating }
}

// In any draft of the same cloth, the groups' first ends are on different shafts.
proof fn groups_need_shafts(draft: Draft, partition: Partition) {
  require is_grouped(draft, partition.groups, draft.lifts.size)
  claim every shafts in 0..partition.first_ends.size { needs_more_than(draft, shafts) }
  claim every other: Draft {
    every top: Place {
      if same_cloth(draft, other) and other.fits_on(top) {
        partition.first_ends.size <= shafts_taken(other.threading, top)
      }
    }
  } by {
    shafts = partition.first_ends.map(end => Int(other.threading[end]))
    distinct_shafts_are_taken(shafts, other.threading, top)
  }

  prove every shafts in 0..partition.first_ends.size {
    every other: Draft {
      if same_cloth(draft, other) and other.fits_on(shafts) { partition.first_ends.size <= shafts }
    }
  } by {
    pigeonhole_in_range(partition.first_ends, end => other.threading[end], 1, shafts + 1)
  }
}
