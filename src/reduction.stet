// Finds the fewest shafts for a cloth, by partition refinement.
//
// Two ends can share a shaft exactly if they rise in the same picks. So all the ends start in one
// group, and each pick splits every group into the ends that rise and those that stay down. The
// groups that are left at the end are the shafts.
import ./draft { Draft, Place, Shaft, no_shaft }

// The ends, grouped by what they've done in the picks so far. Those that haven't risen yet are in
// the group `no_shaft`. The other groups are numbered from 1, in the order of their first ends.
type Partition {
  groups: List<Place>,     // for each end
  first_ends: List<Size>,  // for each group from 1 on
}

// Splits each group in two, by which of its ends rise in a pick. An empty half gets no number.
fn Partition.split(self, rises: [Bool]) -> Partition {
  var groups = List<Place>(), first_ends = List<Size>()
  var numbers: List<Place?> = List.filled(2 * (@first_ends.size + 1), none)
  numbers[half_of(no_shaft, false)] = no_shaft

  for end, group in @groups {
    half = half_of(group, rises[end])
    if numbers[half] is some(number) {
      groups.push(number)
    } else {
      first_ends.push(end)
      numbers[half] = first_ends.size
      groups.push(first_ends.size)
    }
  }

  Partition { groups, first_ends }
}

// Gives each half of each group an index of its own.
fn half_of(group: Place, rises: Bool) -> Size {
  2 * group + if rises { 1 } else { 0 }
}

fn group_ends(draft: Draft) -> Partition {
  ends = draft.threading.size
  var partition = Partition { groups: List.filled(ends, no_shaft), first_ends: [] }
  for pick in 0..draft.lifts.size {
    partition = partition.split(List.filled_by(ends, end => draft.is_up(end, pick)))
  }

  partition
}

// A shaft rises in the picks in which its first end did.
fn lift_for(draft: Draft, pick: Size, first_ends: [Size]) -> Set<Shaft> {
  var lift = Set<Shaft>()
  for index, end in first_ends {
    if draft.is_up(end, pick) { lift.add(index + 1) }
  }

  lift
}

// Rethreads a draft onto the fewest shafts. They're numbered from 1, in the order that they first
// appear in the threading.
pub fn reduce(draft: Draft) -> Draft {
  partition = group_ends(draft)
  lifts = List.filled_by(draft.lifts.size, pick => lift_for(draft, pick, partition.first_ends))
  Draft { threading: partition.groups, lifts }
}
