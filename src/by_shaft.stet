// Searches for the best tie-up by tying one shaft at a time to its treadles. That's quick even if
// there are many sheds, but only if there are few treadles.
//
// Each shed needs a pair of treadles of its own, which agrees with it on the shafts that are tied
// so far. So, as in reduction.stet, each shaft splits the sheds into groups, and the pairs with
// them. It's a dead end if a group has more sheds than pairs.
import ./sheds { TieUp }
import ./tying { Answer, Pair, Task }

// These make 55 pairs, so there's a bit for each in a u64.
pub const most_treadles = 10

// One way to tie a shaft. It has a bit for each pair that then raises the shaft. The single
// treadles come first, so its low bits say which treadles the shaft is tied to.
type Choice = u64

// Has a bit for each of its sheds, and for each pair that could still make them.
data Group { sheds: u64, pairs: u64 }

// Splits the group into the part that raises a shaft, and the part that leaves it down.
fn Group.split(self, raising: u64, choice: Choice) -> (Group, Group) {
  (
    Group { sheds: @sheds & raising, pairs: @pairs & choice },
    Group { sheds: @sheds & ~raising, pairs: @pairs & ~choice },
  )
}

fn Group.has_room(self) -> Bool { @sheds.count_ones() <= @pairs.count_ones() }

data Search {
  task: Task,
  pairs: List<Pair>,
  raising: List<u64>,  // for each shaft, a bit for each shed that raises it
}

pub fn search(task: Task) -> Answer? {
  require task.treadles <= most_treadles, task.sheds.size <= 64
  claim terminates
  claim never panics except ["deep recursion", prelude.Slice.sum]
  claim task.is_settled_by(result)

  pairs = pairs_of(task.treadles)
  raising = List.filled_by(task.shafts, shaft => bits_where(task.sheds, shed => shed.row[shaft]))
  everything = Group {
    sheds: bits_where(task.sheds, _ => true),
    pairs: bits_where(pairs, _ => true),
  }

  var chosen: List<Choice?> = List.filled(task.shafts, none), best: Answer? = none
  choices = List.filled(task.shafts, all_choices(pairs, task.treadles))
  Search { task, pairs, raising }.explore([everything], choices, edit chosen, edit best)
  best
}

fn pairs_of(treadles: Size) -> List<Pair> {
  var pairs = List.filled_by(treadles, treadle => Pair { first: treadle, second: treadle })
  for second in 0..treadles {
    for first in 0..second { pairs.push(Pair { first, second }) }
  }

  pairs
}

fn bits_where<T>(items: [T], test: fn(T) -> Bool) -> u64 {
  require items.size <= 64

  var bits: u64 = 0
  for at, item in items {
    bits |= if test(item) { u64(1) <<% at } else { 0 }
  }

  bits
}

fn is_set(bits: u64, at: Size) -> Bool {
  require at < 64

  (bits >> at) & 1 == 1
}

fn all_choices(pairs: [Pair], treadles: Size) -> List<Choice> {
  var choices: List<Choice> = [0]
  for treadle in 0..treadles {
    pressing = bits_where(pairs, pair => pair.first == treadle or pair.second == treadle)
    choices += choices.map(choice => choice | pressing)
  }

  choices
}

// Tries every way to tie the shafts that are left. Each has a list of the choices that haven't been
// ruled out.
fn Search.explore(
  self,
  groups: [Group],
  choices: [List<Choice>],
  edit chosen: List<Choice?>,
  edit best: Answer?,
) {
  var narrowed = List<List<Choice>>()
  for shaft, earlier in choices {
    if chosen[shaft] is not none {
      narrowed.push([])
      continue
    }

    kept = earlier.filter(choice => @is_promising(groups, shaft, choice, best))
    if kept.is_empty() { return }
    narrowed.push(kept)
  }

  twins = @twins(chosen)
  shaft = hardest_shaft(narrowed, twins) else {
    @task.offer(@tie_up(chosen), edit best)
    return
  }

  tidy = narrowed[shaft].filter(choice => is_tidy(choice, twins))
  for choice in tidy.sorted_by(each => @fewest_two_footed(groups, shaft, each)) {
    // The best answer may have improved since the choices were narrowed.
    if not @is_promising(groups, shaft, choice, best) { continue }

    chosen[shaft] = choice
    @explore(split_all(groups, @raising[shaft], choice), narrowed, edit chosen, edit best)
    chosen[shaft] = none
  }
}

fn split_all(groups: [Group], raising: u64, choice: Choice) -> List<Group> {
  var parts = List<Group>()
  for group in groups {
    (up, down) = group.split(raising, choice)
    if up.sheds != 0 { parts.push(up) }
    if down.sheds != 0 { parts.push(down) }
  }

  parts
}

fn Search.is_promising(self, groups: [Group], shaft: Size, choice: Choice, best: Answer?) -> Bool {
  raising = @raising[shaft]
  for group in groups {
    (up, down) = group.split(raising, choice)
    if not up.has_room() or not down.has_room() { return false }
  }

  known = best else return true
  @fewest_two_footed(groups, shaft, choice) < known.two_footed
}

// If the shaft is tied that way, at least this many picks take two feet.
fn Search.fewest_two_footed(self, groups: [Group], shaft: Size, choice: Choice) -> Int {
  raising = @raising[shaft]
  groups.sum(group => {
    (up, down) = group.split(raising, choice)
    @fewest_in(up) + @fewest_in(down)
  })
}

// At best, the group's single treadles go to the sheds that have the most picks.
fn Search.fewest_in(self, group: Group) -> Int {
  singles = group.pairs & ((u64(1) << @task.treadles) - 1)
  var left = group.sheds, picks = 0
  for _ in 0..singles.count_ones() { left &= left -% 1 }

  while left != 0 {
    picks += @task.sheds[left.trailing_zeros()].picks
    left &= left - 1
  }

  picks
}

// Has a bit for each treadle that's tied just as the next one is, so far.
fn Search.twins(self, chosen: [Choice?]) -> u64 {
  var twins = ((u64(1) << @task.treadles) - 1) >> 1
  for each in chosen {
    if each is some(choice) { twins &= ~(choice ^ (choice >> 1)) }
  }

  twins
}

// Twins could trade places, so if a shaft is tied to just one of them, it may as well be the first.
fn is_tidy(choice: Choice, twins: u64) -> Bool { twins & ~choice & (choice >> 1) == 0 }

// The shaft with the fewest choices finds a dead end soonest. One that's tied already has none.
fn hardest_shaft(choices: [List<Choice>], twins: u64) -> Size? {
  shafts = List.filled_by(choices.size, at => Size(at)).filter(at => not choices[at].is_empty())
  try shafts.min_by(at => choices[at].count(choice => is_tidy(choice, twins)))
}

fn Search.tie_up(self, chosen: [Choice?]) -> TieUp {
  List.filled_by(
    @task.treadles,
    treadle => chosen.map(each => each is some(choice) and is_set(choice, treadle)),
  )
}
