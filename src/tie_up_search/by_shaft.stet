// Searches for the best tie-up by tying one shaft at a time to its treadles. That's quick even if
// there are many sheds, but only if there are few treadles.
//
// Each shed needs a pair of treadles of its own, which agrees with it on the shafts that are tied
// so far. So, as in reduction.stet, each shaft splits the sheds into groups, and the pairs with
// them. It's a dead end if a group has more sheds than pairs.
import ../treadles/sheds { TieUp, Ties, is_wide }
import ./bits { Bits, capacity }
import ./effort { Effort }
import ./tie_up_task { Answer, Pair, Task, is_no_worse, swapped }

part by_shaft_proofs

// These make 105 pairs, so there's a bit for each in a Bits. Each one more doubles the choices.
const most_treadles = 14

// One way to tie a shaft. It has a bit for each treadle that it's tied to, and for each pair that
// then raises it.
data Choice { treadles: u64, pairs: Bits }

// Has a bit for each of its sheds, and for each pair that could still make them.
data Group { sheds: Bits, pairs: Bits }

// Returns the part of the group that raises a shaft.
fn Group.up(self, raising: Bits, choice: Choice) -> Group {
  Group { sheds: @sheds.intersection(raising), pairs: @pairs.intersection(choice.pairs) }
}

fn Group.down(self, raising: Bits, choice: Choice) -> Group {
  Group { sheds: @sheds.difference(raising), pairs: @pairs.difference(choice.pairs) }
}

fn Group.has_room(self) -> Bool { @sheds.size() <= @pairs.size() }

// Counts the sheds that raise a shaft, or those that don't if they're fewer.
fn Group.smaller_part(self, raising: Bits) -> Int {
  min(@sheds.intersection(raising).size(), @sheds.difference(raising).size())
}

type ShaftSearch {
  task: Task,
  pairs: List<Pair>,
  picks: Int,           // in all the sheds
  raising: List<Bits>,  // for each shaft, a bit for each shed that raises it
}
  claim can_do(@task)
  claim are_pairs(@pairs, @task.treadles) and are_columns(@raising, @task)
  claim @picks == @task.sheds.sum(shed => shed.picks)

pub fn can_do(task: Task) -> Bool {
  task.treadles <= most_treadles and task.sheds.size <= capacity
}

// Improves on the best answer until there's no better one, or the effort is spent.
pub fn search(task: Task, edit effort: Effort, edit best: Answer?) {
  proved require task.bears_out(best)
  require can_do(task)
  claim terminates

  // This adds up the sheds' picks, as `Task.offer` does, and no type keeps that sum in range. So
  // `Slice.sum` stays: `stet prove` calls it needless, but can't prove the claim without it.
  claim never panics except ["deep recursion", prelude.Slice.sum]
  claim task.bears_out(best) and (effort.left is none) == (old effort.left is none)
  claim effort.is_spent() or task.is_settled_by(best)

  pairs = pairs_of(task.treadles)
  raising = List.filled_by(task.shafts, shaft => Bits.of(task.sheds.map(shed => shed.row[shaft])))
  state = ShaftSearch { task, pairs, picks: task.sheds.sum(shed => shed.picks), raising }
  everything = Group { sheds: Bits.below(task.sheds.size), pairs: Bits.below(pairs.size) }
  prove every ties: Ties { state.are_groups([everything], ties) } by {
    one_group_holds_all(state, everything, ties)
  }

  var chosen: List<Choice?> = List.filled(task.shafts, none)
  choices = List.filled(task.shafts, state.all_choices())
  prove every ties: Ties {
    state.agrees(ties, chosen) and state.has_choices(ties, choices, chosen)
  }

  state.explore([everything], choices, edit chosen, edit effort, edit best)
}

fn pairs_of(treadles: Size) -> List<Pair> {
  proved require treadles <= most_treadles
  claim never panics
  claim are_pairs(result, treadles)

  var pairs = List.filled_by(treadles, treadle => Pair { first: treadle, second: treadle })
  for second in 0..treadles {
    invariant 2 * (pairs.size - treadles) == second * (second - 1)

    pairs += List.filled_by(second, first => Pair { first, second })
  }

  pairs
}

fn low_bits(count: Size) -> u64 {
  require count <= 64
  claim every at in 0..64 { has_bit(result, at) == (at < count) }

  if count == 64 { u64.max_value() } else { (u64(1) << count) - 1 }
}

fn ShaftSearch.all_choices(self) -> List<Choice> {
  claim never panics
  claim every ties: Ties {
    every shaft in 0..@task.shafts {
      any choice in result { @is_choice(choice, ties, shaft) }
    }
  }

  var choices: List<Choice> = [Choice { treadles: 0, pairs: Bits.below(0) }]
  for treadle in 0..@task.treadles {
    invariant every ties: Ties {
      every shaft in 0..@task.shafts {
        any choice in choices { is_begun(choice, @pairs, ties, shaft, treadle) }
      }
    }

    pressing = Bits.of(@pairs.map(pair => pair.first == treadle or pair.second == treadle))
    more = choices.map(choice => Choice {
      treadles: choice.treadles | (u64(1) << treadle),
      pairs: choice.pairs.union(pressing),
    })

    prove every ties: Ties {
      every shaft in 0..@task.shafts {
        every at, choice in choices {
          if is_begun(choice, @pairs, ties, shaft, treadle) {
            is_begun(
              if ties.has(treadle, shaft) { more[at] } else { choice },
              @pairs,
              ties,
              shaft,
              treadle + 1,
            )
          }
        }
      }
    }

    choices += more
  }

  choices
}

// Tries every way to tie the shafts that are left. Each has a list of the choices that haven't been
// ruled out.
fn ShaftSearch.explore(
  self,
  groups: [Group],
  choices: [List<Choice>],
  edit chosen: List<Choice?>,
  edit effort: Effort,
  edit best: Answer?,
) {
  proved require @task.bears_out(best), @is_up_to_date(groups, choices, chosen, best)
  claim terminates
  claim never panics except ["deep recursion", prelude.Slice.sum]
  claim chosen == old chosen and @task.bears_out(best) and is_no_worse(best, old best)
  claim (effort.left is none) == (old effort.left is none)
  claim effort.is_spent() or every ties: Ties {
    if @agrees(ties, chosen) { @task.rules_out(best, ties) }
  }

  decreases chosen.count(each => each is none)

  // Each choice takes about one step. Changing that weight can change which tie-up is printed.
  effort.spend(choices.sum(each => each.size))
  narrowed = @narrow(groups, choices, chosen, best) else return
  twins = @twins(chosen)
  shaft = @hardest_shaft(groups, narrowed, twins) else {
    rows = @tie_up(chosen)
    @task.offer(rows, edit best)
    return
  }

  tidy = @choices_to_try(groups, shaft, narrowed[shaft], twins)
  for tried, choice in tidy {
    invariant chosen == old chosen and @task.bears_out(best) and is_no_worse(best, old best)
    invariant every ties: Ties {
      every done in tidy[..tried] {
        if @agrees(ties, old chosen) and @is_choice(done, ties, shaft) {
          @task.rules_out(best, ties)
        }
      }
    }

    // The best answer may have improved since the choices were narrowed.
    prove @is_up_to_date(groups, narrowed, chosen, best)
    if not @is_promising(groups, shaft, choice, best) { continue }

    parts = @split(groups, shaft, choice)
    chosen[shaft] = choice
    @explore(parts, narrowed, edit chosen, edit effort, edit best)
    chosen[shaft] = none
    if effort.is_spent() { return }
  }

  // That rules out every tie-up that's tidy at this shaft, and any other is as good as a tidy one.
  prove every ties: Ties {
    if @agrees(ties, chosen) and is_tidy_at(ties, shaft, twins) { @task.rules_out(best, ties) }
  }

  prove every ties: Ties {
    if @agrees(ties, chosen) and @task.is_met_by(ties) { @task.rules_out(best, ties) }
  } by {
    twins_are_alike(self, chosen, shaft, twins, best, ties)
  }
}

// Keeps each shaft's promising choices, or returns none if a shaft that's left has none.
fn ShaftSearch.narrow(
  self,
  groups: [Group],
  choices: [List<Choice>],
  chosen: [Choice?],
  best: Answer?,
) -> List<List<Choice>>? {
  proved require @is_up_to_date(groups, choices, chosen, best)
  claim never panics
  claim if result is some(narrowed) {
    @is_up_to_date(groups, narrowed, chosen, best)
      and every shaft, kept in narrowed { kept.is_empty() == (chosen[shaft] is not none) }
  }

  claim if result is none {
    every ties: Ties {
      if @agrees(ties, chosen) { @task.rules_out(best, ties) }
    }
  }

  var narrowed = List<List<Choice>>()
  for shaft, earlier in choices {
    invariant narrowed.size == shaft

    if chosen[shaft] is not none {
      narrowed.push([])
      continue
    }

    kept = @promising(groups, shaft, earlier, best)
    if kept.is_empty() { return none }
    narrowed.push(kept)
  }

  narrowed
}

fn ShaftSearch.promising(
  self,
  groups: [Group],
  shaft: Size,
  choices: [Choice],
  best: Answer?,
) -> List<Choice> {
  proved require shaft < @task.shafts, @has_only_sheds(groups)
  claim never panics
  claim every ties: Ties {
    every choice in choices {
      if @are_groups(groups, ties)
          and @is_choice(choice, ties, shaft)
          and not @task.rules_out(best, ties) {
        result.has(choice)
      }
    }
  }

  choices.filter(choice => @is_promising(groups, shaft, choice, best))
}

// The likeliest to give a good answer come first, so that it rules out more of the others.
fn ShaftSearch.choices_to_try(
  self,
  groups: [Group],
  shaft: Size,
  choices: [Choice],
  twins: u64,
) -> List<Choice> {
  proved require shaft < @task.shafts, @has_only_sheds(groups)
  proved require every at in 0..64 {
    if has_bit(twins, at) { at + 1 < @task.treadles }
  }

  claim never panics
  claim every ties: Ties {
    every choice in choices {
      if @is_choice(choice, ties, shaft) and is_tidy_at(ties, shaft, twins) { result.has(choice) }
    }
  } by {
    tidy_ties_give_tidy_choice(self, choice, twins, ties, shaft)
  }

  tidy = choices.filter(choice => is_tidy(choice, twins))
  ranked = tidy
    .map(choice => (@fewest_two_footed(groups, shaft, choice), choice))
    .sorted_by(each => (each.0, each.1.pairs))
  ranked.map(each => each.1)
}

fn ShaftSearch.split(self, groups: [Group], shaft: Size, choice: Choice) -> List<Group> {
  proved require shaft < @task.shafts, @has_only_sheds(groups)
  claim never panics
  claim @has_only_sheds(result)
  claim every ties: Ties {
    if @are_groups(groups, ties) and @is_choice(choice, ties, shaft) { @are_groups(result, ties) }
  }

  raising = @raising[shaft]
  var parts = List<Group>()
  for at, group in groups {
    invariant every ties: Ties {
      if @are_groups(groups, ties) and @is_choice(choice, ties, shaft) {
        (every each in parts { @holds(each, ties) })
          and @alone_in_all(groups[..at], ties) <= @alone_in_all(parts, ties)
      }
    }

    (up, down) = (group.up(raising, choice), group.down(raising, choice))
    prove every ties: Ties {
      if @are_groups(groups, ties) and @is_choice(choice, ties, shaft) {
        @is_split(group, up, down, ties)
      }
    } by {
      parts_hold(self, group, shaft, choice, ties)
    }

    if not up.sheds.is_empty() { parts.push(up) }
    if not down.sheds.is_empty() { parts.push(down) }
  }

  parts
}

fn ShaftSearch.is_promising(
  self,
  groups: [Group],
  shaft: Size,
  choice: Choice,
  best: Answer?,
) -> Bool {
  proved require shaft < @task.shafts, @has_only_sheds(groups)
  claim never panics
  claim every ties: Ties {
    if @are_groups(groups, ties)
        and @is_choice(choice, ties, shaft)
        and not @task.rules_out(best, ties) {
      result
    }
  }

  raising = @raising[shaft]
  for group in groups {
    (up, down) = (group.up(raising, choice), group.down(raising, choice))
    prove every ties: Ties {
      if @task.is_met_by(ties) and @are_groups(groups, ties) and @is_choice(choice, ties, shaft) {
        up.has_room() and down.has_room()
      }
    } by {
      parts_hold(self, group, shaft, choice, ties)
      sheds_take_a_pair_each(self, up, ties)
      sheds_take_a_pair_each(self, down, ties)
    }

    if not up.has_room() or not down.has_room() { return false }
  }

  known = best else return true
  @fewest_two_footed(groups, shaft, choice) < known.two_footed
}

// If the shaft is tied that way, at least this many picks take two feet.
fn ShaftSearch.fewest_two_footed(self, groups: [Group], shaft: Size, choice: Choice) -> i128 {
  proved require shaft < @task.shafts, @has_only_sheds(groups)
  claim never panics
  claim every ties: Ties {
    if @task.is_met_by(ties) and @are_groups(groups, ties) and @is_choice(choice, ties, shaft) {
      result <= ties.cost(@task.sheds)
    }
  }

  raising = @raising[shaft]
  var alone: i128 = 0
  for at, group in groups {
    invariant every ties: Ties {
      if @task.is_met_by(ties) and @are_groups(groups, ties) and @is_choice(choice, ties, shaft) {
        @alone_in_all(groups[..at], ties) <= alone
      }
    }

    (up, down) = (group.up(raising, choice), group.down(raising, choice))
    prove every ties: Ties {
      if @are_groups(groups, ties) and @is_choice(choice, ties, shaft) {
        @is_split(group, up, down, ties)
      }
    } by {
      parts_hold(self, group, shaft, choice, ties)
    }

    alone += @most_alone(up)
    alone += @most_alone(down)
  }

  @picks - alone
}

// Counts the group's picks that could take one foot. At best, its single treadles go to the sheds
// that have the most.
inline fn ShaftSearch.most_alone(self, group: Group) -> Int {
  proved require is_below(group.sheds, @task.sheds.size)
  claim never panics

  // Each shed's picks are a Size, so the sum can't overflow, here or in the caller.
  claim 0 <= result <= most_treadles * Size.largest()
  claim every ties: Ties {
    if @task.is_met_by(ties) and @holds(group, ties) { @alone_in(group.sheds, ties) <= result }
  }

  room = (group.pairs.first_word() & low_bits(@task.treadles)).count_ones()
  spec sheds = group.sheds.members()
  prove every ties: Ties {
    if @task.is_met_by(ties) and @holds(group, ties) {
      @alone_in(group.sheds, ties)
        <= sheds[..min(room, sheds.size)].sum(shed => @task.picks_of(shed))
    }
  } by {
    singles_run_out(self, group, group.pairs.first_word() & low_bits(@task.treadles), ties)
    tie_up_task.heaviest_go_alone(@task, ties, sheds, room)
  }

  var left = group.sheds, picks = 0
  for done in 0..room {
    invariant done <= sheds.size and left.members() == sheds[done..]
    invariant 0 <= picks <= done * Size.largest()
    invariant picks == sheds[..done].sum(shed => @task.picks_of(shed))

    heaviest = left.pop_lowest() else break
    picks += @task.sheds[heaviest].picks
  }

  picks
}

// Has a bit for each treadle that's tied just as the next one is, so far.
fn ShaftSearch.twins(self, chosen: [Choice?]) -> u64 {
  claim never panics
  claim are_twins(result, chosen, @task.treadles)

  var twins = low_bits(@task.treadles) >> 1
  for each in chosen {
    if each is some(choice) { twins = still_twins(twins, choice.treadles) }
  }

  twins
}

fn still_twins(twins: u64, tied: u64) -> u64 {
  claim every at in 0..64 {
    has_bit(result, at) == (has_bit(twins, at) and has_bit(tied, at) == has_bit(tied, at + 1))
  }

  twins & ~(tied ^ (tied >> 1))
}

// Twins could trade places, so if a shaft is tied to just one of them, it may as well be the first.
fn is_tidy(choice: Choice, twins: u64) -> Bool {
  twins & ~choice.treadles & (choice.treadles >> 1) == 0
}

// A shaft finds a dead end soonest if it has few choices, and splits many sheds off from their
// groups. One that's tied already has no choices.
fn ShaftSearch.hardest_shaft(self, groups: [Group], choices: [List<Choice>], twins: u64) -> Size? {
  proved require choices.size == @task.shafts
  claim never panics
  claim if result is some(shaft) { shaft < choices.size and not choices[shaft].is_empty() }
  claim if result is none {
    every each in choices { each.is_empty() }
  }

  ease = List.filled_by(choices.size, at => {
    tidy = choices[at].count(choice => is_tidy(choice, twins))
    split_off = groups.sum(group => group.smaller_part(@raising[at]))
    (choices[at].is_empty(), 100 * i128(tidy) / (i128(split_off) + 1))
  })

  shaft = try ease.find_min_by(each => each)
  if choices[shaft].is_empty() { none } else { shaft }
}

fn ShaftSearch.tie_up(self, chosen: [Choice?]) -> TieUp {
  proved require chosen.size == @task.shafts, every each in chosen { each is not none }
  claim never panics
  claim result.size == @task.treadles and is_wide(result, @task.shafts)
  claim every ties: Ties {
    if @task.is_met_by(ties) and @agrees(ties, chosen) {
      @task.is_as_good(Ties { rows: result }, ties)
    }
  } by {
    same_ties_are_as_good(@task, Ties { rows: result }, ties)
  }

  List.filled_by(
    @task.treadles,
    treadle => chosen.map(each => each is some(choice) and (choice.treadles >> treadle) & 1 == 1),
  )
}
