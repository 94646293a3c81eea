// Proves that the search by shaft leaves out no tie-up that's better than those it tries. Nothing
// here runs.
part of by_shaft

spec fn is_below(set: Bits, count: Int) -> Bool {
  every at in 0..capacity {
    if set.holds(at) { at < count }
  }
}

// The list has every pair, and begins with the single treadles.
spec fn are_pairs(pairs: [Pair], treadles: Size) -> Bool {
  treadles <= pairs.size <= capacity
    and (every pair in pairs { pair.first < treadles and pair.second < treadles })
    and (every at in 0..treadles { pairs[at].first == at and pairs[at].second == at })
    and every second in 0..treadles {
      every first in 0..second + 1 {
        any pair in pairs { pair.first == first and pair.second == second }
      }
    }
}

spec fn are_columns(raising: [Bits], task: Task) -> Bool {
  raising.size == task.shafts and every shaft, column in raising {
    every at, shed in task.sheds {
      shaft < shed.row.size and column.holds(at) == shed.row[shaft]
    }
  }
}

// The choice is how the tie-up ties the shaft, but only to the treadles below `top`.
spec fn is_begun(choice: Choice, pairs: [Pair], ties: Ties, shaft: Int, top: Int) -> Bool {
  (every at in 0..64 {
    has_bit(choice.treadles, at) == (at < top and ties.has(at, shaft))
  })
    and every at, pair in pairs {
      choice.pairs.holds(at)
        == ((pair.first < top and ties.has(pair.first, shaft))
          or (pair.second < top and ties.has(pair.second, shaft)))
    }
}

// The choice is how the tie-up ties the shaft.
spec fn ShaftSearch.is_choice(self, choice: Choice, ties: Ties, shaft: Int) -> Bool {
  (every at in 0..@task.treadles { has_bit(choice.treadles, at) == ties.has(at, shaft) })
    and every at, pair in @pairs {
      choice.pairs.holds(at) == (ties.has(pair.first, shaft) or ties.has(pair.second, shaft))
    }
}

spec fn ShaftSearch.agrees(self, ties: Ties, chosen: [Choice?]) -> Bool {
  every shaft, each in chosen {
    if each is some(choice) { @is_choice(choice, ties, shaft) }
  }
}

// Each shaft that's left still has the tie-up's way among its choices.
spec fn ShaftSearch.has_choices(
  self,
  ties: Ties,
  choices: [List<Choice>],
  chosen: [Choice?],
) -> Bool {
  choices.size <= chosen.size and every shaft, listed in choices {
    chosen[shaft] is not none or any choice in listed { @is_choice(choice, ties, shaft) }
  }
}

// The tie-up only makes the group's sheds with the group's pairs.
spec fn ShaftSearch.holds(self, group: Group, ties: Ties) -> Bool {
  every shed, each in @task.sheds {
    every at, pair in @pairs {
      if group.sheds.holds(shed) and ties.make(pair.first, pair.second, each.row) {
        group.pairs.holds(at)
      }
    }
  }
}

// Counts the picks of these sheds that take one foot.
spec fn ShaftSearch.alone_in(self, sheds: Bits, ties: Ties) -> Int {
  claim result >= 0

  sheds.members().sum(shed => @task.picks_of(shed) - @task.cost_of(ties, shed))
}

spec fn ShaftSearch.alone_in_all(self, groups: [Group], ties: Ties) -> Int {
  groups.sum(group => @alone_in(group.sheds, ties))
}

// Each group holds, and they leave out no pick that takes one foot.
spec fn ShaftSearch.are_groups(self, groups: [Group], ties: Ties) -> Bool {
  (every group in groups { @holds(group, ties) })
    and @picks - ties.cost(@task.sheds) <= @alone_in_all(groups, ties)
}

spec fn ShaftSearch.has_only_sheds(self, groups: [Group]) -> Bool {
  every group in groups { is_below(group.sheds, @task.sheds.size) }
}

// The groups and the choices are right for any better tie-up that agrees with what's been chosen.
spec fn ShaftSearch.is_up_to_date(
  self,
  groups: [Group],
  choices: [List<Choice>],
  chosen: [Choice?],
  best: Answer?,
) -> Bool {
  choices.size == @task.shafts
    and chosen.size == @task.shafts
    and @has_only_sheds(groups)
    and every ties: Ties {
      if @agrees(ties, chosen) and not @task.rules_out(best, ties) {
        @are_groups(groups, ties) and @has_choices(ties, choices, chosen)
      }
    }
}

proof fn one_group_holds_all(state: ShaftSearch, group: Group, ties: Ties) {
  require every at in 0..capacity { group.sheds.holds(at) == (at < state.task.sheds.size) }
  require every at in 0..capacity { group.pairs.holds(at) == (at < state.pairs.size) }
  claim state.are_groups([group], ties)

  alone_by_bits(state, group.sheds, ties)
  prove range_list(0, capacity)
    == range_list(0, state.task.sheds.size) + range_list(state.task.sheds.size, capacity)
  sheds = range_list(0, state.task.sheds.size)
  tie_up_task.cost_adds_up(state.task, ties)
  prove state.picks == sheds.sum(at => state.task.picks_of(at))
  prove state.alone_in(group.sheds, ties)
    == sheds.sum(at => state.task.picks_of(at) - state.task.cost_of(ties, at))
}

proof fn alone_by_bits(state: ShaftSearch, sheds: Bits, ties: Ties) {
  claim state.alone_in(sheds, ties) == range_list(0, capacity).sum(at => if sheds.holds(at) {
    state.task.picks_of(at) - state.task.cost_of(ties, at)
  } else {
    0
  })

  bits.members_are_in_range(sheds)
}

spec fn ShaftSearch.is_split(self, group: Group, up: Group, down: Group, ties: Ties) -> Bool {
  @holds(up, ties)
    and @holds(down, ties)
    and @alone_in(up.sheds, ties) + @alone_in(down.sheds, ties) == @alone_in(group.sheds, ties)
}

proof fn parts_hold(state: ShaftSearch, group: Group, shaft: Size, choice: Choice, ties: Ties) {
  require shaft < state.task.shafts, state.holds(group, ties), state.is_choice(choice, ties, shaft)

  spec up = group.up(state.raising[shaft], choice)
  spec down = group.down(state.raising[shaft], choice)
  claim state.is_split(group, up, down, ties)

  prove state.holds(up, ties) and state.holds(down, ties)
  alone_by_bits(state, group.sheds, ties)
  alone_by_bits(state, up.sheds, ties)
  alone_by_bits(state, down.sheds, ties)
}

spec fn index_of(pairs: [Pair], first: Int, second: Int) -> Int {
  claim if any pair in pairs { pair.first == first and pair.second == second } {
    0 <= result < pairs.size and pairs[result].first == first and pairs[result].second == second
  }

  pairs.find_where(pair => pair.first == first and pair.second == second) else 0
}

// Returns the index of the pair that makes the shed.
spec fn ShaftSearch.place_of(self, shed: Int, ties: Ties) -> Int {
  index_of(@pairs, @task.pair_of(ties, shed).0, @task.pair_of(ties, shed).1)
}

proof fn sheds_take_a_pair_each(state: ShaftSearch, group: Group, ties: Ties) {
  require state.task.is_met_by(ties),
    state.holds(group, ties),
    is_below(group.sheds, state.task.sheds.size)
  claim group.has_room()

  tie_up_task.pairs_differ(state.task, ties)
  prove every shed in 0..state.task.sheds.size {
    state.pairs.get(state.place_of(shed, ties)) is some(pair)
      and pair.first == state.task.pair_of(ties, shed).0
      and pair.second == state.task.pair_of(ties, shed).1
  } by {
    (first, second) = state.task.pair_of(ties, shed)
    prove 0 <= first <= second < state.task.treadles
    prove any pair in state.pairs { pair.first == first and pair.second == second }
  }

  pigeonhole(group.sheds.members(), shed => state.place_of(shed, ties), group.pairs.members())
}

proof fn singles_run_out(state: ShaftSearch, group: Group, singles: u64, ties: Ties) {
  require state.task.is_met_by(ties),
    state.holds(group, ties),
    is_below(group.sheds, state.task.sheds.size)
  require every at in 0..state.task.treadles {
    if group.pairs.holds(at) { has_bit(singles, at) }
  }

  claim group.sheds.members().count(shed => state.task.is_alone(ties, shed)) <= singles.count_ones()

  prove every shed in group.sheds.members() {
    if state.task.is_alone(ties, shed) { has_bit(singles, state.task.pair_of(ties, shed).0) }
  }

  tie_up_task.treadles_run_out(state.task, ties, group.sheds.members(), bits.ones_of(singles))
}

proof fn same_ties_are_as_good(task: Task, other: Ties, ties: Ties) {
  require task.is_met_by(ties), other.rows.size == task.treadles
  require every treadle in 0..task.treadles {
    every shaft in 0..task.shafts { other.has(treadle, shaft) == ties.has(treadle, shaft) }
  }

  claim task.is_as_good(other, ties)

  prove every shed in task.sheds {
    every first in 0..task.treadles {
      every second in 0..task.treadles {
        if ties.make(first, second, shed.row) { other.make(first, second, shed.row) }
      }
    }
  }
}

spec fn are_twins(twins: u64, chosen: [Choice?], treadles: Int) -> Bool {
  every at in 0..64 {
    if has_bit(twins, at) {
      at + 1 < treadles and every each in chosen {
        if each is some(choice) {
          has_bit(choice.treadles, at) == has_bit(choice.treadles, at + 1)
        }
      }
    }
  }
}

// The shaft is tied to the second of two twins, and not to the first.
spec fn is_untidy(ties: Ties, shaft: Int, twins: u64, at: Int) -> Bool {
  has_bit(twins, at) and not ties.has(at, shaft) and ties.has(at + 1, shaft)
}

spec fn is_tidy_at(ties: Ties, shaft: Int, twins: u64) -> Bool {
  every at in 0..64 { not is_untidy(ties, shaft, twins, at) }
}

proof fn tidy_ties_give_tidy_choice(
  state: ShaftSearch,
  choice: Choice,
  twins: u64,
  ties: Ties,
  shaft: Int,
) {
  require every at in 0..64 {
    if has_bit(twins, at) { at + 1 < state.task.treadles }
  }

  require state.is_choice(choice, ties, shaft), is_tidy_at(ties, shaft, twins)
  claim is_tidy(choice, twins)
}

// Adds up the numbers of the treadles below `top` that the shaft is tied to. Tidying lowers it.
spec fn lateness(ties: Ties, shaft: Int, top: Int) -> Int {
  claim result >= 0

  if top <= 0 { return 0 }
  lateness(ties, shaft, top - 1) + if ties.has(top - 1, shaft) { top - 1 } else { 0 }
}

proof fn tidying_lowers_lateness(ties: Ties, shaft: Int, at: Int, top: Int) {
  require 0 <= at, at + 1 < ties.rows.size, not ties.has(at, shaft), ties.has(at + 1, shaft)
  claim lateness(swapped(ties, at, at + 1), shaft, top)
    == lateness(ties, shaft, top) + if top <= at { 0 } else if top == at + 1 { at } else { -1 }

  if top > 0 { tidying_lowers_lateness(ties, shaft, at, top - 1) }
}

// Twins can trade places until the shaft's ties are tidy.
proof fn twins_are_alike(
  state: ShaftSearch,
  chosen: [Choice?],
  shaft: Int,
  twins: u64,
  best: Answer?,
  ties: Ties,
) {
  require are_twins(twins, chosen, state.task.treadles),
    state.task.is_met_by(ties),
    state.agrees(ties, chosen)
  require every other: Ties {
    if state.agrees(other, chosen) and is_tidy_at(other, shaft, twins) {
      state.task.rules_out(best, other)
    }
  }

  claim state.task.rules_out(best, ties)
  decreases lateness(ties, shaft, state.task.treadles)

  if range_list(0, 64).find_where(at => is_untidy(ties, shaft, twins, at)) is some(untidy) {
    tidying_lowers_lateness(ties, shaft, untidy, state.task.treadles)
    tie_up_task.swap_is_as_good(state.task, ties, untidy, untidy + 1)
    twins_are_alike(state, chosen, shaft, twins, best, swapped(ties, untidy, untidy + 1))
  } else {
    prove is_tidy_at(ties, shaft, twins)
  }
}
