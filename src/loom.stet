// Decides whether a draft fits a weaver's loom, and how. `prepare` reduces the draft and chooses a
// threading, and `fit` ties up any treadles and gives the verdict. They're two calls so that she
// can be told in between that the search for a tie-up may take long.
import ./draft { Count, Draft, Place, Shaft, needs_more_than, no_shaft, same_cloth, shafts_taken }
import ./reduction { is_reduction_of }
import ./heddles/fewest_shafts_proofs {
  counting_is_enough, duties_of, idle_shaft_is_saved, threading_is_a_sharing,
}
import ./heddles/sharing
import ./heddles/spreading { HeddleCount, shafts_on_duty }
import ./treadles/choose_presses { Shedding, Treadles }
import ./treadles/tie_up_and_treadling as tied { Treadling, can_give, two_footed }

pub type Heddles = plenty | on_each_shaft(Count) | by_shaft(List<HeddleCount>)

// If its treadles aren't given, it's woven from a lift plan.
pub data Loom { shafts: Count, heddles: Heddles, treadles: Treadles? = none }
  where if heddles is :by_shaft(counts) { counts.size == shafts }

pub type Verdict = fits | too_few_shafts | too_few_heddles | too_few_treadles(sheds: Size)

// Why the loom can't take the ends that a draft has on one of its shafts.
pub type Obstacle = missing(shaft: Shaft) | crowded(shaft: Shaft, ends: Int, heddles: Int)

// What's worked out before any search for a tie-up.
pub type Groundwork {
  reduced: Draft,       // her cloth on its fewest shafts
  threaded: Draft?,     // her cloth on this loom, unless it has too few shafts or heddles
  shedding: Shedding?,  // the reduced draft's, if there are treadles to tie up
}

// The new draft. If it doesn't fit, it's on the fewest shafts that any loom would need.
pub data Fitting {
  verdict: Verdict,
  draft: Draft,
  fewest_shafts: Size,           // what the cloth needs when there are plenty of heddles
  treadling: Treadling? = none,  // if it fits a loom whose treadles are given
}

// The draft needs no shaft and no heddle that the loom doesn't have.
spec fn Loom.can_weave(self, draft: Draft) -> Bool {
  draft.fits_on(@shafts) and match @heddles {
    :plenty => true
    :on_each_shaft(count) => every index in 0..@shafts { draft.ends_on(index + 1) <= count }
    :by_shaft(counts) => every index, count in counts { draft.ends_on(index + 1) <= count }
  }
}

// The loom has this shaft, with heddles for the draft's ends on it.
spec fn Loom.can_take(self, draft: Draft, shaft: Int) -> Bool {
  1 <= shaft <= @shafts and match @heddles {
    :plenty => true
    :on_each_shaft(count) => draft.ends_on(shaft) <= count
    :by_shaft(counts) => draft.ends_on(shaft) <= counts[shaft - 1]
  }
}

// This is the draft's lowest shaft that has ends, and that the loom can't take.
spec fn Loom.is_first_at_fault(self, draft: Draft, shaft: Shaft) -> Bool {
  draft.threading.has(shaft) and not @can_take(draft, shaft) and every place in draft.threading {
    if no_shaft < place < shaft { @can_take(draft, place) }
  }
}

// Her draft uses just this many shafts, and the loom can weave it as it's numbered.
spec fn Loom.can_keep(self, original: Draft, shafts: Int) -> Bool {
  @can_weave(original) and shafts_taken(original.threading, @shafts) == shafts
}

// The treadling takes no treadle and no foot that the loom doesn't have.
spec fn Loom.can_press(self, treadling: Treadling) -> Bool {
  treadles = @treadles else return true
  treadling.tie_up.size <= treadles.count
    and every press in treadling.presses { press.size <= treadles.feet }
}

// The loom can weave her cloth with this threading, and with this tie-up and treadling for it.
spec fn Loom.can_treadle(self, original: Draft, draft: Draft, treadling: Treadling) -> Bool {
  same_cloth(original, draft)
    and @can_weave(draft)
    and treadling.gives(draft.lifts)
    and @can_press(treadling)
}

// The draft has her cloth and no slips, and the loom has all that it threads and raises.
spec fn Loom.is_ready_to_weave(self, original: Draft, draft: Draft) -> Bool {
  same_cloth(original, draft)
    and draft.has_no_slips()
    and @can_weave(draft)
    and draft.lifts_within(@shafts)
}

// If the loom can weave any threading of her cloth, there's one here, and none takes fewer shafts.
spec fn Loom.is_on_fewest_shafts(self, original: Draft, threaded: Draft?) -> Bool {
  (if threaded is some(draft) { @is_ready_to_weave(original, draft) }) and every other: Draft {
    if same_cloth(original, other) and @can_weave(other) {
      threaded is some(draft) and draft.shafts_used() <= shafts_taken(other.threading, @shafts)
    }
  }
}

// Her ends stay where they are, unless the loom can't weave them there or moving saves a shaft.
spec fn Loom.only_moves_for_cause(self, original: Draft, draft: Draft) -> Bool {
  draft.threading == original.threading
    or not @can_weave(original)
    or shafts_taken(draft.threading, @shafts) < shafts_taken(original.threading, @shafts)
}

// With plenty of heddles, the draft is on shafts 1 to `fewest`, unless it has her own numbers.
spec fn Loom.has_only_her_gaps(self, original: Draft, draft: Draft, fewest: Int) -> Bool {
  @heddles is not :plenty or @can_keep(original, fewest) or draft.fits_on(fewest)
}

// Each part of the groundwork is what its own step claims.
spec fn Loom.is_groundwork_for(self, original: Draft, groundwork: Groundwork) -> Bool {
  Groundwork { reduced, threaded, shedding } = groundwork
  is_reduction_of(reduced, original)
    and @is_on_fewest_shafts(original, threaded)
    and if threaded is some(draft) {
      @only_moves_for_cause(original, draft)
        and @has_only_her_gaps(original, draft, reduced.highest_shaft())
        and (@treadles is none or shedding is some(listed) and listed.stands_for(reduced.lifts))
    }
}

// Does all the work that comes before the search for a tie-up.
pub fn Loom.prepare(self, original: Draft) -> Groundwork {
  claim terminates
  claim never panics except ["deep recursion", prelude.Slice.sum, uneven_search.running_totals]
  claim @is_groundwork_for(original, result)

  reduced = reduction.reduce(original)
  threaded = if reduced.highest_shaft() <= @shafts {
    @choose_threading(original, reduced)
  } else {
    none
  }

  // Spreading makes no difference to the treadles, and their search is quicker without it.
  shedding = if threaded is none or @treadles is none { none } else { Shedding.of(reduced) }
  Groundwork { reduced, threaded, shedding }
}

// Says whether `fit` will come to a search for a tie-up that isn't known to be quick.
pub fn Loom.may_take_long(self, groundwork: Groundwork) -> Bool {
  @treadles is some(treadles)
    and groundwork.shedding is some(shedding)
    and treadles.may_take_long(shedding)
}

// The claims here are the promises to the weaver, and cover the work of both calls.
pub fn Loom.fit(self, original: Draft, groundwork: Groundwork) -> Fitting {
  proved require @is_groundwork_for(original, groundwork)

  // She always gets an answer, unless the stack runs out or a sum overflows. That would take far
  // more shafts or treadles than any loom has.
  claim terminates
  claim never panics except ["deep recursion", prelude.Slice.sum]

  // Whether or not it fits, the new draft has her cloth, and nothing to warn of.
  claim same_cloth(original, result.draft)
  claim result.draft.has_no_slips()

  // If it fits, it takes no shaft and no heddle that she doesn't have.
  claim if result.verdict is :fits {
    @can_weave(result.draft) and result.draft.lifts_within(@shafts)
  }

  // Pressing the treadles gives her cloth, and takes no treadle or foot that she doesn't have.
  claim (result.treadling is not none) == (result.verdict is :fits and @treadles is not none)
  claim if result.treadling is some(treadling) { @can_treadle(original, result.draft, treadling) }

  // She's never refused for her shafts or heddles when some threading would do.
  claim if result.verdict is :too_few_shafts | :too_few_heddles {
    every other: Draft {
      if same_cloth(original, other) { not @can_weave(other) }
    }
  }

  // Nor for her treadles, when some threading and tie-up would. And none has fewer picks that take
  // two feet.
  claim every other: Draft {
    every rival: Treadling {
      if @treadles is not none and @can_treadle(original, other, rival) {
        result.treadling is some(treadling)
          and two_footed(treadling.presses) <= two_footed(rival.presses)
      }
    }
  }

  // A refusal blames the shafts only if no heddles would help, the heddles only if there are shafts
  // enough, and the treadles only if nothing else falls short.
  claim if result.verdict is :too_few_shafts { needs_more_than(original, @shafts) }
  claim if result.verdict is :too_few_heddles {
    @heddles is not :plenty and result.draft.fits_on(@shafts)
  }

  claim if result.verdict is :too_few_treadles(_) {
    @treadles is not none and any other: Draft { same_cloth(original, other) and @can_weave(other) }
  }

  // A draft that's refused is shown on its fewest shafts.
  claim if result.verdict is not :fits { result.draft.fits_on(result.fewest_shafts) }

  // Some threading gives the cloth on `fewest_shafts`, and none does on fewer.
  claim not needs_more_than(original, result.fewest_shafts)
  claim if result.fewest_shafts > 0 { needs_more_than(original, result.fewest_shafts - 1) }
  claim if result.verdict is :fits {
    result.fewest_shafts <= shafts_taken(result.draft.threading, @shafts)
  }

  // No threading that her loom can weave takes fewer shafts, spare ones included.
  claim if result.verdict is :fits {
    every other: Draft {
      if same_cloth(original, other) and @can_weave(other) {
        result.draft.shafts_used() <= shafts_taken(other.threading, @shafts)
      }
    }
  }

  // She's only asked to rethread if her loom can't weave hers, or that takes fewer shafts.
  claim if result.verdict is :fits { @only_moves_for_cause(original, result.draft) }

  // With plenty of heddles, only her own numbers can leave a gap.
  claim @has_only_her_gaps(original, result.draft, result.fewest_shafts)

  // Tying up the treadles never changes the threading.
  claim if result.verdict is :fits {
    groundwork.threaded is some(threaded) and result.draft.threading == threaded.threading
  }

  reduced = groundwork.reduced
  fewest_shafts = reduced.highest_shaft()
  if fewest_shafts > @shafts {
    return Fitting { verdict: :too_few_shafts, draft: reduced, fewest_shafts }
  }

  threaded = groundwork.threaded
    else return Fitting { verdict: :too_few_heddles, draft: reduced, fewest_shafts }
  treadles = @treadles else return Fitting { verdict: :fits, draft: threaded, fewest_shafts }
  shedding = groundwork.shedding else panic("`prepare` lists the sheds if there are treadles")

  // Presses that suit one threading of the cloth suit any other.
  prove every other: Draft {
    every rival: Treadling {
      if @can_treadle(original, other, rival) {
        treadles.allow(rival.presses) and can_give(rival.presses, reduced.lifts)
      }
    }
  } by {
    tied.its_own_tie_up_will_do(rival, other.lifts)
    tied.any_threading_will_do(rival.presses, other, reduced)
  }

  match treadles.plan(reduced, shedding) {
    :too_many_sheds(sheds) => Fitting {
      verdict: :too_few_treadles(sheds),
      draft: reduced,
      fewest_shafts,
    }
    :presses(presses) => {
      proof tied.any_threading_will_do(presses, reduced, threaded)
      treadling = Treadling.of(presses, threaded.lifts)
      Fitting { verdict: :fits, draft: as_treadled(threaded, treadling), fewest_shafts, treadling }
    }
  }
}

// Keeps her own threading, unless the loom can't weave it or another takes fewer shafts. Returns
// none if the loom has too few heddles for any.
fn Loom.choose_threading(self, original: Draft, reduced: Draft) -> Draft? {
  proved require is_reduction_of(reduced, original), reduced.fits_on(@shafts)
  claim @is_on_fewest_shafts(original, result)
  claim if result is some(draft) {
    @only_moves_for_cause(original, draft)
      and @has_only_her_gaps(original, draft, reduced.highest_shaft())
  }

  if @obstacle_to(original) is not none { return @rethread(original, reduced) }

  // Spreading only adds shafts, so its search isn't worth starting unless the reduction saved one.
  her_shafts = original.shafts_used()
  if reduced.highest_shaft() < her_shafts
      and @rethread(original, reduced) is some(rethreaded)
      and rethreaded.shafts_used() < her_shafts {
    return rethreaded
  }

  // A shaft that has ends but never rises could have been saved.
  prove every shaft: Shaft {
    if original.threading.has(shaft) { original.raises(shaft) }
  } by {
    if not original.raises(shaft) { idle_shaft_is_saved(original, shaft, @shafts) }
  }

  original.without_empty_lifts()
}

// Moves the reduced draft onto as few of the loom's shafts as will give every end a heddle.
fn Loom.rethread(self, original: Draft, reduced: Draft) -> Draft? {
  proved require is_reduction_of(reduced, original), reduced.fits_on(@shafts)
  claim @is_on_fewest_shafts(original, result)
  claim if @heddles is :plenty { result is some(draft) and identical(draft, reduced) }

  loads = reduced.loads()
  prove every index, load in loads { reduced.threading.has(index + 1) and load >= 1 }
  shared = match @heddles {
    :plenty => return reduced
    :on_each_shaft(heddles) => {
      prove every other: Draft {
        if same_cloth(original, other) and @can_weave(other) {
          loads.sum(load => load.ceil_div(heddles)) <= shafts_taken(other.threading, @shafts)
        }
      } by {
        counting_is_enough(other.threading, reduced.threading, loads, @shafts, heddles)
      }

      sharing.share_evenly(loads, @shafts, heddles)
    }
    :by_shaft(counts) => {
      prove every other: Draft {
        if same_cloth(original, other) and @can_weave(other) {
          sharing.is_sharing(duties_of(other.threading, reduced.threading, counts), loads, counts)
            and shafts_on_duty(duties_of(other.threading, reduced.threading, counts))
              <= shafts_taken(other.threading, @shafts)
        }
      } by {
        threading_is_a_sharing(other.threading, reduced.threading, loads, counts)
      }

      sharing.share_unevenly(loads, counts)
    }
  }

  duties = try shared
  spread = spreading.spread(reduced, duties)

  // No threading takes fewer shafts than are on duty, so this one leaves none of them empty.
  prove same_cloth(original, spread) and @can_weave(spread)
  prove shafts_on_duty(duties) <= shafts_taken(spread.threading, @shafts)
  spread
}

// The guild's code checks the new draft, so it has to have what the treadles really raise.
fn as_treadled(draft: Draft, treadling: Treadling) -> Draft {
  proved require treadling.gives(draft.lifts)
  claim result.threading == draft.threading and same_cloth(draft, result)
  claim treadling.gives(result.lifts)
  claim if draft.has_no_slips() { result.has_no_slips() }
  claim every top: Place {
    if draft.lifts_within(top) { result.lifts_within(top) }
  }

  lifts = treadling.lifts()

  // The treadles raise just what the lift plan did.
  prove every pick, lift in lifts {
    every shaft: Shaft { lift.has(shaft) == draft.lifts[pick].has(shaft) }
  }

  Draft { ..draft, lifts }
}

// Returns none if the loom has the shafts and the heddles for the draft, just as it's numbered.
pub fn Loom.obstacle_to(self, draft: Draft) -> Obstacle? {
  claim never panics
  claim (result is none) == @can_weave(draft)
  claim if result is some(:missing(shaft)) { @is_first_at_fault(draft, shaft) and shaft > @shafts }
  claim if result is some(:crowded(shaft, ends, heddles)) {
    @is_first_at_fault(draft, shaft)
      and shaft <= @shafts
      and ends == draft.ends_on(shaft)
      and ends > heddles
  }

  tallies = draft.tallies()
  for tally in tallies {
    if tally.shaft > @shafts { return :missing(tally.shaft) }
    heddles: Int = match @heddles {
      :plenty => continue
      :on_each_shaft(count) => count
      :by_shaft(counts) => counts[tally.shaft - 1]
    }

    if tally.ends > heddles { return :crowded(tally.shaft, tally.ends, heddles) }
  }

  none
}
