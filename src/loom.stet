// Decides whether a draft fits a weaver's loom, and how.
import ./draft { Draft, needs_more_than, same_cloth }
import ./reduction

pub type Count = Int where it >= 1, "has to be 1 or more"

pub data Loom { shafts: Count }

pub type Verdict = fits | too_few_shafts

// The new draft. If it doesn't fit, it's on the fewest shafts that any loom would need.
pub data Fitting { verdict: Verdict, draft: Draft }

pub fn Loom.fit(self, original: Draft) -> Fitting {
  claim same_cloth(original, result.draft)
  claim if result.verdict is :fits { result.draft.fits_on(@shafts) }
  claim if result.verdict is :too_few_shafts { needs_more_than(original, @shafts) }

  reduced = reduction.reduce(original)
  if reduced.highest_shaft() > @shafts {
    return Fitting { verdict: :too_few_shafts, draft: reduced }
  }

  Fitting { verdict: :fits, draft: reduced }
}
