// The guild's older drafting code, which is in guild.rs and runs in a sandbox.
import ./draft { Draft }

// A row for each pick, which says for each end whether it lies over the weft.
pub type Drawdown = List<List<Bool>>

pub port Guild {
  drawdown(draft: Draft) readonly -> Drawdown

  // The slow reduction, which compares every pair of ends. Only tests may call it (package.stet).
  reduce(draft: Draft) readonly -> Draft
}
