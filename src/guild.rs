//! The guild's drafting code. guild.stet declares it to the rest of the program.

// The build generates this module from guild.stet. It has the Draft type.
mod stet;

use stet::Draft;

const NO_SHAFT: i64 = 0;

/// Says whether an end that's threaded at `place` rises in a pick.
fn rises(draft: &Draft, place: i64, pick: usize) -> bool {
    draft.lifts[pick].contains(&place)
}

/// Returns a row for each pick, which says for each end whether it lies over the weft.
pub fn drawdown(draft: &Draft) -> Vec<Vec<bool>> {
    (0..draft.lifts.len())
        .map(|pick| draft.threading.iter().map(|&place| rises(draft, place, pick)).collect())
        .collect()
}

/// Rethreads a draft onto the fewest shafts, by comparing every pair of ends.
///
/// Ends that always rise together move to the lowest shaft that any of them was on, and the gaps
/// are then closed, so the shafts keep their order. An end that never rises gets no shaft.
pub fn reduce(draft: &Draft) -> Draft {
    let cloth = drawdown(draft);

    let mut merged = draft.threading.clone();
    for end in 0..merged.len() {
        for (other, &place) in draft.threading.iter().enumerate() {
            if cloth.iter().all(|row| row[end] == row[other]) {
                merged[end] = merged[end].min(place);
            }
        }
        if cloth.iter().all(|row| !row[end]) {
            merged[end] = NO_SHAFT;
        }
    }

    let mut kept: Vec<i64> = merged.iter().copied().filter(|&place| place != NO_SHAFT).collect();
    kept.sort();
    kept.dedup();
    let renumber = |place: &i64| kept.binary_search(place).ok().map(|index| index as i64 + 1);

    Draft {
        threading: merged.iter().map(|place| renumber(place).unwrap_or(NO_SHAFT)).collect(),
        lifts: draft.lifts.iter().map(|lift| lift.iter().filter_map(renumber).collect()).collect(),
        floating: draft.floating.clone(),
    }
}
