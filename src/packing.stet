// Whether a few pieces can all be sold from one slab at once, in any order.
import ./bid { Bid }
import ./slab { Slab }
import ./survey { Survey }

// For each subset of the bids, the latest position from which all of its pieces can still be sold,
// or none if they never can. Bit `i` of a subset stands for bid `i`.
//
// Whichever piece comes first, it's best to have the others begin as late as they can.
pub fn latest_starts(slab: Slab, survey: Survey, bids: [Bid]) -> List<Int?> {
  last_places = bids.map(bid => last_places_of(survey.places(bid)))

  // Each piece is followed by a kerf, which the last one doesn't need.
  var starts: List<Int?> = [slab.length_mm + slab.kerf_mm]
  for subset in 1..(1 << bids.size) {
    var latest: Int? = none
    for i, bid in bids {
      if (subset & (1 << i)) == 0 { continue }
      limit_mm = (starts[subset - (1 << i)] else continue) - slab.kerf_mm - bid.length_mm
      if limit_mm < 0 { continue }
      from_mm = last_places[i][limit_mm] else continue
      latest = max(latest else from_mm, from_mm)
    }

    starts.push(latest)
  }

  starts
}

pub fn fit_together(slab: Slab, survey: Survey, bids: [Bid]) -> Bool {
  latest_starts(slab, survey, bids)[(1 << bids.size) - 1] is not none
}

// For each millimetre, the last place that's at or before it.
fn last_places_of(places: [Bool]) -> List<Int?> {
  var found = List<Int?>(), last: Int? = none
  for mm, is_place in places {
    if is_place { last = mm }
    found.push(last)
  }

  found
}
