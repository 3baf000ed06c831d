// Whether a few pieces can all be sold from one slab at once, in any order.
import ./bid { Bid }
import ./group { max_group_size }
import ./slab { Slab }
import ./survey { Survey }

// For each subset of the bids, the latest position from which all of its pieces can still be sold,
// or none if they never can. Bit `i` of a subset stands for bid `i`.
//
// Whichever piece comes first, it's best to have the others begin as late as they can.
pub fn latest_starts(slab: Slab, survey: Survey, bids: [Bid]) -> List<Int?> {
  proved require survey.slab == slab
  require bids.size <= max_group_size
  claim result.size == 1 << bids.size
  claim every subset, latest in result { is_latest(slab, bids, subset, latest) }

  last_places = bids.map(bid => last_places_of(survey.places(bid)))

  // Each piece is followed by a kerf, which the last one doesn't need.
  var starts: List<Int?> = [slab.length_mm + slab.kerf_mm]
  for subset in 1..(1 << bids.size) {
    invariant starts.size == subset
    invariant every earlier, found in starts { is_latest(slab, bids, earlier, found) }

    var latest: Int? = none
    for i, bid in bids {
      invariant if latest is some(mm) { mm >= 0 }
      invariant every start in 0..=slab.length_mm + slab.kerf_mm {
        (latest is some(mm) and start <= mm)
          == any first in 0..i { can_lead(slab, bids, subset, first, start) }
      }

      if (subset & (1 << i)) == 0 { continue }
      limit_mm = (starts[subset - (1 << i)] else continue) - slab.kerf_mm - bid.length_mm
      if limit_mm < 0 { continue }
      from_mm = last_places[i][limit_mm] else continue
      latest = max(latest else from_mm, from_mm)
    }

    starts.push(latest)
  }

  starts
}

pub fn fit_together(slab: Slab, survey: Survey, bids: [Bid]) -> Bool {
  proved require survey.slab == slab
  require bids.size <= max_group_size
  claim result == can_sell_all(slab, bids, (1 << bids.size) - 1, 0)

  latest_starts(slab, survey, bids)[(1 << bids.size) - 1] is not none
}

// For each millimetre, the last place that's at or before it.
fn last_places_of(places: [Bool]) -> List<Int?> {
  claim result.size == places.size
  claim every mm, place in result { is_last_place(places, mm, place) }

  var found = List<Int?>(), last: Int? = none
  for mm, is_place in places {
    if is_place { last = mm }
    found.push(last)
  }

  found
}

// ## What the results mean

spec fn is_last_place(places: [Bool], limit_mm: Int, place: Int?) -> Bool {
  (place is none or (place is some(at) and 0 <= at <= limit_mm and places.get(at) == true))
    and every mm in 0..min(limit_mm + 1, places.size) {
      if places[mm] { place is some(last) and mm <= last }
    }
}

// Each bid in the subset can be given a piece from `start` on, in some order and a kerf apart.
pub spec fn can_sell_all(slab: Slab, bids: [Bid], subset: Int, start: Int) -> Bool {
  decreases max(subset, 0)

  if subset <= 0 { return true }
  any first in 0..min(bids.size, max_group_size) {
    (subset & (1 << first)) != 0 and any mm in max(start, 0)..slab.length_mm {
      bids[first].is_honored(slab, mm)
        and can_sell_all(
          slab,
          bids,
          subset - (1 << first),
          mm + bids[first].length_mm + slab.kerf_mm,
        )
    }
  }
}

// The same, with bid number `first` ahead of the others.
spec fn can_lead(slab: Slab, bids: [Bid], subset: Int, first: Int, start: Int) -> Bool {
  0 <= first < min(bids.size, max_group_size)
    and (subset & (1 << first)) != 0
    and any mm in max(start, 0)..slab.length_mm {
      bids[first].is_honored(slab, mm)
        and can_sell_all(
          slab,
          bids,
          subset - (1 << first),
          mm + bids[first].length_mm + slab.kerf_mm,
        )
    }
}

spec fn is_latest(slab: Slab, bids: [Bid], subset: Int, latest: Int?) -> Bool {
  (latest is none or (latest is some(at) and 0 <= at <= slab.length_mm + slab.kerf_mm))
    and every start in 0..=slab.length_mm + slab.kerf_mm {
      (latest is some(mm) and start <= mm) == can_sell_all(slab, bids, subset, start)
    }
}
