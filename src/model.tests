// A slow model of the best plan, which tries every piece in every place. It shares only the proved
// `Bid.fits` with the planner. Worth is in thousandths of a cent.
import ./bid { Bid }
import ./slab { Slab }

pub fn model_leftover(slab: Slab, from_mm: Int, to_mm: Int) -> Int {
  if to_mm - from_mm < slab.min_leftover_mm { return 0 }
  var worth = 0
  for mm in from_mm..to_mm {
    for stretch in slab.stretches {
      if stretch.from_mm <= mm < stretch.to_mm { worth += stretch.leftover_cents_per_m }
    }
  }

  worth
}

pub fn model_best(slab: Slab, bids: [Bid]) -> Int {
  var known = Map<(Int, Int), Int>()
  best_from(slab, bids, 0, 0, edit known)
}

// The most that the wood from `start` on can earn, without the bids whose bits are set in `sold`.
fn best_from(
  slab: Slab,
  bids: [Bid],
  start: Int,
  sold: Int,
  edit known: Map<(Int, Int), Int>,
) -> Int {
  if known.get((start, sold)) is some(worth) { return worth }
  var best = model_leftover(slab, start, slab.length_mm)
  for i, bid in bids {
    if (sold & (1 << i)) != 0 { continue }
    for from_mm in start..slab.length_mm {
      if not bid.fits(slab, from_mm) { continue }
      rest =
        best_from(slab, bids, from_mm + bid.length_mm + slab.kerf_mm, sold | (1 << i), edit known)
      best = max(
        best,
        model_leftover(slab, start, from_mm - slab.kerf_mm) + bid.price_cents * 1000 + rest,
      )
    }
  }

  known[(start, sold)] = best
  best
}
