import random
import ./model { can_all_be_sold }
import ./samples { flawed_slab, plain_bid, plain_slab, tiny_bids, tiny_slab }

fn fit(slab: Slab, bids: [Bid]) -> Bool { fit_together(slab, Survey(slab), bids) }

test "pieces need a kerf between them, and none at the ends" {
  expect fit(plain_slab(3000), [plain_bid(1498, 60_000), plain_bid(1498, 60_000)])
  expect not fit(plain_slab(3000), [plain_bid(1498, 60_000), plain_bid(1499, 60_000)])
}

test "pieces may come in any order, but each has to meet its own reserve where it lies" {
  (wide, cheap) = (Bid { ..plain_bid(1500, 90_000), min_width_mm: 700 }, plain_bid(1000, 20_001))
  expect fit(flawed_slab(), each([wide, cheap], [cheap, wide]))
  expect not fit(flawed_slab(), [cheap, cheap])
  expect fit(flawed_slab(), [cheap, plain_bid(1000, 40_000)])
}

test "each subset's latest start is the last that an exhaustive search can sell it from" {
  set_time_limit(120s)
  var fitting = 0
  for seed in 0..600 {
    var rng = random.new(u64(seed))
    (slab, bids) = (tiny_slab(edit rng), tiny_bids(edit rng))
    starts = latest_starts(slab, Survey(slab), bids)
    for subset in 1..(1 << bids.size) {
      if starts[subset] is some(mm) { expect can_all_be_sold(slab, bids, subset, mm) }
      expect not can_all_be_sold(slab, bids, subset, (starts[subset] else -1) + 1)
    }

    expect fit(slab, bids) == can_all_be_sold(slab, bids, (1 << bids.size) - 1, 0)
    if bids.size >= 2 and fit(slab, bids) { fitting += 1 }
  }

  expect fitting > 30
}
