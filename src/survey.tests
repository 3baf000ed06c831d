import random
import ./samples { flawed_slab, tiny_bid, tiny_slab }

test "the places are just those where the bid fits" (seed: u64) {
  var rng = random.new(seed)
  slab = tiny_slab(edit rng)
  for _ in 0..20 {
    bid = tiny_bid(edit rng)
    expect Survey(slab).places(bid) == List.filled_by(slab.length_mm, mm => bid.fits(slab, mm))
  }
}

expect Survey(flawed_slab()).leftover_worth(1700, 1801) == 100 * 30_000 + 15_000
