// Slabs and bids for the other tests to use.
import ./bid { Bid }
import ./slab { Flaw, Slab, Stretch }

// A flawless slab that's 500 mm wide, with a 4 mm kerf. Its reserve is 10 cents a millimetre, and
// a leftover of at least 500 mm is worth the same.
pub fn plain_slab(length_mm: Int) -> Slab {
  stretch = Stretch {
    from_mm: 0,
    to_mm: length_mm,
    width_mm: 500,
    reserve_cents_per_m: 10_000,
    leftover_cents_per_m: 10_000,
  }

  Slab { length_mm, kerf_mm: 4, min_leftover_mm: 500, stretches: [stretch], flaws: [] }
}

// A slab that's 700 mm wide and then 450, with a knot in the middle and a crack at the far end.
pub fn flawed_slab() -> Slab {
  wide = Stretch { from_mm: 0, to_mm: 1800, width_mm: 700, reserve_cents_per_m: 40_000, leftover_cents_per_m: 30_000 }
  narrow = Stretch { from_mm: 1800, to_mm: 3000, width_mm: 450, reserve_cents_per_m: 20_001, leftover_cents_per_m: 15_000 }
  flaws: List<Flaw> = [Flaw { kind: :crack, from_mm: 2850, to_mm: 3000 }, Flaw { kind: :knot, from_mm: 1500, to_mm: 1540 }]
  Slab { length_mm: 3000, kerf_mm: 4, min_leftover_mm: 600, stretches: [wide, narrow], flaws }
}

// A bid for clear wood of any width.
pub fn plain_bid(length_mm: Int, price_cents: Int) -> Bid {
  Bid { length_mm, min_width_mm: 1, max_knots: 0, max_crack_mm: 0, price_cents }
}
