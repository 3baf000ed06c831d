// Slabs and bids for the other tests to use.
import ./slab { Slab, Stretch }

// A flawless slab that's 500 mm wide, with a 4 mm kerf. Its reserve is 10 cents a millimetre, and
// a leftover of at least 500 mm is worth the same.
pub fn plain_slab(length_mm: Int) -> Slab {
  stretch = Stretch {
    from_mm: 0,
    to_mm: length_mm,
    width_mm: 500,
    reserve_cents_per_m: 10_000,
    leftover_cents_per_m: 10_000,
  }

  Slab { length_mm, kerf_mm: 4, min_leftover_mm: 500, stretches: [stretch], flaws: [] }
}
