// Slabs and bids for the other tests to use.
import random
import ./bid { Bid }
import ./group { Kind }
import ./model { ModelGroup }
import ./slab { Flaw, Slab, Stretch }

// A flawless slab that's 500 mm wide, with a 4 mm kerf. Its reserve is 10 cents a millimetre, and
// a leftover of at least 500 mm is worth the same.
pub fn plain_slab(length_mm: Int) -> Slab {
  stretch = Stretch {
    from_mm: 0,
    to_mm: length_mm,
    width_mm: 500,
    reserve_cents_per_m: 10_000,
    leftover_cents_per_m: 10_000,
  }

  Slab { length_mm, kerf_mm: 4, min_leftover_mm: 500, stretches: [stretch], flaws: [] }
}

// A slab that's 700 mm wide and then 450, with a knot in the middle and a crack at the far end.
pub fn flawed_slab() -> Slab {
  wide = Stretch {
    from_mm: 0,
    to_mm: 1800,
    width_mm: 700,
    reserve_cents_per_m: 40_000,
    leftover_cents_per_m: 30_000,
  }

  narrow = Stretch {
    from_mm: 1800,
    to_mm: 3000,
    width_mm: 450,
    reserve_cents_per_m: 20_001,
    leftover_cents_per_m: 15_000,
  }

  flaws: List<Flaw> = [
    Flaw { kind: :crack, from_mm: 2850, to_mm: 3000 },
    Flaw { kind: :knot, from_mm: 1500, to_mm: 1540 },
  ]
  Slab { length_mm: 3000, kerf_mm: 4, min_leftover_mm: 600, stretches: [wide, narrow], flaws }
}

// A bid for clear wood of any width.
pub fn plain_bid(length_mm: Int, price_cents: Int) -> Bid {
  Bid { length_mm, min_width_mm: 1, max_knots: 0, max_crack_mm: 0, price_cents }
}

// A slab of a few millimetres, so that a test can try every position. Its flaws may overlap.
pub fn tiny_slab(edit rng: random.Rng) -> Slab {
  var stretches = List<Stretch>(), flaws = List<Flaw>(), length_mm = 0
  for _ in 0..=rng.below(4) {
    to_mm = length_mm + 1 + rng.below(9)
    stretches.push(Stretch {
      from_mm: length_mm,
      to_mm,
      width_mm: 1 + rng.below(3),
      reserve_cents_per_m: 500 * rng.below(4),
      leftover_cents_per_m: 700 * rng.below(5),
    })

    length_mm = to_mm
  }

  for _ in 0..rng.below(4) {
    from_mm = rng.below(length_mm)
    to_mm = min(from_mm + 1 + rng.below(4), length_mm)
    flaws.push(Flaw { kind: if rng.below(2) == 0 { :knot } else { :crack }, from_mm, to_mm })
  }

  Slab { length_mm, kerf_mm: 1 + rng.below(3), min_leftover_mm: 1 + rng.below(7), stretches, flaws }
}

pub fn tiny_bid(edit rng: random.Rng) -> Bid {
  Bid {
    length_mm: 1 + rng.below(7),
    min_width_mm: 1 + rng.below(2),
    max_knots: u16(rng.below(3)),
    max_knot_mm: rng.below(5),
    max_crack_mm: rng.below(5),
    price_cents: 1 + rng.below(20),
  }
}

// Some of the bids are copies, or differ only in price.
pub fn tiny_bids(edit rng: random.Rng) -> List<Bid> {
  var bids = List<Bid>()
  for _ in 0..rng.below(9) {
    var bid = tiny_bid(edit rng)
    if rng.below(3) == 0 and rng.choice(bids) is some(other) {
      bid = Bid { ..other, price_cents: other.price_cents + rng.below(2) }
    }

    bids.push(bid)
  }

  bids
}

// Puts most of `count` bids in groups of both kinds, which are usually small.
pub fn tiny_groups(edit rng: random.Rng, count: Int) -> List<ModelGroup> {
  var left = List.filled_by(count, i => i), groups = List<ModelGroup>()
  rng.shuffle(edit left)
  while left.size >= 2 and rng.below(5) > 0 {
    size = 2 + rng.below(1 + rng.below(left.size - 1))
    bids = left.split_off(left.size - size).sorted()
    groups.push(ModelGroup { kind: Kind.all[rng.below(2)], bids })
  }

  groups
}
