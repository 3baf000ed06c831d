// Slabs and bids for the other tests to use.
import random
import ./bid { Bid }
import ./cutting { Offer }
import ./group { Kind }
import ./model { ModelGroup }
import ./slab { Flaw, Slab, Stretch }

pub fn stretch(
  from_mm: Int,
  to_mm: Int,
  width_mm: Int,
  reserve_cents_per_m: Int = 40_000,
  leftover_cents_per_m: Int = 30_000,
) -> Stretch {
  Stretch { from_mm, to_mm, width_mm, reserve_cents_per_m, leftover_cents_per_m }
}

pub fn knot(from_mm: Int, to_mm: Int) -> Flaw { Flaw { kind: :knot, from_mm, to_mm } }

pub fn crack(from_mm: Int, to_mm: Int) -> Flaw { Flaw { kind: :crack, from_mm, to_mm } }

pub fn slab_of(stretches: List<Stretch>, flaws: List<Flaw> = []) -> Slab {
  length_mm = stretches[stretches.size - 1].to_mm
  Slab { length_mm, kerf_mm: 4, min_leftover_mm: 600, stretches, flaws }
}

// The slab that the yard's own examples use, which is 600 mm wide all along.
pub fn standard_slab(length_mm: Int = 3000, flaws: List<Flaw> = []) -> Slab {
  slab_of([stretch(0, length_mm, 600)], flaws)
}

// A flawless slab that's 500 mm wide, with a 4 mm kerf. Its reserve is 10 cents a millimetre, and
// a leftover of at least 500 mm is worth the same.
pub fn plain_slab(length_mm: Int) -> Slab {
  Slab { ..slab_of([stretch(0, length_mm, 500, 10_000, 10_000)]), min_leftover_mm: 500 }
}

// A slab that's 700 mm wide and then 450, with a knot in the middle and a crack at the far end.
pub fn walnut() -> Slab {
  slab_of(
    [stretch(0, 1800, 700), stretch(1800, 3000, 450, 20_000, 15_000)],
    [crack(2850, 3000), knot(1500, 1540)],
  )
}

// The walnut, with a reserve that isn't a whole number of cents a millimetre.
pub fn flawed_slab() -> Slab {
  var slab = walnut()
  slab.stretches[1].reserve_cents_per_m = 20_001
  slab
}

// A bid for clear wood of any width.
pub fn plain_bid(length_mm: Int, price_cents: Int) -> Bid {
  Bid { length_mm, min_width_mm: 1, max_knots: 0, max_crack_mm: 0, price_cents }
}

// Each offer's id is its bid's position.
pub fn offers_of(bids: [Bid]) -> List<Offer> {
  List.filled_by(bids.size, i => Offer { id: "{i}", buyer_id: "ann", bid: bids[i] })
}

// A slab of a few millimetres, so that a test can try every position. Its flaws may overlap.
pub fn tiny_slab(edit rng: random.Rng) -> Slab {
  var stretches = List<Stretch>(), flaws = List<Flaw>(), length_mm = 0
  for _ in 0..=rng.below(4) {
    to_mm = length_mm + 1 + rng.below(9)
    stretches.push(Stretch {
      from_mm: length_mm,
      to_mm,
      width_mm: 1 + rng.below(3),
      reserve_cents_per_m: 500 * rng.below(4),
      leftover_cents_per_m: 700 * rng.below(5),
    })

    length_mm = to_mm
  }

  for _ in 0..rng.below(4) {
    from_mm = rng.below(length_mm)
    to_mm = min(from_mm + 1 + rng.below(4), length_mm)
    flaws.push(Flaw { kind: if rng.below(2) == 0 { :knot } else { :crack }, from_mm, to_mm })
  }

  Slab { length_mm, kerf_mm: 1 + rng.below(3), min_leftover_mm: 1 + rng.below(7), stretches, flaws }
}

pub fn tiny_bid(edit rng: random.Rng) -> Bid {
  Bid {
    length_mm: 1 + rng.below(7),
    min_width_mm: 1 + rng.below(2),
    max_knots: u16(rng.below(3)),
    max_knot_mm: rng.below(5),
    max_crack_mm: rng.below(5),
    price_cents: 1 + rng.below(20),
  }
}

// Some of the bids are copies, or differ only in price.
pub fn tiny_bids(edit rng: random.Rng) -> List<Bid> {
  var bids = List<Bid>()
  for _ in 0..rng.below(9) {
    var bid = tiny_bid(edit rng)
    if rng.below(3) == 0 and rng.choice(bids) is some(other) {
      bid = Bid { ..other, price_cents: other.price_cents + rng.below(2) }
    }

    bids.push(bid)
  }

  bids
}

// Puts most of `count` bids in groups of both kinds, which are usually small.
pub fn tiny_groups(edit rng: random.Rng, count: Int) -> List<ModelGroup> {
  var left = List.filled_by(count, i => i), groups = List<ModelGroup>()
  rng.shuffle(edit left)
  while left.size >= 2 and rng.below(5) > 0 {
    size = 2 + rng.below(1 + rng.below(left.size - 1))
    bids = left.split_off(left.size - size).sorted()
    groups.push(ModelGroup { kind: Kind.all[rng.below(2)], bids })
  }

  groups
}
