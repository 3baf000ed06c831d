// What a buyer asks for, and whether a part of a slab may be sold to them.
import json { Json }
import ./money { cents_rounded_up }
import ./slab { Flaw, Length, Millimetres, Slab, has_no_gap, max_length_mm }

pub const max_price_cents = 1_000_000_000
pub const max_bids_per_slab = 1000

// Cracks that run side by side add up, so there can be far more crack than slab.
const max_total_crack_mm = 10_000_000

pub type Price = Int where 1 <= it <= max_price_cents
pub type CrackTotal = Int where 0 <= it <= max_total_crack_mm

pub data Bid {
  length_mm: Length,
  min_width_mm: Length,
  max_knots: u16,                            // A knot counts if any of it is in the piece.
  max_knot_mm: Millimetres = max_length_mm,  // the whole knot's size, along the slab
  max_crack_mm: CrackTotal,                  // how much crack may be in the piece, in all
  price_cents: Price,
}

pub Bid is Json

// Whether the piece that begins at `from_mm` may be sold for this bid. Every sale has to pass this.
pub fn Bid.fits(self, slab: Slab, from_mm: Millimetres) -> Bool {
  claim result == @is_honored(slab, from_mm)

  to_mm = from_mm + @length_mm
  if to_mm > slab.length_mm { return false }
  @is_wide_enough(slab, from_mm, to_mm)
    and @tolerates_flaws(slab, from_mm, to_mm)
    and @price_cents >= reserve_cents(slab, from_mm, to_mm)
}

fn Bid.is_wide_enough(self, slab: Slab, from_mm: Millimetres, to_mm: Millimetres) -> Bool {
  claim result == @keeps_width(slab, from_mm, to_mm)

  for stretch in slab.stretches {
    if overlap(stretch.from_mm, stretch.to_mm, from_mm, to_mm) == 0 { continue }
    if stretch.width_mm < @min_width_mm {
      prove not @keeps_width_at(slab, max(stretch.from_mm, from_mm))
      return false
    }
  }

  true
}

fn Bid.tolerates_flaws(self, slab: Slab, from_mm: Millimetres, to_mm: Millimetres) -> Bool {
  claim result == @keeps_flaw_limits(slab, from_mm, to_mm)

  var knots = 0, crack_mm = 0, has_large_knot = false
  for at, flaw in slab.flaws {
    invariant crack_mm == slab.flaws[..at].sum(each => crack_mm_in(each, from_mm, to_mm))
    invariant has_large_knot == any each in slab.flaws[..at] {
      is_knot_in(each, from_mm, to_mm) and each.to_mm - each.from_mm > @max_knot_mm
    }

    inside_mm = overlap(flaw.from_mm, flaw.to_mm, from_mm, to_mm)
    if inside_mm == 0 { continue }
    match flaw.kind {
      :knot => {
        knots += 1
        if flaw.to_mm - flaw.from_mm > @max_knot_mm { has_large_knot = true }
      }
      :crack => crack_mm += inside_mm
    }
  }

  knots <= @max_knots and crack_mm <= @max_crack_mm and not has_large_knot
}

// The least that the yard takes for this span, rounded up to a whole cent.
pub fn reserve_cents(slab: Slab, from_mm: Millimetres, to_mm: Millimetres) -> Int {
  claim result * 1000 - 1000 < exact_reserve(slab, from_mm, to_mm) <= result * 1000

  cents_rounded_up(slab.stretches.sum(stretch => {
    stretch.reserve_cents_per_m * overlap(stretch.from_mm, stretch.to_mm, from_mm, to_mm)
  }))
}

// How many millimetres two spans share.
pub fn overlap(
  from: Millimetres,
  to: Millimetres,
  other_from: Millimetres,
  other_to: Millimetres,
) -> Millimetres {
  claim result == shared_mm(from, to, other_from, other_to)

  max(min(to, other_to) - max(from, other_from), 0)
}

// ## The spec's rules, a millimetre at a time

pub spec fn Bid.is_honored(self, slab: Slab, from_mm: Int) -> Bool {
  to_mm = from_mm + @length_mm
  to_mm <= slab.length_mm
    and @keeps_width(slab, from_mm, to_mm)
    and @keeps_flaw_limits(slab, from_mm, to_mm)
    and @price_cents * 1000 >= exact_reserve(slab, from_mm, to_mm)
}

pub spec fn Bid.keeps_width(self, slab: Slab, from_mm: Int, to_mm: Int) -> Bool {
  every mm in from_mm..to_mm { @keeps_width_at(slab, mm) }
}

pub spec fn Bid.keeps_width_at(self, slab: Slab, mm: Int) -> Bool {
  every stretch in slab.stretches {
    if stretch.from_mm <= mm < stretch.to_mm { stretch.width_mm >= @min_width_mm }
  }
}

pub spec fn Bid.keeps_flaw_limits(self, slab: Slab, from_mm: Int, to_mm: Int) -> Bool {
  slab.flaws.count(flaw => is_knot_in(flaw, from_mm, to_mm)) <= @max_knots
    and (every flaw in slab.flaws {
      if is_knot_in(flaw, from_mm, to_mm) { flaw.to_mm - flaw.from_mm <= @max_knot_mm }
    })
    and slab.flaws.sum(flaw => crack_mm_in(flaw, from_mm, to_mm)) <= @max_crack_mm
}

pub spec fn is_knot_in(flaw: Flaw, from_mm: Int, to_mm: Int) -> Bool {
  flaw.kind is :knot and shared_mm(flaw.from_mm, flaw.to_mm, from_mm, to_mm) > 0
}

pub spec fn crack_mm_in(flaw: Flaw, from_mm: Int, to_mm: Int) -> Int {
  if flaw.kind is :crack { shared_mm(flaw.from_mm, flaw.to_mm, from_mm, to_mm) } else { 0 }
}

// In thousandths of a cent, so that nothing is rounded.
pub spec fn exact_reserve(slab: Slab, from_mm: Int, to_mm: Int) -> Int {
  slab.stretches.sum(stretch => {
    stretch.reserve_cents_per_m * shared_mm(stretch.from_mm, stretch.to_mm, from_mm, to_mm)
  })
}

pub spec fn shared_mm(from: Int, to: Int, other_from: Int, other_to: Int) -> Int {
  claim result == max(min(to, other_to) - max(from, other_from), 0)
  decreases max(to - from, 0)

  if to <= from { return 0 }
  shared_mm(from, to - 1, other_from, other_to) + Int(other_from <= to - 1 < other_to)
}

// A buyer never gets a spot that's too narrow, or one that nobody measured.
pub proof fn never_too_narrow(bid: Bid, slab: Slab, from_mm: Millimetres, mm: Int) {
  require bid.is_honored(slab, from_mm), from_mm <= mm < from_mm + bid.length_mm
  claim any stretch in slab.stretches {
    stretch.from_mm <= mm < stretch.to_mm and stretch.width_mm >= bid.min_width_mm
  }

  has_no_gap(slab, slab.stretches.size - 1, mm)
}

// A buyer who asked for clear wood never gets a millimetre of a knot or a crack.
pub proof fn clear_wood_is_clear(bid: Bid, slab: Slab, from_mm: Millimetres) {
  require bid.is_honored(slab, from_mm), bid.max_knots == 0, bid.max_crack_mm == 0
  claim every flaw in slab.flaws {
    flaw.to_mm <= from_mm or flaw.from_mm >= from_mm + bid.length_mm
  }
}

// However narrow, flawed or dear a piece is, the limits on a bid leave room to bid for it.
pub proof fn any_wood_can_be_bid_for(slab: Slab, from_mm: Millimetres, length_mm: Length) {
  require from_mm + length_mm <= slab.length_mm
  claim any bid: Bid { bid.length_mm == length_mm and bid.is_honored(slab, from_mm) }

  reserve_is_bounded(slab, slab.stretches.size, from_mm, from_mm + length_mm)
  easiest = Bid {
    length_mm,
    min_width_mm: 1,
    max_knots: u16.max_value(),
    max_crack_mm: max_total_crack_mm,
    price_cents: max_price_cents,
  }

  prove easiest.is_honored(slab, from_mm)
}

// The first `count` stretches cost no more than the highest price would for each of their
// millimetres.
proof fn reserve_is_bounded(slab: Slab, count: Int, from_mm: Int, to_mm: Int) {
  require 1 <= count <= slab.stretches.size
  claim slab.stretches[..count].sum(stretch => {
    stretch.reserve_cents_per_m * shared_mm(stretch.from_mm, stretch.to_mm, from_mm, to_mm)
  }) <= max_price_cents * 1000 / max_length_mm * slab.stretches[count - 1].to_mm

  if count > 1 { reserve_is_bounded(slab, count - 1, from_mm, to_mm) }
}
