// A slab of timber, as staff measured and priced it. Positions are whole millimetres from its butt
// end, and a span runs from `from_mm` up to, but not including, `to_mm`.
part proofs/slab

import json { Json }

pub const max_length_mm = 20_000

pub type Millimetres = Int where 0 <= it <= max_length_mm
pub type Length = Int where 1 <= it <= max_length_mm
pub type Kerf = Int where 1 <= it <= 50
pub type CentsPerMetre = Int where 0 <= it <= 10_000_000

// A part of the slab that has one width and one price.
pub data Stretch {
  from_mm: Millimetres,
  to_mm: Millimetres,
  width_mm: Length,  // at its narrowest
  reserve_cents_per_m: CentsPerMetre,
  leftover_cents_per_m: CentsPerMetre,  // what it's worth to the yard in a leftover that's kept
} where from_mm < to_mm, "must end after it begins"

pub type FlawKind = knot | crack

// Flaws may overlap, and may come in any order.
pub data Flaw { kind: FlawKind, from_mm: Millimetres, to_mm: Millimetres }
  where from_mm < to_mm, "must end after it begins"

pub type Stretches = List<Stretch> where 1 <= it.size <= 500
pub type Flaws = List<Flaw> where it.size <= 500

pub data Slab {
  length_mm: Length,
  kerf_mm: Kerf,            // how much wood one pass of the saw removes
  min_leftover_mm: Length,  // A shorter leftover is scrap.
  stretches: Stretches,
  flaws: Flaws,
}
  where run_end_to_end(stretches, length_mm) and flaws.all(flaw => flaw.to_mm <= length_mm),
    "needs stretches that run from 0 to length_mm with no gap or overlap, and flaws within that"

pub Slab is Json

fn run_end_to_end(stretches: [Stretch], length_mm: Int) -> Bool {
  stretches.size > 0
    and stretches[0].from_mm == 0
    and stretches[stretches.size - 1].to_mm == length_mm
    and every i in 1..stretches.size { stretches[i].from_mm == stretches[i - 1].to_mm }
}

// The wood from `from_mm` to `to_mm` as a slab of its own, which is measured from `from_mm`.
pub fn Slab.section(self, from_mm: Millimetres, to_mm: Millimetres) -> Slab {
  require from_mm < to_mm <= @length_mm
  claim never panics
  claim result.length_mm == to_mm - from_mm
  claim result.kerf_mm == @kerf_mm and result.min_leftover_mm == @min_leftover_mm

  // Every millimetre has the width, prices and flaws that it had.
  claim every mm in from_mm..to_mm {
    terms_at(result.stretches, mm - from_mm) == terms_at(@stretches, mm)
  }

  claim every mm in from_mm..to_mm { flaws_at(result.flaws, mm - from_mm) == flaws_at(@flaws, mm) }

  // No flaw is split, joined or moved in the list, and each has the size that's left of it.
  claim result.flaws.map(flaw => (flaw.kind, flaw.to_mm - flaw.from_mm))
    == @flaws
      .filter(flaw => flaw.from_mm < to_mm and from_mm < flaw.to_mm)
      .map(flaw => (flaw.kind, min(flaw.to_mm, to_mm) - max(flaw.from_mm, from_mm)))

  proof trimmed_stretches_join_up(self, @stretches.size, from_mm, to_mm)
  stretches = @stretches.filter_map(stretch => stretch.within(from_mm, to_mm))
  flaws = @flaws.filter_map(flaw => flaw.within(from_mm, to_mm))
  prove every mm in from_mm..to_mm {
    terms_at(stretches, mm - from_mm) == terms_at(@stretches, mm)
  } by {
    trimming_keeps_terms(@stretches, from_mm, to_mm, mm)
  }

  prove every mm in from_mm..to_mm { flaws_at(flaws, mm - from_mm) == flaws_at(@flaws, mm) } by {
    trimming_keeps_flaws(@flaws, from_mm, to_mm, mm)
  }

  Slab { ..self, length_mm: to_mm - from_mm, stretches, flaws }
}

fn Stretch.within(self, from_mm: Millimetres, to_mm: Millimetres) -> Stretch? {
  (start, end) = try trimmed(@from_mm, @to_mm, from_mm, to_mm)
  Stretch { ..self, from_mm: start, to_mm: end }
}

fn Flaw.within(self, from_mm: Millimetres, to_mm: Millimetres) -> Flaw? {
  (start, end) = try trimmed(@from_mm, @to_mm, from_mm, to_mm)
  Flaw { ..self, from_mm: start, to_mm: end }
}

// Where a span lies in a section, measured from the section's start. It's none if they only touch.
fn trimmed(
  from: Millimetres,
  to: Millimetres,
  section_from: Millimetres,
  section_to: Millimetres,
) -> (Millimetres, Millimetres)? {
  (start, end) = (max(from, section_from), min(to, section_to))
  if start < end { (start - section_from, end - section_from) } else { none }
}

// The width and prices of each stretch that has this millimetre.
spec fn terms_at(stretches: [Stretch], mm: Int) -> [(Int, Int, Int)] {
  stretches
    .filter(stretch => stretch.from_mm <= mm < stretch.to_mm)
    .map(stretch => (stretch.width_mm, stretch.reserve_cents_per_m, stretch.leftover_cents_per_m))
}

spec fn flaws_at(flaws: [Flaw], mm: Int) -> [FlawKind] {
  flaws.filter(flaw => flaw.from_mm <= mm < flaw.to_mm).map(flaw => flaw.kind)
}

// Every millimetre before the end of stretch number `last` is in some stretch.
pub proof fn has_no_gap(slab: Slab, last: Int, mm: Int) {
  require 0 <= last < slab.stretches.size, 0 <= mm < slab.stretches[last].to_mm
  claim any stretch in slab.stretches { stretch.from_mm <= mm < stretch.to_mm }

  if mm < slab.stretches[last].from_mm { has_no_gap(slab, last - 1, mm) }
}

// No millimetre is in two stretches.
pub proof fn has_no_overlap(slab: Slab) {
  claim every later in 0..slab.stretches.size {
    every earlier in 0..later {
      slab.stretches[earlier].to_mm <= slab.stretches[later].from_mm
    }
  }
}
