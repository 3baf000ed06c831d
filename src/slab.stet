// A slab of timber, as staff measured and priced it. Positions are whole millimetres from its butt
// end, and a span runs from `from_mm` up to, but not including, `to_mm`.
import json { Json }

pub const max_length_mm = 20_000

pub type Millimetres = Int where 0 <= it <= max_length_mm
pub type Length = Int where 1 <= it <= max_length_mm
pub type Kerf = Int where 1 <= it <= 50
pub type CentsPerMetre = Int where 0 <= it <= 10_000_000

// A part of the slab that has one width and one price.
pub data Stretch {
  from_mm: Millimetres,
  to_mm: Millimetres,
  width_mm: Length,  // at its narrowest
  reserve_cents_per_m: CentsPerMetre,
  leftover_cents_per_m: CentsPerMetre,  // what it's worth to the yard in a leftover that's kept
} where from_mm < to_mm, "must end after it begins"

pub type FlawKind = knot | crack

// Flaws may overlap, and may come in any order.
pub data Flaw { kind: FlawKind, from_mm: Millimetres, to_mm: Millimetres }
  where from_mm < to_mm, "must end after it begins"

pub type Stretches = List<Stretch> where 1 <= it.size <= 500
pub type Flaws = List<Flaw> where it.size <= 500

pub data Slab {
  length_mm: Length,
  kerf_mm: Kerf,            // how much wood one pass of the saw removes
  min_leftover_mm: Length,  // A shorter leftover is scrap.
  stretches: Stretches,
  flaws: Flaws,
}
  where run_end_to_end(stretches, length_mm) and flaws.all(flaw => flaw.to_mm <= length_mm),
    "needs stretches that run from 0 to length_mm with no gap or overlap, and flaws within that"

pub Slab is Json

fn run_end_to_end(stretches: [Stretch], length_mm: Int) -> Bool {
  stretches.size > 0
    and stretches[0].from_mm == 0
    and stretches[stretches.size - 1].to_mm == length_mm
    and every i in 1..stretches.size { stretches[i].from_mm == stretches[i - 1].to_mm }
}

// The wood from `from_mm` to `to_mm` as a slab of its own, which is measured from `from_mm`.
pub fn Slab.section(self, from_mm: Millimetres, to_mm: Millimetres) -> Slab {
  require from_mm < to_mm <= @length_mm

  stretches = @stretches.filter_map(stretch => {
    (start, end) = try trimmed(stretch.from_mm, stretch.to_mm, from_mm, to_mm)
    Stretch { ..stretch, from_mm: start, to_mm: end }
  })

  flaws = @flaws.filter_map(flaw => {
    (start, end) = try trimmed(flaw.from_mm, flaw.to_mm, from_mm, to_mm)
    Flaw { ..flaw, from_mm: start, to_mm: end }
  })

  Slab { ..self, length_mm: to_mm - from_mm, stretches, flaws }
}

// Where a span lies in a section, measured from the section's start. It's none if they only touch.
fn trimmed(
  from: Millimetres,
  to: Millimetres,
  section_from: Millimetres,
  section_to: Millimetres,
) -> (Millimetres, Millimetres)? {
  (start, end) = (max(from, section_from), min(to, section_to))
  if start < end { (start - section_from, end - section_from) } else { none }
}

// Every millimetre before the end of stretch number `last` is in some stretch.
pub proof fn has_no_gap(slab: Slab, last: Int, mm: Int) {
  require 0 <= last < slab.stretches.size, 0 <= mm < slab.stretches[last].to_mm
  claim any stretch in slab.stretches { stretch.from_mm <= mm < stretch.to_mm }

  if mm < slab.stretches[last].from_mm { has_no_gap(slab, last - 1, mm) }
}

// No millimetre is in two stretches.
pub proof fn has_no_overlap(slab: Slab) {
  claim every later in 0..slab.stretches.size {
    every earlier in 0..later {
      slab.stretches[earlier].to_mm <= slab.stretches[later].from_mm
    }
  }
}
