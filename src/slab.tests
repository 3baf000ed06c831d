import random
import ./bid { Bid }
import ./samples { flawed_slab, tiny_bid, tiny_slab }

fn spans_of(slab: Slab) -> Text {
  stretches = slab.stretches.map(each => "{each.width_mm} wide {each.from_mm}-{each.to_mm}")
  (stretches + slab.flaws.map(each => "{each.kind} {each.from_mm}-{each.to_mm}")).join(", ")
}

test "a section's stretches and flaws are trimmed to its ends, and keep their order" {
  expect spans_of(flawed_slab().section(1520, 2900))
    == "700 wide 0-280, 450 wide 280-1380, crack 1330-1380, knot 0-20"
  expect spans_of(flawed_slab().section(1510, 1511)) == "700 wide 0-1, knot 0-1"
  expect flawed_slab().section(0, 3000) == flawed_slab()
}

test "what only touches a section's end is left out" {
  expect spans_of(flawed_slab().section(1540, 1800)) == "700 wide 0-260"
  expect spans_of(flawed_slab().section(1800, 2850)) == "450 wide 0-1050"
}

// One millimetre's width, prices and flaws.
fn wood_at(slab: Slab, mm: Int) -> (List<(Int, Int, Int)>, List<FlawKind>) {
  stretches = slab.stretches.filter(each => each.from_mm <= mm < each.to_mm)
  (
    stretches.map(each => (each.width_mm, each.reserve_cents_per_m, each.leftover_cents_per_m)),
    slab.flaws.filter(each => each.from_mm <= mm < each.to_mm).map(each => each.kind),
  )
}

test "every millimetre of every section is as it was, and suits the same bids" (seed: u64) {
  var rng = random.new(seed)
  slab = tiny_slab(edit rng)

  // A knot that's sawn through is smaller, so this bid takes knots of any size.
  bid = Bid { ..tiny_bid(edit rng), max_knot_mm: max_length_mm }
  for from_mm in 0..slab.length_mm {
    for to_mm in from_mm + 1..=slab.length_mm {
      section = slab.section(from_mm, to_mm)
      expect section.length_mm == to_mm - from_mm
      expect section.kerf_mm == slab.kerf_mm and section.min_leftover_mm == slab.min_leftover_mm
      for mm in from_mm..to_mm {
        expect wood_at(section, mm - from_mm) == wood_at(slab, mm)
        expect bid.fits(section, mm - from_mm)
          == (mm + bid.length_mm <= to_mm and bid.fits(slab, mm))
      }
    }
  }
}
