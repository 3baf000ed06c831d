// Finds all the places where a bid fits, in one pass along the slab. `Bid.fits` is the rule, but it
// looks at every stretch and flaw, which is too slow to do for each millimetre and each bid.
import ./bid { Bid }
import ./slab { Slab }

// Each `_before` list is a running total, with an item for each position from 0 to the slab's
// length. The others have an item for each millimetre. Money is in thousandths of a cent.
pub type Survey {
  width: List<Int>,
  largest_knot: List<Int>,
  knot_starts_before: List<Int>,
  knot_ends_before: List<Int>,
  crack_before: List<Int>,
  reserve_before: List<Int>,
  leftover_before: List<Int>,
}

pub fn Survey.new(slab: Slab) -> Survey {
  var width = zeros(slab), reserve = zeros(slab), leftover = zeros(slab)
  for stretch in slab.stretches {
    for mm in stretch.from_mm..stretch.to_mm {
      width[mm] = stretch.width_mm
      reserve[mm] = stretch.reserve_cents_per_m
      leftover[mm] = stretch.leftover_cents_per_m
    }
  }

  var largest_knot = zeros(slab)
  var knot_starts = zeros(slab)
  var knot_ends = zeros(slab)
  var cracks = zeros(slab)
  for flaw in slab.flaws {
    match flaw.kind {
      :knot => {
        knot_starts[flaw.from_mm] += 1
        knot_ends[flaw.to_mm - 1] += 1
        for edit size in largest_knot[flaw.from_mm..flaw.to_mm] {
          size = max(size, flaw.to_mm - flaw.from_mm)
        }
      }
      :crack => for edit count in cracks[flaw.from_mm..flaw.to_mm] { count += 1 }
    }
  }

  Survey {
    width,
    largest_knot,
    knot_starts_before: running_totals(knot_starts),
    knot_ends_before: running_totals(knot_ends),
    crack_before: running_totals(cracks),
    reserve_before: running_totals(reserve),
    leftover_before: running_totals(leftover),
  }
}

fn zeros(slab: Slab) -> List<Int> { List.filled(slab.length_mm, 0) }

fn running_totals(amounts: [Int]) -> List<Int> {
  var totals: List<Int> = [0]
  for at, amount in amounts { totals.push(totals[at] + amount) }
  totals
}

// For each millimetre of the slab, whether the bid's piece may begin there.
pub fn Survey.places(self, bid: Bid) -> List<Bool> {
  var places = List.filled(@width.size, false), usable_mm = 0
  for from in reverse 0..@width.size {
    is_usable = @width[from] >= bid.min_width_mm and @largest_knot[from] <= bid.max_knot_mm
    usable_mm = if is_usable { usable_mm + 1 } else { 0 }
    if usable_mm < bid.length_mm { continue }
    to = from + bid.length_mm
    places[from] = @knot_starts_before[to] - @knot_ends_before[from] <= bid.max_knots
      and @crack_before[to] - @crack_before[from] <= bid.max_crack_mm
      and @reserve_before[to] - @reserve_before[from] <= bid.price_cents * 1000
  }

  places
}

// What this span would be worth in a leftover that's kept, in thousandths of a cent.
pub fn Survey.leftover_worth(self, from_mm: Int, to_mm: Int) -> Int {
  @leftover_before[to_mm] - @leftover_before[from_mm]
}
