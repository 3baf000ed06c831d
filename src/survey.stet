// Finds all the places where a bid fits, in one pass along the slab. `Bid.fits` is the rule, but it
// looks at every stretch and flaw, which is too slow to do for each millimetre and each bid.
part proofs/survey

import ./bid { Bid, crack_mm_in, exact_reserve, is_knot_in, shared_mm }
import ./money { worth_of_cents }
import ./slab { Flaw, Slab, Stretch, has_no_gap, has_no_overlap }

// Each `_before` list is a running total, with an item for each position from 0 to the slab's
// length. The others have an item for each millimetre. Money is in thousandths of a cent.
pub type Survey {
  pub readonly slab: ProofOnly<Slab>,
  width: List<Int>,
  largest_knot: List<Int>,
  knot_starts_before: List<Int>,
  knot_ends_before: List<Int>,
  crack_before: List<Int>,
  reserve_before: List<Int>,
  leftover_before: List<Int>,
}
  claim follows_stretches(@width, @slab, stretch => stretch.width_mm)
  claim are_largest_knots(@largest_knot, @slab.flaws, @slab.length_mm)
  claim counts_knots(@knot_starts_before, @slab, knot => knot.from_mm)
  claim counts_knots(@knot_ends_before, @slab, knot => knot.to_mm - 1)
  claim adds_up_cracks(@crack_before, @slab)
  claim adds_up_rates(@reserve_before, @slab, stretch => stretch.reserve_cents_per_m)
  claim adds_up_rates(@leftover_before, @slab, stretch => stretch.leftover_cents_per_m)

pub fn Survey.new(slab: Slab) -> Survey {
  claim result.slab == slab

  Survey {
    slab: proof_only(slab),
    width: per_mm(slab, stretch => stretch.width_mm),
    largest_knot: largest_knots(slab),
    knot_starts_before: knots_before(slab, knot => knot.from_mm),
    knot_ends_before: knots_before(slab, knot => knot.to_mm - 1),
    crack_before: cracks_before(slab),
    reserve_before: worth_before(slab, stretch => stretch.reserve_cents_per_m),
    leftover_before: worth_before(slab, stretch => stretch.leftover_cents_per_m),
  }
}

fn per_mm(slab: Slab, value: fn(Stretch) -> Int) -> List<Int> {
  claim follows_stretches(result, slab, value)

  proof has_no_overlap(slab)
  var values = List<Int>()
  for at, stretch in slab.stretches {
    invariant values.size == if at == 0 { 0 } else { slab.stretches[at - 1].to_mm }

    values.grow_to(stretch.to_mm, value(stretch))
  }

  values
}

fn worth_before(slab: Slab, rate: fn(Stretch) -> Int) -> List<Int> {
  claim adds_up_rates(result, slab, rate)

  rates = per_mm(slab, rate)
  totals = running_totals(rates)
  prove every mm in 0..=slab.length_mm { totals[mm] == worth_of(slab.stretches, rate, 0, mm) } by {
    rates_add_up(slab, rate, rates, mm)
  }

  totals
}

fn largest_knots(slab: Slab) -> List<Int> {
  claim are_largest_knots(result, slab.flaws, slab.length_mm)

  var sizes = zeros(slab)
  for flaw in slab.flaws {
    if flaw.kind is not :knot { continue }
    for edit size in sizes[flaw.from_mm..flaw.to_mm] { size = max(size, flaw.to_mm - flaw.from_mm) }
  }

  sizes
}

fn knots_before(slab: Slab, position: fn(Flaw) -> Int) -> List<Int> {
  claim counts_knots(result, slab, position)

  var counts = zeros(slab)
  for at, flaw in slab.flaws {
    invariant every mm in 0..=counts.size {
      counts[..mm].sum()
        == slab.flaws[..at].count(each => each.kind is :knot and position(each) < mm)
    }

    if flaw.kind is :knot { counts[position(flaw)] += 1 }
  }

  running_totals(counts)
}

fn cracks_before(slab: Slab) -> List<Int> {
  claim adds_up_cracks(result, slab)

  var counts = zeros(slab)
  for at, flaw in slab.flaws {
    invariant every mm in 0..=counts.size {
      counts[..mm].sum() == slab.flaws[..at].sum(each => crack_mm_in(each, 0, mm))
    }

    if flaw.kind is not :crack { continue }
    for edit count in counts[flaw.from_mm..flaw.to_mm] { count += 1 }
  }

  running_totals(counts)
}

fn zeros(slab: Slab) -> List<Int> { List.filled(slab.length_mm, 0) }

fn running_totals(amounts: [Int]) -> List<Int> {
  claim result.size == amounts.size + 1
  claim every at in 0..=amounts.size { result[at] == amounts[..at].sum() }

  var totals: List<Int> = [0]
  for at, amount in amounts { totals.push(totals[at] + amount) }
  totals
}

// For each millimetre of the slab, whether the bid's piece may begin there.
pub fn Survey.places(self, bid: Bid) -> List<Bool> {
  claim result.size == @slab.length_mm
  claim every from in 0..result.size { result[from] == bid.is_honored(@slab, from) }

  var places = List.filled(@width.size, false), usable_mm = 0
  for from in reverse 0..@width.size {
    // Width and knot size can't be added up, so they're tracked by how far the good wood runs.
    invariant @is_usable_run(bid, from, usable_mm)

    is_usable = @width[from] >= bid.min_width_mm and @largest_knot[from] <= bid.max_knot_mm
    usable_mm = if is_usable { usable_mm + 1 } else { 0 }
    proof run_decides(self, bid, from, usable_mm)
    if usable_mm < bid.length_mm { continue }
    to = from + bid.length_mm
    proof totals_measure(self, from, to)
    places[from] = @knot_starts_before[to] - @knot_ends_before[from] <= bid.max_knots
      and @crack_before[to] - @crack_before[from] <= bid.max_crack_mm
      and @reserve_before[to] - @reserve_before[from] <= worth_of_cents(bid.price_cents)
  }

  places
}

// What this span would be worth in a leftover that's kept, in thousandths of a cent.
pub fn Survey.leftover_worth(self, from_mm: Int, to_mm: Int) -> Int {
  claim if from_mm <= to_mm {
    result == worth_of(@slab.stretches, stretch => stretch.leftover_cents_per_m, from_mm, to_mm)
  }

  proof worth_splits(@slab.stretches, stretch => stretch.leftover_cents_per_m, from_mm, to_mm)
  @leftover_before[to_mm] - @leftover_before[from_mm]
}

// ## What each list holds

spec fn follows_stretches(values: [Int], slab: Slab, value: fn(Stretch) -> Int) -> Bool {
  values.size == slab.length_mm and every stretch in slab.stretches {
    every mm in stretch.from_mm..min(stretch.to_mm, values.size) { values[mm] == value(stretch) }
  }
}

spec fn are_largest_knots(sizes: [Int], flaws: [Flaw], length_mm: Int) -> Bool {
  sizes.size == length_mm and every mm, size in sizes { size == largest_knot_at(flaws, mm) }
}

spec fn largest_knot_at(flaws: [Flaw], mm: Int) -> Int {
  claim every flaw in flaws {
    if is_knot_at(flaw, mm) { flaw.to_mm - flaw.from_mm <= result }
  }

  claim result == 0
    or any flaw in flaws { is_knot_at(flaw, mm) and flaw.to_mm - flaw.from_mm == result }

  last = flaws.last() else return 0
  others = largest_knot_at(flaws[..flaws.size - 1], mm)
  if is_knot_at(last, mm) { max(others, last.to_mm - last.from_mm) } else { others }
}

spec fn is_knot_at(flaw: Flaw, mm: Int) -> Bool {
  flaw.kind is :knot and flaw.from_mm <= mm < flaw.to_mm
}

spec fn counts_knots(totals: [Int], slab: Slab, position: fn(Flaw) -> Int) -> Bool {
  totals.size == slab.length_mm + 1 and every mm, total in totals {
    total == slab.flaws.count(flaw => flaw.kind is :knot and position(flaw) < mm)
  }
}

spec fn adds_up_cracks(totals: [Int], slab: Slab) -> Bool {
  totals.size == slab.length_mm + 1
    and every mm, total in totals { total == slab.flaws.sum(flaw => crack_mm_in(flaw, 0, mm)) }
}

spec fn adds_up_rates(totals: [Int], slab: Slab, rate: fn(Stretch) -> Int) -> Bool {
  totals.size == slab.length_mm + 1
    and every mm, total in totals { total == worth_of(slab.stretches, rate, 0, mm) }
}

spec fn worth_of(stretches: [Stretch], rate: fn(Stretch) -> Int, from_mm: Int, to_mm: Int) -> Int {
  stretches.sum(
    stretch => rate(stretch) * shared_mm(stretch.from_mm, stretch.to_mm, from_mm, to_mm)
  )
}

// From `from` on, just `length_mm` millimetres in a row are wide enough and have no large knot.
spec fn Survey.is_usable_run(self, bid: Bid, from: Int, length_mm: Int) -> Bool {
  length_mm >= 0
    and not @is_usable(bid, from + length_mm)
    and every mm in from..from + length_mm { @is_usable(bid, mm) }
}

spec fn Survey.is_usable(self, bid: Bid, mm: Int) -> Bool {
  0 <= mm < @width.size and @width[mm] >= bid.min_width_mm and @largest_knot[mm] <= bid.max_knot_mm
}
