// The lemmas which show that a survey's running totals agree with `Bid.fits`.
part of survey

proof fn rates_add_up(slab: Slab, rate: fn(Stretch) -> Int, rates: [Int], mm: Int) {
  require follows_stretches(rates, slab, rate), 0 <= mm <= rates.size
  claim rates[..mm].sum() == worth_of(slab.stretches, rate, 0, mm)

  if mm == 0 { return }
  rates_add_up(slab, rate, rates, mm - 1)
  has_no_overlap(slab)
  if slab.stretches.find_where(stretch => stretch.from_mm < mm <= stretch.to_mm) is some(at) {
    sum_differs_at(
      slab.stretches,
      at,
      stretch => rate(stretch) * shared_mm(stretch.from_mm, stretch.to_mm, 0, mm),
      stretch => rate(stretch) * shared_mm(stretch.from_mm, stretch.to_mm, 0, mm - 1),
    )
  }
}

proof fn run_decides(survey: Survey, bid: Bid, from: Int, usable_mm: Int) {
  require from >= 0, survey.is_usable_run(bid, from, usable_mm)

  spec to = from + bid.length_mm
  claim (usable_mm >= bid.length_mm)
    == (to <= survey.slab.length_mm
      and bid.keeps_width(survey.slab, from, to)
      and every flaw in survey.slab.flaws {
        if is_knot_in(flaw, from, to) { flaw.to_mm - flaw.from_mm <= bid.max_knot_mm }
      })

  slab = survey.slab
  if usable_mm >= bid.length_mm {
    prove every flaw in slab.flaws {
      if is_knot_in(flaw, from, to) { flaw.to_mm - flaw.from_mm <= bid.max_knot_mm }
    } by {
      prove survey.is_usable(bid, max(from, flaw.from_mm))
        and is_knot_at(flaw, max(from, flaw.from_mm))
    }
  } else if to <= slab.length_mm {
    prove survey.width[from + usable_mm] >= bid.min_width_mm
      or not bid.keeps_width_at(slab, from + usable_mm)
  }
}

proof fn totals_measure(survey: Survey, from: Int, to: Int) {
  require 0 <= from < to <= survey.slab.length_mm
  claim survey.knot_starts_before[to] - survey.knot_ends_before[from]
    == survey.slab.flaws.count(flaw => is_knot_in(flaw, from, to))
  claim survey.crack_before[to] - survey.crack_before[from]
    == survey.slab.flaws.sum(flaw => crack_mm_in(flaw, from, to))
  claim survey.reserve_before[to] - survey.reserve_before[from]
    == exact_reserve(survey.slab, from, to)

  worth_splits(survey.slab.stretches, stretch => stretch.reserve_cents_per_m, from, to)
}

proof fn worth_splits(stretches: [Stretch], rate: fn(Stretch) -> Int, from: Int, to: Int) {
  claim if 0 <= from <= to {
    worth_of(stretches, rate, 0, to)
      == worth_of(stretches, rate, 0, from) + worth_of(stretches, rate, from, to)
  }

  last = stretches.last() else return
  worth_splits(stretches[..stretches.size - 1], rate, from, to)
  prove if 0 <= from <= to {
    shared_mm(last.from_mm, last.to_mm, 0, to)
      == shared_mm(last.from_mm, last.to_mm, 0, from)
        + shared_mm(last.from_mm, last.to_mm, from, to)
  }
}
