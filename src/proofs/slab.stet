// The lemmas which show that a section of a slab is a slab, with the same wood.
part of slab

// The first `count` stretches cover as much of the section as they reach, with no gap or overlap.
proof fn trimmed_stretches_join_up(
  slab: Slab,
  count: Int,
  from_mm: Millimetres,
  to_mm: Millimetres,
) {
  require from_mm < to_mm, 0 <= count <= slab.stretches.size

  spec kept = slab.stretches[..count].filter_map(stretch => stretch.within(from_mm, to_mm))
  spec reach = if count == 0 { 0 } else { Int(slab.stretches[count - 1].to_mm) }
  claim (kept.size > 0) == (reach > from_mm)
  claim if kept.size > 0 {
    kept[0].from_mm == 0 and kept[kept.size - 1].to_mm == min(reach, to_mm) - from_mm
  }

  claim every i in 1..kept.size { kept[i].from_mm == kept[i - 1].to_mm }

  if count > 0 { trimmed_stretches_join_up(slab, count - 1, from_mm, to_mm) }
}

proof fn trimming_keeps_terms(
  stretches: [Stretch],
  from_mm: Millimetres,
  to_mm: Millimetres,
  mm: Int,
) {
  require from_mm <= mm < to_mm
  claim terms_at(stretches.filter_map(stretch => stretch.within(from_mm, to_mm)), mm - from_mm)
    == terms_at(stretches, mm)

  if stretches.size > 0 {
    trimming_keeps_terms(stretches[..stretches.size - 1], from_mm, to_mm, mm)
  }
}

proof fn trimming_keeps_flaws(flaws: [Flaw], from_mm: Millimetres, to_mm: Millimetres, mm: Int) {
  require from_mm <= mm < to_mm
  claim flaws_at(flaws.filter_map(flaw => flaw.within(from_mm, to_mm)), mm - from_mm)
    == flaws_at(flaws, mm)

  if flaws.size > 0 {
    trimming_keeps_flaws(flaws[..flaws.size - 1], from_mm, to_mm, mm)
  }
}
