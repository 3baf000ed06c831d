// Turns the chosen sales into a cutting list, which accounts for every millimetre of the slab. It
// takes nothing on trust from the code that chose them.
import ./bid { Bid }
import ./slab { Millimetres, Slab }

// A bid that has been unsealed.
pub data Offer { id: Text, buyer_id: Text, bid: Bid }

pub data Sale { offer: Offer, from_mm: Millimetres }

// A cut is one pass of the saw. It's narrower than the kerf only if the blade overhangs the slab's
// end or the cut before it. Scrap is a leftover that's too short to keep.
pub type PartKind = piece(Offer) | cut | leftover | scrap

pub data Part { from_mm: Millimetres, to_mm: Millimetres, kind: PartKind }

pub fn Part.sale(self) -> Sale? {
  if @kind is :piece(offer) { Sale { offer, from_mm: @from_mm } } else { none }
}

// Where the leftover that starts at `from_mm` ends, if there is one. Scrap doesn't count.
pub fn leftover_end(parts: [Part], from_mm: Int) -> Millimetres? {
  claim (result is not none)
    == any part in parts { part.kind is :leftover and part.from_mm == from_mm }
  claim if result is some(to_mm) {
    any part in parts {
      part.kind is :leftover and part.from_mm == from_mm and part.to_mm == to_mm
    }
  }

  parts.first_where(part => part.kind is :leftover and part.from_mm == from_mm)?.to_mm
}

// Whether these sales, in order along the slab, may all be made.
pub fn can_sell(slab: Slab, sales: [Sale]) -> Bool {
  every i, sale in sales {
    sale.offer.bid.fits(slab, sale.from_mm)
      and (i == 0 or sale.from_mm >= sales[i - 1].to_mm() + slab.kerf_mm)
      and every earlier in 0..i { sales[earlier].offer.id != sale.offer.id }
  }
}

fn Sale.to_mm(self) -> Int { @from_mm + @offer.bid.length_mm }

// Returns the slab's parts from its butt end, or none if the sales can't be made.
pub fn cutting_list(slab: Slab, sales: [Sale]) -> List<Part>? {
  claim (result is not none) == can_sell(slab, sales)
  claim if result is some(parts) { cover(parts, slab.length_mm) }
  claim if result is some(parts) {
    parts.sum(part => part.to_mm - part.from_mm) == slab.length_mm
  }

  claim if result is some(parts) {
    every part in parts { is_right(slab, part) }
  }

  claim if result is some(parts) { can_be_sawn(slab, parts) }
  claim if result is some(parts) { offers_in(parts) == sales.map(sale => sale.offer) }
  claim if result is some(parts) { all_differ(offers_in(parts)) }
  claim if result is some(parts) { wastes_no_cut(parts, parts.size) }

  if not can_sell(slab, sales) { return none }
  var parts = List<Part>(), end: Millimetres = 0
  for at, sale in sales {
    invariant parts.sum(part => part.to_mm - part.from_mm) == end
    invariant offers_in(parts) == sales[..at].map(each => each.offer)
    invariant wastes_no_cut(parts, parts.size) and (end == 0 or is_piece(parts, parts.size - 1))

    add_gap(edit parts, slab, end, sale.from_mm)
    end = sale.to_mm()
    parts.push(Part { from_mm: sale.from_mm, to_mm: end, kind: :piece(sale.offer) })
  }

  add_gap(edit parts, slab, end, slab.length_mm)
  parts
}

// Adds the unsold wood between two pieces, or between a piece and an end of the slab.
fn add_gap(edit parts: List<Part>, slab: Slab, from_mm: Millimetres, to_mm: Millimetres) {
  require from_mm <= to_mm <= slab.length_mm
  require from_mm == 0 or to_mm == slab.length_mm or to_mm - from_mm >= slab.kerf_mm
  proved require cover(parts, from_mm) and can_be_sawn(slab, parts)
  proved require every part in parts { is_right(slab, part) }
  proved require wastes_no_cut(parts, parts.size)
  proved require from_mm == 0 or is_piece(parts, parts.size - 1)
  claim wastes_no_cut(parts, if to_mm == slab.length_mm { parts.size } else { parts.size - 1 })
  claim cover(parts, to_mm) and can_be_sawn(slab, parts)
  claim parts.sum(part => part.to_mm - part.from_mm)
    == (old parts).sum(part => part.to_mm - part.from_mm) + to_mm - from_mm
  claim every part in parts { is_right(slab, part) }
  claim offers_in(parts) == offers_in(old parts)
  claim to_mm == slab.length_mm or is_sawn_after(slab, parts, parts.size)

  start = if from_mm == 0 { 0 } else { min(from_mm + slab.kerf_mm, to_mm) }
  end = if to_mm == slab.length_mm { to_mm } else { max(to_mm - slab.kerf_mm, start) }
  kind: PartKind = if end - start >= slab.min_leftover_mm { :leftover } else { :scrap }
  if from_mm < start { parts.push(Part { from_mm, to_mm: start, kind: :cut }) }
  if start < end { parts.push(Part { from_mm: start, to_mm: end, kind }) }
  if end < to_mm { parts.push(Part { from_mm: end, to_mm, kind: :cut }) }
}

// ## What a cutting list promises

// The parts run from 0 to `end`, with no gap and no overlap.
spec fn cover(parts: [Part], end: Int) -> Bool {
  end == end_of(parts, parts.size) and every i in 0..parts.size {
    parts[i].from_mm == end_of(parts, i) and parts[i].from_mm < parts[i].to_mm
  }
}

// Where the first `count` parts end.
spec fn end_of(parts: [Part], count: Int) -> Int {
  if 0 < count <= parts.size { parts[count - 1].to_mm } else { 0 }
}

spec fn is_right(slab: Slab, part: Part) -> Bool {
  length_mm = part.to_mm - part.from_mm
  match part.kind {
    :piece(offer) => length_mm == offer.bid.length_mm and offer.bid.is_honored(slab, part.from_mm)
    :cut => length_mm <= slab.kerf_mm
    :leftover => length_mm >= slab.min_leftover_mm
    :scrap => length_mm < slab.min_leftover_mm
  }
}

// There's room for the whole blade between any two pieces or leftovers.
spec fn can_be_sawn(slab: Slab, parts: [Part]) -> Bool {
  every i in 0..parts.size { parts[i].kind is :cut or is_sawn_after(slab, parts, i) }
}

// After the first `count` parts, all the wood that's among them is at least a kerf away.
spec fn is_sawn_after(slab: Slab, parts: [Part], count: Int) -> Bool {
  every i in 0..min(count, parts.size) {
    parts[i].kind is :cut or parts[i].to_mm + slab.kerf_mm <= end_of(parts, count)
  }
}

// Each cut among the first `count` parts frees a piece, so unsold wood is never sawn up.
spec fn wastes_no_cut(parts: [Part], count: Int) -> Bool {
  every i in 0..min(count, parts.size) {
    if parts[i].kind is :cut { is_piece(parts, i - 1) or is_piece(parts, i + 1) }
  }
}

spec fn is_piece(parts: [Part], at: Int) -> Bool {
  0 <= at < parts.size and parts[at].kind is :piece(_)
}

spec fn offers_in(parts: [Part]) -> [Offer] {
  parts.filter_map(part => if part.kind is :piece(offer) { some(offer) } else { none })
}

spec fn all_differ(offers: [Offer]) -> Bool {
  every i in 0..offers.size {
    every j in 0..i { offers[i].id != offers[j].id }
  }
}
