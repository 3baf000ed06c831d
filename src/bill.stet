// A winner's bill for one slab. It's worked out from the cutting list, so the two can't disagree.
import ./cutting { Part }

pub data Line { bid_id: Text, from_mm: Int, to_mm: Int, price_cents: Int }
pub data Bill { lines: List<Line>, total_cents: Int }

pub fn bill_for(buyer_id: Str, parts: [Part]) -> Bill {
  claim result.lines.size == parts.count(part => is_won_by(buyer_id, part))
  claim every line in result.lines {
    any part in parts { is_won_by(buyer_id, part) and describes(line, part) }
  }

  claim every part in parts {
    if is_won_by(buyer_id, part) {
      any line in result.lines { describes(line, part) }
    }
  }

  claim result.total_cents == parts.sum(part => owed_for(buyer_id, part))

  // Nobody who lost is charged.
  claim if every part in parts { not is_won_by(buyer_id, part) } { result.total_cents == 0 }

  var lines = List<Line>(), total_cents = 0
  for part in parts {
    :piece(offer) = part.kind else continue
    if offer.buyer_id != buyer_id { continue }
    lines.push(Line {
      bid_id: offer.id,
      from_mm: part.from_mm,
      to_mm: part.to_mm,
      price_cents: offer.bid.price_cents,
    })

    total_cents += offer.bid.price_cents
  }

  Bill { lines, total_cents }
}

// The ids of those who won a piece, each once.
pub fn winners(parts: [Part]) -> List<Text> {
  // Everyone who won is billed once, and nobody else is.
  claim every buyer_id: Text {
    result.has(buyer_id) == any part in parts { is_won_by(buyer_id, part) }
  }

  claim every i in 0..result.size {
    every j in 0..i { result[i] != result[j] }
  }

  Set.of(parts.filter_map(part => part.sale()?.offer.buyer_id)).keys()
}

spec fn is_won_by(buyer_id: Str, part: Part) -> Bool {
  part.kind is :piece(offer) and offer.buyer_id == buyer_id
}

spec fn owed_for(buyer_id: Str, part: Part) -> Int {
  if part.kind is :piece(offer) and offer.buyer_id == buyer_id { offer.bid.price_cents } else { 0 }
}

spec fn describes(line: Line, part: Part) -> Bool {
  part.kind is :piece(offer)
    and line.bid_id == offer.id
    and line.price_cents == offer.bid.price_cents
    and line.from_mm == part.from_mm
    and line.to_mm == part.to_mm
}
