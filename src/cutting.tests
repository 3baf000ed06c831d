import ./samples { plain_bid, plain_slab }

fn sale_at(from_mm: Int, length_mm: Int) -> Sale {
  Sale {
    offer: Offer { id: "at {from_mm}", buyer_id: "ann", bid: plain_bid(length_mm, 30_000) },
    from_mm,
  }
}

// Describes the cutting list for a slab of 2000 mm, with a 4 mm kerf.
fn sawn(sales: [Sale]) -> Text {
  parts = cutting_list(plain_slab(2000), sales) else return "refused"
  words = parts.map(part => {
    kind = match part.kind {
      :piece(_) => "piece"
      :cut => "cut"
      :leftover => "leftover"
      :scrap => "scrap"
    }

    "{kind} {part.to_mm - part.from_mm}"
  })

  words.join(", ")
}

test "a slab that's kept or sold whole isn't cut" {
  expect sawn([]) == "leftover 2000"
  expect sawn([sale_at(0, 2000)]) == "piece 2000"
}

test "a leftover that's too short is scrap" {
  expect sawn([sale_at(504, 993)]) == "leftover 500, cut 4, piece 993, cut 4, scrap 499"
}

test "neighbors share a cut, and a sliver between them takes a second pass" {
  expect sawn([sale_at(0, 996), sale_at(1000, 1000)]) == "piece 996, cut 4, piece 1000"
  expect sawn([sale_at(0, 995), sale_at(1000, 1000)]) == "piece 995, cut 4, cut 1, piece 1000"
  expect sawn([sale_at(0, 991), sale_at(1000, 1000)])
    == "piece 991, cut 4, scrap 1, cut 4, piece 1000"
}

test "the blade may overhang either end" {
  expect sawn([sale_at(1, 1997)]) == "cut 1, piece 1997, cut 2"
}

test "sales that can't all be made are refused" {
  expect sawn([sale_at(0, 997), sale_at(1000, 1000)]) == "refused"
  expect sawn([sale_at(1000, 100), sale_at(0, 100)]) == "refused"
  expect sawn([sale_at(1, 2000)]) == "refused"
  expect sawn([sale_at(0, 100), sale_at(200, 100), Sale { ..sale_at(0, 100), from_mm: 400 }])
    == "refused"
}
