import ./cutting { Offer }
import ./samples { plain_bid }

fn sales_to(bid_ids: [Str]) -> List<Sale> {
  bid_ids.map(id => Sale { offer: Offer { id, buyer_id: "ann", bid: plain_bid(1, 1) }, from_mm: 0 })
}

test "all or none of a group win, or at most one, whatever else is sold" {
  own = ["c", "a", "b"][..each(0..=3)]
  sales = sales_to(["x", "y"][..each(0..=2)]) + sales_to(own)
  expect Group { kind: :all_or_none, bid_ids: ["a", "b", "c"] }.allows(sales) == (own.size is 0 | 3)
  expect Group { kind: :at_most_one, bid_ids: ["a", "b", "c"] }.allows(sales) == (own.size <= 1)
}
