import ./group { Group }
import ./samples { offers_of, plain_bid, plain_slab }

test "a bid gets its piece once the other bid of its group has lost one" {
  bids = [plain_bid(500, 9000), plain_bid(300, 8000), plain_bid(300, 7000), plain_bid(500, 6000)]
  graph =
    Graph(plain_slab(804), offers_of(bids), [Group { kind: :at_most_one, bid_ids: ["0", "2"] }])
  var layout = Layout {
    placements: [Placement { item: 3, from_mm: 0 }, Placement { item: 2, from_mm: 504 }],
    counted_worth: 13_000_000,
  }

  favor_better_bids(graph, [0, 1, 2, 3], edit layout)
  expect layout.placements.map(each => each.item) == [0, 1] and layout.counted_worth == 17_000_000
}
