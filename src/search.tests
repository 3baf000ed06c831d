import ./cutting { Offer }
import ./group { Group }
import ./samples { plain_bid, plain_slab }
import ./slab { Flaw, Slab }

// Effort is what limits the search's memory, so once it's spent, little more may be stored.
test "a narrow search stores no sets for groups that it's too late to begin" {
  slab = Slab { ..plain_slab(400), flaws: [Flaw { kind: :knot, from_mm: 200, to_mm: 400 }] }
  offers = List.filled_by(1000, i => Offer {
    id: "{i}",
    buyer_id: "ann",
    bid: plain_bid(if i % 2 == 0 { 1 + i % 37 } else { 150 }, 2000 + i),
  })

  groups =
    List.filled_by(500, i => Group { kind: :all_or_none, bid_ids: ["{2 * i}", "{2 * i + 1}"] })
  graph = Graph(slab, offers, groups)
  bound = Bound(graph).eased(graph, 0)
  var search = Search(graph, 0, effort: 0)
  for stop in 1..=graph.last_stop() {
    before = search.sets.size
    search.reach(graph, bound, stop, 1)
    expect search.sets.size <= before + 2  // for the layout that's kept, and the one that's dropped
  }
}
