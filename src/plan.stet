// Chooses the winning bids for a slab, and where each piece goes.
//
// That's at least as hard as the knapsack problem, so no method is always quick. The search is
// widened until it shows that nothing earns more, or until a fixed amount of work is spent. The
// clock plays no part, so the same bids and effort always get the same plan. If the yard's way by
// hand earns more than the search found, that's the plan.
import ./bound { Bound }
import ./by_hand
import ./cutting { Offer, Sale }
import ./group { Group }
import ./layouts { Graph, Layout }
import ./money { cents_rounded_up }
import ./repair { add_missed_bids, favor_better_bids, is_content }
import ./search
import ./slab { Slab }

// No other plan that breaks no group earns over `max_missed_cents` more than this one, so it's the
// best if that's 0.
pub data Plan { sales: List<Sale>, max_missed_cents: Int }

// Effort is counted in layouts looked at. Time and memory grow in step with it.
pub const full_effort = 40_000_000
pub const max_effort = 100_000_000

// Narrow searches are also run with eased tolls, to find a good layout early.
const max_eased_width = 16
const eased_percents = [50, 90]

// `offers` are in the order that they were made, which settles ties.
pub fn choose(
  slab: Slab,
  offers: [Offer],
  effort: Int = full_effort,
  groups: [Group] = [],
) -> Plan {
  // A bid that wins nothing never loses a piece that it could have had to a lower or a later one.
  claim every i, loser in offers {
    (any sale in result.sales { sale.offer == loser }) or every at, sale in result.sales {
      if loser.bid.length_mm == sale.offer.bid.length_mm
          and loser.bid.is_honored(slab, sale.from_mm)
          and every group in groups { lets_pass(group, result.sales, at, loser) } {
        sale.offer.bid.price_cents > loser.bid.price_cents
          or (sale.offer.bid.price_cents == loser.bid.price_cents and offers[..i].has(sale.offer))
      }
    }
  }

  graph = Graph(slab, offers, groups)
  ranking = graph.ranking()
  var (searched, ceiling) = search_ever_wider(graph, effort)
  add_missed_bids(graph, ranking, edit searched)

  // The layout by hand competes only now. Starting the search from it would change the search's
  // course, and could earn less in the end.
  var proposals = [searched, by_hand.lay_out(graph)]
  for edit proposal in proposals { favor_better_bids(graph, ranking, edit proposal) }

  // They're compared by exact worth, since that's what the yard gets. The search's wins a tie.
  best =
    proposals.max_by(proposal => graph.exact_worth(proposal.placements)) else panic("there are two")
  prove every item in 0..offers.size { is_content(graph, best.placements, item) }

  // What may be missed goes by the counted worth, which is what the search held up against its
  // ceiling. That's never over the exact worth, so this figure can only be too cautious.
  Plan {
    sales: best.placements.map(each => Sale { offer: offers[each.item], from_mm: each.from_mm }),
    max_missed_cents: cents_rounded_up(ceiling - best.counted_worth),
  }
}

// Returns the best layout that was found, and a worth that no layout is over.
fn search_ever_wider(graph: Graph, effort: Int) -> (Layout, Int) {
  var best = graph.layout_of([]), bound = Bound(graph)
  var ceiling = bound.hope(0), width = 1
  while best.counted_worth < ceiling {
    bound.tighten(graph, best.counted_worth, effort)
    if width <= max_eased_width {
      for percent in eased_percents {
        best = search.run(graph, bound.eased(graph, percent), best, width, effort / 8).best
      }
    }

    found = search.run(graph, bound, best, width, effort)
    best = found.best
    ceiling = min(ceiling, min(found.ceiling, bound.hope(0)))
    if found.ran_out { break }
    width *= 4
  }

  (best, ceiling)
}

// Handing just the piece of sale number `at` to the loser would leave this group unbroken.
spec fn lets_pass(group: Group, sales: [Sale], at: Int, loser: Offer) -> Bool {
  match group.kind {
    :all_or_none => every i, sale in sales {
      if i == at {
        not group.bid_ids.has(loser.id) and not group.bid_ids.has(sale.offer.id)
      }
    }
    :at_most_one => every i, sale in sales {
      if i != at {
        not group.bid_ids.has(loser.id) or not group.bid_ids.has(sale.offer.id)
      }
    }
  }
}
