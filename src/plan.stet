// Chooses the winning bids for a slab, and where each piece goes.
//
// That's at least as hard as the knapsack problem, so no method is always quick. The search is
// widened until it shows that nothing earns more, or until a fixed amount of work is spent. The
// clock plays no part, so the same bids and effort always get the same plan. If the yard's way by
// hand earns more than the search found, that's the plan.
import ./bound { Bound }
import ./by_hand
import ./cutting { Offer, Sale }
import ./group { Group, Kind }
import ./layouts { Gap, Graph, Item, Layout, Placement, ranks_above }
import ./money { cents_rounded_up }
import ./search
import ./slab { Slab }

// No other plan that breaks no group earns over `max_missed_cents` more than this one, so it's the
// best if that's 0.
pub data Plan { sales: List<Sale>, max_missed_cents: Int }

// Effort is counted in layouts looked at. Time and memory grow in step with it.
pub const full_effort = 40_000_000
pub const max_effort = 100_000_000

// Narrow searches are also run with eased tolls, to find a good layout early.
const max_eased_width = 16
const eased_percents = [50, 90]

// `offers` are in the order that they were made, which settles ties.
pub fn choose(
  slab: Slab,
  offers: [Offer],
  effort: Int = full_effort,
  groups: [Group] = [],
) -> Plan {
  // A bid that wins nothing never loses a piece that it could have had to a lower or a later one.
  claim every i, loser in offers {
    (any sale in result.sales { sale.offer == loser }) or every at, sale in result.sales {
      if loser.bid.length_mm == sale.offer.bid.length_mm
          and loser.bid.is_honored(slab, sale.from_mm)
          and every group in groups { lets_pass(group, result.sales, at, loser) } {
        sale.offer.bid.price_cents > loser.bid.price_cents
          or (sale.offer.bid.price_cents == loser.bid.price_cents and offers[..i].has(sale.offer))
      }
    }
  }

  graph = Graph(slab, offers, groups)
  var best = Layout { placements: [], worth: graph.unsold_worth(0) }
  var bound = Bound(graph)
  var ceiling = bound.hope(0), width = 1
  while best.worth < ceiling {
    bound.tighten(graph, best.worth, effort)
    if width <= max_eased_width {
      for percent in eased_percents {
        best = search.run(graph, bound.eased(graph, percent), best, width, effort / 8).best
      }
    }

    found = search.run(graph, bound, best, width, effort)
    best = found.best
    ceiling = min(ceiling, min(found.ceiling, bound.hope(0)))
    if found.ran_out { break }
    width *= 4
  }

  var ranking = List.filled_by(offers.size, i => i)
  ranking.sort_with((a, b) => ranks_above(graph.items, a, b))
  for item in ranking { add_if_it_pays(graph, item, edit best) }
  favor_better_bids(graph, ranking, edit best)

  // Starting the search from this layout would change its course, and could earn less in the end.
  placements = by_hand.lay_out(graph)
  worth = worth_of(graph, placements)
  if worth > worth_of(graph, best.placements) {
    best = Layout { placements, worth }
    favor_better_bids(graph, ranking, edit best)  // The claim above rests on this, for any layout.
  }

  Plan {
    sales: best.placements.map(each => Sale { offer: offers[each.item], from_mm: each.from_mm }),
    max_missed_cents: cents_rounded_up(ceiling - best.worth),
  }
}

// What these pieces and the leftovers between them earn.
fn worth_of(graph: Graph, placements: [Placement]) -> Int {
  placements.sum(each => graph.items[each.item].worth)
    + graph.gaps(placements).sum(gap => graph.gap_worth(gap.from_mm, gap.next_mm))
}

// Handing just the piece of sale number `at` to the loser would leave this group unbroken.
spec fn lets_pass(group: Group, sales: [Sale], at: Int, loser: Offer) -> Bool {
  match group.kind {
    :all_or_none => every i, sale in sales {
      if i == at {
        not group.bid_ids.has(loser.id) and not group.bid_ids.has(sale.offer.id)
      }
    }
    :at_most_one => every i, sale in sales {
      if i != at {
        not group.bid_ids.has(loser.id) or not group.bid_ids.has(sale.offer.id)
      }
    }
  }
}

// A search that was cut short may have passed over a bid that there's still room for. It's added
// along with any that it's tied to.
fn add_if_it_pays(graph: Graph, index: Int, edit layout: Layout) {
  if layout.placements.any(each => each.item == index) { return }
  if rival_at(graph, layout.placements, index) is not none { return }
  var trial = copy layout
  for item in graph.group_of(index, :all_or_none)?.items else [index] {
    if not add_where_best(graph, item, edit trial) { return }
  }

  if trial.worth > layout.worth { layout = trial }
}

// Returns false if there's no room for the item.
fn add_where_best(graph: Graph, index: Int, edit layout: Layout) -> Bool {
  item = graph.items[index]
  var best_gain: Int? = none, best_mm = 0, best_at = 0
  for at, Gap { from_mm: start, next_mm: next } in graph.gaps(layout.placements) {
    for from_mm in start..=next - item.step_mm {
      if not item.places[from_mm] { continue }
      spared = graph.gap_worth(start, from_mm) + graph.gap_worth(from_mm + item.step_mm, next)
      gain = item.worth + spared - graph.gap_worth(start, next)
      if best_gain is none or (best_gain is some(most) and gain > most) {
        best_gain = gain
        best_mm = from_mm
        best_at = at
      }
    }
  }

  layout.worth += best_gain else return false
  layout.placements.insert(best_at, Placement { item: index, from_mm: best_mm })
  true
}

// Which of the placements went to the item's `at_most_one` group.
fn rival_at(graph: Graph, placements: [Placement], item: Int) -> Int? {
  _ = try graph.group_of(item, :at_most_one)
  placements.find_where(each => graph.items[each.item].group == graph.items[item].group)
}

// Gives each piece to the highest bid, and then the earliest, that could have that very piece and
// hasn't won another. The search takes no care over ties, and may have been cut short.
fn favor_better_bids(graph: Graph, ranking: [Int], edit layout: Layout) {
  claim every item in ranking { is_content(graph, layout.placements, item) }

  // A bid that's displaced frees the rest of its `at_most_one` group, whose turns may have passed.
  // So this goes on until nothing changes. That comes, since a piece only goes to a better bid.
  loop {
    var has_changed = false
    for challenger in ranking {
      at = piece_due_to(graph, layout.placements, challenger) else continue
      layout.worth += graph.items[challenger].worth - graph.items[layout.placements[at].item].worth
      layout.placements[at].item = challenger
      has_changed = true
    }

    if not has_changed { return }
  }
}

// The first of the placements that the challenger has a better right to than its holder.
fn piece_due_to(graph: Graph, placements: [Placement], challenger: Int) -> Int? {
  claim if result is none { is_content(graph, placements, challenger) }

  if placements.any(each => each.item == challenger) { return none }
  if graph.group_of(challenger, :all_or_none) is not none { return none }
  (item, rival) = (graph.items[challenger], rival_at(graph, placements, challenger))
  for at, placement in placements {
    if rival is not none and rival != at { continue }
    if graph.group_of(placement.item, :all_or_none) is not none { continue }
    if not ranks_above(graph.items, challenger, placement.item) { continue }
    holder = graph.items[placement.item]
    if item.step_mm == holder.step_mm and item.places[placement.from_mm] { return at }
  }

  none
}

spec fn outranks(items: [Item], a: Int, b: Int) -> Bool {
  0 <= a < items.size
    and 0 <= b < items.size
    and (items[a].worth > items[b].worth or (items[a].worth == items[b].worth and a < b))
}

// The item has won a piece, or has no right to any that it could be handed.
spec fn is_content(graph: Graph, placements: [Placement], item: Int) -> Bool {
  (any each in placements { each.item == item }) or every at, each in placements {
    not has_right_to(graph.items, item, each)
      or is_in(graph, item, :all_or_none)
      or is_in(graph, each.item, :all_or_none)
      or has_rival_elsewhere(graph, placements, at, item)
  }
}

spec fn has_rival_elsewhere(graph: Graph, placements: [Placement], at: Int, item: Int) -> Bool {
  is_in(graph, item, :at_most_one) and any i, each in placements {
    i != at and graph.items.get(each.item)?.group == graph.items.get(item)?.group
  }
}

spec fn is_in(graph: Graph, item: Int, kind: Kind) -> Bool {
  graph.items.get(item)?.group is some(index) and graph.groups.get(index)?.kind == kind
}

spec fn has_right_to(items: [Item], item: Int, placement: Placement) -> Bool {
  outranks(items, item, placement.item)
    and items[item].step_mm == items[placement.item].step_mm
    and items[item].places.get(placement.from_mm) == true
}
