// Mends a layout, without searching again. Neither repair breaks a group or lowers what it earns.
import ./group { Kind }
import ./layouts { Gap, Graph, Item, Layout, Placement, ranks_above }

// A search that was cut short may have passed over bids that there's still room for. `ranking` has
// every item, best first.
pub fn add_missed_bids(graph: Graph, ranking: [Int], edit layout: Layout) {
  for item in ranking { add_if_it_pays(graph, item, edit layout) }
}

// Adds the item, along with the rest of its `all_or_none` group.
fn add_if_it_pays(graph: Graph, index: Int, edit layout: Layout) {
  if layout.placements.any(each => each.item == index) { return }
  if rival_at(graph, layout.placements, index) is not none { return }
  var trial = copy layout
  for item in graph.group_of(index, :all_or_none)?.items else [index] {
    if not add_where_best(graph, item, edit trial) { return }
  }

  if trial.counted_worth > layout.counted_worth { layout = trial }
}

// Returns false if there's no room for the item.
fn add_where_best(graph: Graph, index: Int, edit layout: Layout) -> Bool {
  item = graph.items[index]
  var best_gain: Int? = none, best_mm = 0, best_at = 0
  for at, Gap { from_mm: start, next_mm: next } in graph.gaps(layout.placements) {
    uncut = graph.gap_worth(start, next)
    for from_mm in start..=next - item.step_mm {
      if not item.places[from_mm] { continue }
      spared = graph.gap_worth(start, from_mm) + graph.gap_worth(from_mm + item.step_mm, next)
      gain = item.worth + spared - uncut
      if best_gain is none or (best_gain is some(most) and gain > most) {
        best_gain = gain
        best_mm = from_mm
        best_at = at
      }
    }
  }

  layout.counted_worth += best_gain else return false
  layout.placements.insert(best_at, Placement { item: index, from_mm: best_mm })
  true
}

// Which of the placements went to the item's `at_most_one` group.
fn rival_at(graph: Graph, placements: [Placement], item: Int) -> Int? {
  _ = try graph.group_of(item, :at_most_one)
  placements.find_where(each => graph.items[each.item].group == graph.items[item].group)
}

// Gives each piece to the highest bid, and then the earliest, that could have that very piece and
// hasn't won another. The search takes no care over ties, and may have been cut short.
pub fn favor_better_bids(graph: Graph, ranking: [Int], edit layout: Layout) {
  claim every item in ranking { is_content(graph, layout.placements, item) }

  // A bid that's displaced frees the rest of its `at_most_one` group, whose turns may have passed.
  // So this goes on until nothing changes. That comes, since a piece only goes to a better bid.
  loop {
    var has_changed = false
    for challenger in ranking {
      at = piece_due_to(graph, layout.placements, challenger) else continue
      layout.counted_worth += graph.items[challenger].worth
        - graph.items[layout.placements[at].item].worth
      layout.placements[at].item = challenger
      has_changed = true
    }

    if not has_changed { return }
  }
}

// The first of the placements that the challenger has a better right to than its holder.
fn piece_due_to(graph: Graph, placements: [Placement], challenger: Int) -> Int? {
  claim if result is none { is_content(graph, placements, challenger) }

  if placements.any(each => each.item == challenger) { return none }
  if graph.group_of(challenger, :all_or_none) is not none { return none }
  (item, rival) = (graph.items[challenger], rival_at(graph, placements, challenger))
  for at, placement in placements {
    if rival is not none and rival != at { continue }
    if graph.group_of(placement.item, :all_or_none) is not none { continue }
    if not ranks_above(graph.items, challenger, placement.item) { continue }
    holder = graph.items[placement.item]
    if item.step_mm == holder.step_mm and item.places[placement.from_mm] { return at }
  }

  none
}

// ## What a fair layout is

spec fn outranks(items: [Item], a: Int, b: Int) -> Bool {
  0 <= a < items.size
    and 0 <= b < items.size
    and (items[a].worth > items[b].worth or (items[a].worth == items[b].worth and a < b))
}

// The item has won a piece, or has no right to any that it could be handed.
pub spec fn is_content(graph: Graph, placements: [Placement], item: Int) -> Bool {
  (any each in placements { each.item == item }) or every at, each in placements {
    not has_right_to(graph.items, item, each)
      or is_in(graph, item, :all_or_none)
      or is_in(graph, each.item, :all_or_none)
      or has_rival_elsewhere(graph, placements, at, item)
  }
}

spec fn has_rival_elsewhere(graph: Graph, placements: [Placement], at: Int, item: Int) -> Bool {
  is_in(graph, item, :at_most_one) and any i, each in placements {
    i != at and graph.items.get(each.item)?.group == graph.items.get(item)?.group
  }
}

spec fn is_in(graph: Graph, item: Int, kind: Kind) -> Bool {
  graph.items.get(item)?.group is some(index) and graph.groups.get(index)?.kind == kind
}

spec fn has_right_to(items: [Item], item: Int, placement: Placement) -> Bool {
  outranks(items, item, placement.item)
    and items[item].step_mm == items[placement.item].step_mm
    and items[item].places.get(placement.from_mm) == true
}
