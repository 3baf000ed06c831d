// The way that the yard would saw a slab by hand. No plan may earn less, and a search that's cut
// short can, so the planner works this out too.
import ./layouts { Graph, Layout, Placement }

// Those who pay the most for a millimetre go first, each as near the butt end as there's room.
pub fn lay_out(graph: Graph) -> Layout {
  var placements = List<Placement>()
  for turn in turns(graph) {
    if graph.group_of(turn.items[0], :at_most_one) is some(group)
        and placements.any(each => group.items.has(each.item)) {
      continue
    }

    placements = with_pieces_for(graph, turn, placements) else continue
  }

  graph.layout_of(placements)
}

// An `all_or_none` group, or any other bid. `step_mm` counts a kerf with each piece.
data Turn { items: List<Int>, worth: Int, step_mm: Int }

fn turns(graph: Graph) -> List<Turn> {
  var found = List<Turn>()
  for index in 0..graph.items.size {
    items = graph.group_of(index, :all_or_none)?.items else [index]
    if items[0] != index { continue }
    worth = items.sum(item => graph.items[item].worth)
    found.push(Turn { items, worth, step_mm: items.sum(item => graph.items[item].step_mm) })
  }

  // The sort is stable, so the earlier goes first in a tie.
  found.sort_with((a, b) => a.worth * b.step_mm > b.worth * a.step_mm)
  found
}

// Returns none unless there's room for all of the turn's pieces.
fn with_pieces_for(graph: Graph, turn: Turn, placements: [Placement]) -> List<Placement>? {
  var trial = copy placements
  for item in turn.items {
    (at, from_mm) = try first_place(graph, item, trial)
    trial.insert(at, Placement { item, from_mm })
  }

  trial
}

// Returns how many placements come before the item's first free place, and where that is.
fn first_place(graph: Graph, index: Int, placements: [Placement]) -> (Int, Int)? {
  item = graph.items[index]
  for at, gap in graph.gaps(placements) {
    for from_mm in gap.from_mm..=gap.next_mm - item.step_mm {
      if item.places[from_mm] { return (at, from_mm) }
    }
  }

  none
}
