// A limit on what the rest of a slab can earn, which lets the search drop hopeless layouts. It
// comes from an easier problem, in which a bid may win any number of times.
import ./layouts { Graph }

// No layout that reaches a stop can earn more than `rest[stop]` after it.
pub data Bound { rest: List<Int> }

pub fn find(graph: Graph) -> Bound {
  var rest = List.filled(graph.last_stop() + 1, 0)
  for stop in reverse 0..rest.size {
    after = rest[stop]
    graph.each_move_to(stop, move => rest[move.from] = max(rest[move.from], move.worth + after))
  }

  Bound { rest }
}
