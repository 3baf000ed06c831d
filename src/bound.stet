// A limit on what the rest of a slab can earn, which lets the search drop hopeless layouts.
//
// It's a Lagrangian relaxation. In an easier problem a bid may win any number of times, but pays a
// toll each time, and every bid's toll is refunded once. A real layout sells each bid at most once,
// so it's worth no more than it would be there. That holds for any tolls that aren't negative, so
// tuning them only affects how fast the search is.
//
// A group is refunded just the most that a real layout could pay for it, which is one toll if at
// most one of its bids wins. An `all_or_none` group pays all of its tolls or none, so some of those
// may be negative, and let a bid that pays well carry one that doesn't.
import ./layouts { Graph, ItemGroup, Move }

pub type Bound {
  tolls: List<Int>,
  refund: Int,            // the most that a real layout pays in tolls
  rest: List<Int>,        // the best score from each stop onward, in the easier problem
  times_sold: List<Int>,  // how often each item, or a rival in its group, is on the best path
}

// A layout's score is its worth less its tolls.
pub fn Bound.toll(self, move: Move) -> Int { toll_of(@tolls, move) }

fn toll_of(tolls: [Int], move: Move) -> Int {
  if move.item is some(item) { tolls[item] } else { 0 }
}

// A layout that reaches this stop can't end up worth more than its score plus this.
pub fn Bound.hope(self, stop: Int) -> Int { @rest[stop] + @refund }

// No tolls are the better start for a crowded slab, and full ones if there's room for most bids.
pub fn Bound.new(graph: Graph) -> Bound {
  free = with_tolls(graph, List.filled(graph.items.size, 0))
  full = with_tolls(graph, graph.items.map(item => item.worth))
  if free.hope(0) <= full.hope(0) { free } else { full }
}

// The same with lower tolls. That's a looser bound, but a better guide for a narrow search, since
// at full tolls a layout that passes over a good bid scores as well as one that sells it.
pub fn Bound.eased(self, graph: Graph, percent: Int) -> Bound {
  with_tolls(graph, @tolls.map(toll => toll * percent / 100))
}

fn with_tolls(graph: Graph, take tolls: List<Int>) -> Bound {
  for group in graph.groups { level(group, edit tolls) }
  last = graph.last_stop()
  var rest = List.filled(last + 1, 0)
  var next = List.filled(last + 1, last)
  var sold = List<Int?>.filled(last + 1, none)
  for stop in reverse 0..=last {
    after = rest[stop]
    graph.each_move_to(stop, move => {
      score = move.worth - toll_of(tolls, move) + after
      if score > rest[move.from] {
        rest[move.from] = score
        next[move.from] = stop
        sold[move.from] = move.item
      }
    })
  }

  var times_sold = List.filled(tolls.size, 0), at = 0
  while at != last {
    if sold[at] is some(item) {
      if graph.group_of(item, :at_most_one) is some(group) {
        for each in group.items { times_sold[each] += 1 }
      } else {
        times_sold[item] += 1
      }
    }

    at = next[at]
  }

  Bound { refund: refund_of(graph, tolls), tolls, rest, times_sold }
}

// Raises a group's tolls as far as that leaves its refund the same, which can only lower the bound.
fn level(group: ItemGroup, edit tolls: List<Int>) {
  refund = group_refund(group, tolls)
  match group.kind {
    :at_most_one => for item in group.items { tolls[item] = refund }
    :all_or_none => {
      spare = refund - group.items.sum(item => tolls[item])
      for item in group.items { tolls[item] += spare / group.items.size }
    }
  }
}

fn refund_of(graph: Graph, tolls: [Int]) -> Int {
  var refund = graph.groups.sum(group => group_refund(group, tolls))
  for index, item in graph.items {
    if item.group is none { refund += tolls[index] }
  }

  refund
}

fn group_refund(group: ItemGroup, tolls: [Int]) -> Int {
  own = group.items.map(item => tolls[item])
  match group.kind {
    :all_or_none => max(own.sum(), 0)
    :at_most_one => own.max() else panic("a group has bids")
  }
}

// The rest of a group can carry a bid by no more than they're worth.
fn least_toll(graph: Graph, item: Int) -> Int {
  group = graph.group_of(item, :all_or_none) else return 0
  graph.items[item].worth - group.items.sum(each => graph.items[each].worth)
}

const max_rounds = 200
const moves_per_effort = 10  // A move here is much cheaper than a layout in the search.

// Lowers the bound toward `target`, the worth of a known layout, by subgradient steps: an item
// that's sold twice gets a higher toll, and one that isn't sold a lower one.
pub fn Bound.tighten(edit self, graph: Graph, target: Int, effort: Int) {
  rounds =
    min(max_rounds, effort * moves_per_effort / (graph.last_stop() / 2 * (graph.items.size + 4)))
  var trial = copy self, direction = List.filled(@tolls.size, 0.0), pace = 1.0, stalls = 0
  for _ in 0..rounds {
    if @hope(0) <= target { return }
    for item, edit each in direction {
      // Keeping some of the last direction stops the tolls from zigzagging.
      each = 0.7 * each + 0.3 * F64(trial.times_sold[item] - 1)
      if each < 0.0 and trial.tolls[item] == least_toll(graph, item) { each = 0.0 }
    }

    norm = direction.sum(each => each * each)
    if norm == 0.0 { return }
    step = pace * F64(@hope(0) - target) / norm
    trial = with_tolls(graph, List.filled_by(@tolls.size, item => {
      // A toll that's above the item's worth would only raise the refund.
      (F64(trial.tolls[item]) + step * direction[item]).to_int_clamped(
        least_toll(graph, item),
        graph.items[item].worth,
      )
    }))

    if trial.hope(0) < @hope(0) {
      self = copy trial
      stalls = 0
    } else {
      stalls += 1
      if stalls % 5 == 0 { pace *= 0.5 }
    }
  }
}
