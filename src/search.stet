// Looks for the best path through the graph that sells each item at most once, and breaks no group.
//
// It goes along the slab, and at each stop keeps the best layout so far for each set of items sold.
// It drops a layout that the bound shows can't beat the best one known, which loses nothing. Where
// more than `width` are left it keeps the most promising, and notes what the others might have
// earned.
//
// A layout that has sold part of an `all_or_none` group owes the rest. It's only a plan once it
// owes nothing, and is dropped as soon as there's no room left to pay.
import ./bid { max_bids_per_slab }
import ./bound { Bound }
import ./layouts { Graph, ItemGroup, Layout, Move, Placement, position_of }

// No layout is worth more than `ceiling`.
pub data Found { best: Layout, ceiling: Int, ran_out: Bool }

// Effort is counted in layouts looked at. One that's kept, and a new set of items, cost extra for
// their memory, so the effort limits that too.
const label_cost = 5
const set_cost = 100

// A layout as far as some stop. `set` and `trail` are indexes in the Search's lists of those. There
// are millions of these, so they're kept small.
data Label { score: Int, set: i32, trail: i32 }

// The last placement of a layout. Trail 0 stands for a layout that has none.
data Trail { item: i32, from_mm: i32, previous: i32 }

const member_words = (max_bids_per_slab + 63) / 64
type Members = [u64; member_words]

// The pieces that a set owes are `owed_mm` long, with their kerfs. Past `due_mm`, either they're
// too long together, or one group's can't be placed.
data Debt { owed_mm: i32, due_mm: i32 }

// `kept_at` is the last stop that kept a layout for this set.
data ItemSet { members: Members, debt: Debt, tolls: Int = 0, kept_at: Int = 0 }

// The best layout that a move has yet to bring: label number `rank` of the stop that it's from.
data Arrival { score: Int, move: Move, rank: Int }

fn is_better(a: Arrival, b: Arrival) -> Bool { a.score > b.score }

type Search {
  labels: List<List<Label>>,  // for each stop so far, best first
  trails: List<Trail>,
  sets: List<ItemSet>,
  set_ids: Map<Members, i32> = Map(),
  arrivals: Heap<Arrival> = Heap(),
  best_worth: Int,
  best_trail: i32? = none,
  best_dropped: Int = 0,
  effort_left: Int,
}

fn Search.new(graph: Graph, best_worth: Int, effort: Int) -> Search {
  Search {
    labels: [[Label { score: 0, set: 0, trail: 0 }]],
    trails: [Trail { item: 0, from_mm: 0, previous: 0 }],
    sets: [
      ItemSet {
        members: [0; member_words],
        debt: Debt { owed_mm: 0, due_mm: i32(position_of(graph.last_stop())) },
      },
    ],
    best_worth,
    effort_left: effort,
  }
}

// Tries to improve on `known`. Once its effort is spent, it finishes with a width of 1.
pub fn run(graph: Graph, bound: Bound, take known: Layout, width: Int, effort: Int) -> Found {
  require graph.items.size <= max_bids_per_slab

  var search = Search(graph, known.counted_worth, effort)
  for stop in 1..=graph.last_stop() {
    search.reach(graph, bound, stop, if search.effort_left > 0 { width } else { 1 })
  }

  best = if search.best_trail is some(trail) {
    Layout { placements: search.placements(trail), counted_worth: search.best_worth }
  } else {
    known
  }

  Found {
    best,
    ceiling: max(best.counted_worth, search.best_dropped),
    ran_out: search.effort_left <= 0,
  }
}

// Works out a stop's labels, by merging those that each move brings, best first.
fn Search.reach(edit self, graph: Graph, bound: Bound, stop: Int, width: Int) {
  hope = bound.hope(stop)
  @arrivals.clear()
  graph.each_move_to(stop, move => @expect_arrival(bound, move, 0, hope))

  var kept = List<Label>()
  while @arrivals.pop(is_better) is some(Arrival { score, move, rank }) {
    if score + hope <= @best_worth { break }
    @effort_left -= 1
    @expect_arrival(bound, move, rank + 1, hope)
    earlier = @labels[move.from][rank]
    set = @set_after(graph, bound, earlier.set, move, position_of(stop)) else continue
    if @sets[set].kept_at == stop { continue }
    if kept.size == width {
      @best_dropped = max(@best_dropped, score + hope)
      break
    }

    @sets[set].kept_at = stop
    @effort_left -= label_cost
    var label = Label { score, set, trail: earlier.trail }
    if move.item is some(item) {
      label.trail = i32(@trails.size)
      @trails.push(Trail {
        item: i32(item),
        from_mm: i32(position_of(move.from)),
        previous: earlier.trail,
      })

      if @sets[set].debt.owed_mm == 0 {
        @note_finish(label, score + @sets[set].tolls + graph.unsold_worth(stop))
      }
    }

    kept.push(label)
  }

  kept.shrink_to_fit()
  @labels.push(kept)
}

fn Search.expect_arrival(edit self, bound: Bound, move: Move, rank: Int, hope: Int) {
  label = @labels[move.from].get(rank) else return
  score = label.score + move.worth - bound.toll(move)
  if score + hope > @best_worth { @arrivals.push(Arrival { score, move, rank }, is_better) }
}

fn Search.note_finish(edit self, label: Label, worth: Int) {
  if worth <= @best_worth { return }
  @best_worth = worth
  @best_trail = label.trail
}

// Returns none if the move sells an item that's already sold, or a second of an `at_most_one`
// group, or ends too late to pay what's owed. Twins are only sold in order, or a buyer who wanted
// ten legs would multiply the sets by a thousand.
fn Search.set_after(
  edit self,
  graph: Graph,
  bound: Bound,
  set: i32,
  move: Move,
  to_mm: Int,
) -> i32? {
  item = move.item else return if to_mm <= @sets[set].debt.due_mm { set } else { none }
  var members = @sets[set].members
  if has(members, item) { return none }
  if graph.items[item].twin is some(twin) and not has(members, twin) { return none }
  if graph.group_of(item, :at_most_one) is some(group) and has_any(members, group) { return none }
  add(edit members, item)

  // A set that's too late isn't stored. There can be a thousand at each stop, even at a width of 1.
  debt = @sets[set].debt.after(graph, members, item)
  if to_mm > debt.due_mm { return none }
  if @set_ids.get(members) is some(id) { return id }

  id = i32(@sets.size)
  @sets.push(ItemSet { members, tolls: @sets[set].tolls + bound.toll(move), debt })
  @set_ids[members] = id
  @effort_left -= set_cost
  id
}

// The debt once `item` has joined the members.
fn Debt.after(self, graph: Graph, members: Members, item: Int) -> Debt {
  group = graph.group_of(item, :all_or_none) else return self
  is_first = group.items.count(each => has(members, each)) == 1
  owed_mm = @owed_mm + (if is_first { group.step_mm } else { 0 }) - graph.items[item].step_mm
  var due_mm = position_of(graph.last_stop()) - owed_mm
  if is_first {
    due_mm = min(min(due_mm, @due_mm), group_due_mm(group, members))
  } else {
    for each in graph.groups {
      if each.kind is :all_or_none and has_any(members, each) {
        due_mm = min(due_mm, group_due_mm(each, members))
      }
    }
  }

  Debt { owed_mm: i32(owed_mm), due_mm: i32(due_mm) }
}

// The latest position from which the rest of the group can be sold, or -1 if there's none.
fn group_due_mm(group: ItemGroup, members: Members) -> Int {
  var unsold = 0
  for i, item in group.items {
    if not has(members, item) { unsold |= 1 << i }
  }

  group.latest_starts[unsold] else -1
}

fn has(members: Members, item: Int) -> Bool { ((members[item / 64] >> (item % 64)) & 1) == 1 }

fn has_any(members: Members, group: ItemGroup) -> Bool {
  group.items.any(item => has(members, item))
}

fn add(edit members: Members, item: Int) {
  // No two items share a bit, in any word.
  claim every other in 0..max_bids_per_slab {
    has(members, other) == (other == item or has(old members, other))
  }

  members[item / 64] |= u64(1) << (item % 64)
}

fn Search.placements(self, last: i32) -> List<Placement> {
  var placements = List<Placement>(), at = last
  while at != 0 {
    Trail { item, from_mm, previous } = @trails[at]
    placements.push(Placement { item, from_mm })
    at = previous
  }

  placements.reverse()
  placements
}
