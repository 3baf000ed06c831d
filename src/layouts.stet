// The ways to saw a slab, as paths through a graph. Worth is in thousandths of a cent.
//
// Each position has two stops. At its free stop a piece or a leftover may begin, and at its keeping
// stop a leftover is under way that's already long enough to keep. Every piece and leftover is
// followed by a kerf, so the last stop is one kerf past the slab's end.
import ./bid { Bid }
import ./cutting { Offer }
import ./group { Group, Kind }
import ./money { worth_of_cents }
import ./packing { latest_starts }
import ./slab { Slab }
import ./survey { Survey }

// A bid, as the search sees it.
pub data Item {
  step_mm: Int,  // its length and a kerf
  worth: Int,
  places: List<Bool>,
  group: Int?,        // an index in the graph's groups
  twin: Int? = none,  // the next better item that wants just the same pieces
}

// A group, as the search sees it. Only an `all_or_none` group has `latest_starts`, by subset.
pub data ItemGroup { kind: Kind, items: List<Int>, step_mm: Int, latest_starts: List<Int?> }

pub spec fn Item.stands_for(self, bid: Bid, slab: Slab) -> Bool {
  @step_mm == bid.length_mm + slab.kerf_mm
    and @worth == bid.price_cents * 1000
    and @places.size == slab.length_mm
    and every mm, is_place in @places { is_place == bid.is_honored(slab, mm) }
}

// Two such items can swap places in any layout, whatever their prices and limits are.
fn Item.wants_same_pieces(self, other: Item) -> Bool {
  @step_mm == other.step_mm and @group == other.group and @places == other.places
}

pub type Graph {
  pub readonly items: List<Item>,
  pub readonly groups: List<ItemGroup>,
  length_mm: Int,
  kerf_mm: Int,
  min_leftover_mm: Int,
  survey: Survey,
}

pub fn Graph.new(slab: Slab, offers: [Offer], groups: [Group]) -> Graph {
  claim result.items.size == offers.size
  claim every i, item in result.items { item.stands_for(offers[i].bid, slab) }

  // An item is only held back by a group that its bid is in.
  claim result.groups.size == groups.size
  claim every i, group in result.groups { group.kind == groups[i].kind }
  claim every i, item in result.items {
    if item.group is some(index) {
      0 <= index < groups.size and groups[index].bid_ids.has(offers[i].id)
    }
  }

  // The search never sells an item without its twin. That loses nothing, since the twin could have
  // any of its pieces, pays as much, and is in the same group or none.
  claim every i, item in result.items {
    if item.twin is some(twin) {
      0 <= twin < offers.size
        and offers[twin].bid.length_mm == offers[i].bid.length_mm
        and result.items[twin].places == item.places
        and result.items[twin].group == item.group
        and (offers[twin].bid.price_cents > offers[i].bid.price_cents
          or (offers[twin].bid.price_cents == offers[i].bid.price_cents and twin < i))
    }
  }

  survey = Survey(slab)
  items = List.filled_by(offers.size, i => Item {
    step_mm: offers[i].bid.length_mm + slab.kerf_mm,
    worth: worth_of_cents(offers[i].bid.price_cents),
    places: survey.places(offers[i].bid),
    group: groups.find_where(group => group.bid_ids.has(offers[i].id)),
  })

  Graph {
    items: List.filled_by(items.size, i => Item { ..items[i], twin: twin_of(items, i) }),
    groups: groups.map(group => item_group(slab, survey, offers, group)),
    length_mm: slab.length_mm,
    kerf_mm: slab.kerf_mm,
    min_leftover_mm: slab.min_leftover_mm,
    survey,
  }
}

fn item_group(slab: Slab, survey: Survey, offers: [Offer], group: Group) -> ItemGroup {
  proved require survey.slab == slab
  claim result.kind == group.kind

  members = group.bid_ids.map(id => {
    offers.find_where(offer => offer.id == id) else panic("a group is stored whole")
  })

  bids = members.map(i => offers[i].bid)
  ItemGroup {
    kind: group.kind,
    items: members,
    step_mm: bids.sum(bid => bid.length_mm + slab.kerf_mm),
    latest_starts: if group.kind is :all_or_none { latest_starts(slab, survey, bids) } else { [] },
  }
}

// The item's group, if it's in one of this kind.
pub fn Graph.group_of(self, item: Int, kind: Kind) -> read ItemGroup? {
  group = @groups[try @items[item].group]
  if group.kind == kind { group } else { none }
}

fn twin_of(items: [Item], index: Int) -> Int? {
  claim if result is some(found) {
    0 <= found < items.size
      and ranks_above(items, found, index)
      and items[found].wants_same_pieces(items[index])
  }

  var twin: Int? = none
  for other, item in items {
    if not ranks_above(items, other, index) { continue }
    if twin is some(nearest) and ranks_above(items, other, nearest) { continue }
    if item.wants_same_pieces(items[index]) { twin = other }
  }

  twin
}

// Of two bids, the one with the higher price is the better, and then the earlier.
pub fn ranks_above(items: [Item], a: Int, b: Int) -> Bool {
  items[a].worth > items[b].worth or (items[a].worth == items[b].worth and a < b)
}

// Every item, best first.
pub fn Graph.ranking(self) -> List<Int> {
  var ranking = List.filled_by(@items.size, i => i)
  ranking.sort_with((a, b) => ranks_above(@items, a, b))
  ranking
}

// Stops are numbered along the slab, and every move goes to a higher number.
fn free_stop(mm: Int) -> Int { 2 * mm }
fn keeping_stop(mm: Int) -> Int { 2 * mm + 1 }
pub fn position_of(stop: Int) -> Int { stop / 2 }

pub fn Graph.last_stop(self) -> Int { free_stop(@length_mm + @kerf_mm) }

// `item` is the one that the move sells, if any.
pub data Move { from: Int, worth: Int, item: Int? = none }

pub inline fn Graph.each_move_to(self, stop: Int, visit: fn(Move)) {
  mm = position_of(stop)
  if stop == keeping_stop(mm) {
    start = mm - @min_leftover_mm
    if start < 0 or mm > @length_mm { return }
    visit(Move { from: free_stop(start), worth: @survey.leftover_worth(start, mm) })
    if start > 0 {
      visit(Move { from: keeping_stop(mm - 1), worth: @survey.leftover_worth(mm - 1, mm) })
    }

    return
  }

  if mm > 0 { visit(Move { from: free_stop(mm - 1), worth: 0 }) }  // a millimetre of waste
  if mm - @kerf_mm >= @min_leftover_mm {
    visit(Move { from: keeping_stop(mm - @kerf_mm), worth: 0 })
  }

  for index, item in @items {
    start = mm - item.step_mm
    if start >= 0 and item.places[start] {
      visit(Move { from: free_stop(start), worth: item.worth, item: index })
    }
  }
}

// What the wood after a free stop is worth if none of it is sold.
pub fn Graph.unsold_worth(self, stop: Int) -> Int {
  @gap_worth(position_of(stop), position_of(@last_stop()))
}

// What the unsold wood between the free stops at these positions is worth.
pub fn Graph.gap_worth(self, from_mm: Int, next_mm: Int) -> Int {
  to_mm = next_mm - @kerf_mm
  if to_mm - from_mm < @min_leftover_mm { 0 } else { @survey.leftover_worth(from_mm, to_mm) }
}

pub data Placement { item: Int, from_mm: Int }

// The placements are in order along the slab. A search that drops layouts may take a path that
// counts some of a leftover as waste, so `counted_worth` may be under their `exact_worth`. It's
// never over it.
pub data Layout { placements: List<Placement>, counted_worth: Int }

pub fn Graph.layout_of(self, take placements: List<Placement>) -> Layout {
  Layout { counted_worth: @exact_worth(placements), placements }
}

// What these pieces and the leftovers between them earn.
pub fn Graph.exact_worth(self, placements: [Placement]) -> Int {
  placements.sum(each => @items[each.item].worth)
    + @gaps(placements).sum(gap => @gap_worth(gap.from_mm, gap.next_mm))
}

// The unsold wood between the free stops at two positions, which may be the same.
pub data Gap { from_mm: Int, next_mm: Int }

// The gap before each of the placements, and then the one after the last. So a piece that goes in
// gap number `i` becomes placement number `i`.
pub fn Graph.gaps(self, placements: [Placement]) -> List<Gap> {
  List.filled_by(placements.size + 1, i => Gap {
    from_mm: if i == 0 { 0 } else { @end_of(placements[i - 1]) },
    next_mm: placements.get(i)?.from_mm else position_of(@last_stop()),
  })
}

// Where the kerf after this piece ends.
fn Graph.end_of(self, placement: Placement) -> Int {
  placement.from_mm + @items[placement.item].step_mm
}
