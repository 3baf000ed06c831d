// The stored data, and the rules that every change to it has to follow.
import json { Json }
import server/private_rows { Private }
import server/saved_state { Tx }
import server/store
import ./bid { Bid, max_bids_per_slab }
import ./bill { winners }
import ./cutting { Part, cutting_list, leftover_end }
import ./group { Group }
import ./slab { Slab }

pub const staff_role = 1

pub type Name = Text where not it.is_blank() and it.size <= 200, "must have 1 to 200 bytes of text"

// A slab is `closing` from when its bidding stops until its cutting list is saved.
pub type Status = open | closing | closed | canceled
pub Status is Json

pub type LeftoverKey = (Text, Int)  // the id of its lot, and where it starts on that slab

// A slab that's been put up for sale.
pub data Lot {
  name: Name,
  slab: Slab,
  closes_at: Moment,
  status: Status = :open,
  source: LeftoverKey? = none,  // the leftover that it holds, until it's canceled
  is_retyped: Bool = false,     // Its terms were typed in, and not copied from its source.
}

// The status may lag behind the clock, and the clock may be set back, so this needs both.
pub fn Lot.takes_bids(self, now: Moment) -> Bool {
  claim result == (@status == :open and now < @closes_at)

  @status is :open and now < @closes_at
}

pub data LotIndexes { closes: store.Due, source: store.Index<LeftoverKey> }

pub LotIndexes is store.Indexes<Text, Lot> {
  fn add_keys(edit self, _id: Text, lot: Lot) {
    if lot.status is :open { @closes.add(lot.closes_at) }

    // Two lots for one leftover would sell its wood twice. A canceled lot never sells any.
    if lot.source is some(key) and lot.status is not :canceled { @source.add_unique(key) }
  }
}

// How a slab was sold. `max_missed_cents` is its Plan's.
pub data Outcome { parts: List<Part>, max_missed_cents: Int }

pub const yard = "yard"  // the owner of every Outcome

pub data OutcomeIndexes { winner: store.Index<Text> }

pub OutcomeIndexes is store.Indexes<Text, Private<Outcome>> {
  fn add_keys(edit self, _id: Text, stored: Private<Outcome>) {
    // A buyer's bills are found by this index, so it lists a slab for just those who won part of
    // it.
    claim every buyer: Text {
      @winner.has(buyer)
        == ((old @winner).has(buyer)
          or winners(stored.read_for_index(old @winner).parts).has(buyer))
    }

    spec ids = winners(stored.read_for_index(@winner).parts)
    spec var added = 0
    for buyer_id in winners(stored.read_for_index(@winner).parts) {
      invariant every buyer: Text {
        @winner.has(buyer) == ((old @winner).has(buyer) or ids[..added].has(buyer))
      }

      @winner.add(buyer_id)
      spec added += 1
    }
  }
}

// Whether the yard lets a buyer bid. Staff have no standing.
pub type Standing = waiting | approved | suspended

pub type State {
  pub lots: store.Table<Text, Lot, store.InMemory, LotIndexes> = store.Table(),
  // by lot
  pub outcomes: store.Table<Text, Private<Outcome>, store.InMemory, OutcomeIndexes> = store.Table(),
  pub bids: store.Table<(Text, Text, Text), Private<Bid>> = store.Table(),  // by lot, buyer and id
  pub groups: store.Table<(Text, Text, Text), Private<Group>> = store.Table(),  // the same
  pub standings: store.Table<Text, Standing> = store.Table(),  // by buyer
}

// A buyer has no row until staff have decided about them.
pub fn State.standing_of(self, buyer_id: Str) -> Standing { @standings.get(buyer_id) else :waiting }

pub fn State.may_bid(self, user_id: Str, role: Int) -> Bool {
  claim result == (role < staff_role and @standings.row(user_id) == :approved)

  role < staff_role and @standing_of(user_id) is :approved
}

pub State is store.Tables

pub const database = saved_state.Database<State>.new()

pub State is saved_state.Stored {
  keeps_members = true
  keeps_jobs = true

  fn rules(before: State, after: State, edit tx: Tx) {
    // A new table won't compile until it's listed here.
    State { lots, outcomes, bids, groups, standings } = after

    lots_in_order = lots.all_changes(before.lots, (_, old_lot, new_lot) => {
      may_become(old_lot, new_lot, tx.role >= staff_role, tx.now)
    })

    kept_lots_in_order = tx.keeps_rule(
      "staff list a slab, its terms never change, and it closes once, on time",
      lots_in_order,
    )
    proved require kept_lots_in_order

    sources_are_real = lots.all_changes(before.lots, (_, old_lot, new_lot) => {
      old_lot is not none
        or new_lot?.is_retyped == true
        or new_lot?.source is not some(key)
        or before.leftover(key) == new_lot?.slab
    })

    kept_sources_are_real =
      tx.keeps_rule("a relisted slab is a leftover, as it was measured", sources_are_real)
    proved require kept_sources_are_real

    sources_suffice = lots.all_changes(before.lots, (_, old_lot, new_lot) => {
      old_lot is not none
        or new_lot is not some(lot)
        or lot.source is not some(key)
        or (before.leftover(key) is some(wood) and lot.slab.length_mm <= wood.length_mm)
    })

    kept_sources_suffice =
      tx.keeps_rule("a slab is no longer than the leftover that it holds", sources_suffice)
    proved require kept_sources_suffice

    outcomes_are_final = outcomes.all_changes(before.outcomes, (id, old_outcome, _) => {
      old_outcome is none
        and before.lots.get(id)?.status == :closing
        and lots.get(id)?.status == :closed
    }) and lots.all_changes(before.lots, (id, _, lot) => lot?.status != :closed or outcomes.has(id))

    kept_outcomes_are_final =
      tx.keeps_rule("a slab gets one cutting list as it closes, for good", outcomes_are_final)
    proved require kept_outcomes_are_final

    sales_are_real = outcomes.all_changes(before.outcomes, (id, _, stored) => {
      stored is some(row)
        and row.read(private_rows.read_as(yard)) is some(outcome)
        and after.bears_out(id, outcome)
    })

    tx.guard_rule("a cutting list suits its slab, and sells only what was bid for", sales_are_real)

    groups_are_kept = outcomes.all_changes(before.outcomes, (id, _, stored) => {
      stored is some(row)
        and row.read(private_rows.read_as(yard)) is some(outcome)
        and after.keeps_groups(id, outcome)
    })

    tx.guard_rule("a cutting list breaks no group", groups_are_kept)

    only_own_bids = bids.all_changes(before.bids, ((_, buyer, _), _, new_bid) => {
      buyer == tx.user_id and (new_bid is none or new_bid?.owner == buyer)
    })

    kept_only_own_bids = tx.keeps_rule("only its buyer makes or withdraws a bid", only_own_bids)
    proved require kept_only_own_bids

    bidders_approved = bids.all_changes(before.bids, ((_, buyer, _), _, new_bid) => {
      new_bid is none or before.may_bid(buyer, tx.role)
    })

    kept_bidders_approved = tx.keeps_rule("only an approved buyer bids", bidders_approved)
    proved require kept_bidders_approved

    bids_in_time = bids.all_changes(before.bids, ((id, _, _), _, _) => {
      before.lots.get(id) is some(lot) and lot.takes_bids(tx.now)
    })

    kept_bids_in_time = tx.keeps_rule("bids don't change after closing", bids_in_time)
    proved require kept_bids_in_time

    // The search can't take more, so the slab would never close.
    bids_within_limit = bids.all_changes(before.bids, ((id, _, _), _, new_bid) => {
      new_bid is none or bids.count_under(id) <= max_bids_per_slab
    })

    kept_bids_within_limit = tx.keeps_rule("a slab's bids are within the limit", bids_within_limit)
    proved require kept_bids_within_limit

    only_own_groups = groups.all_changes(before.groups, ((id, buyer, _), _, new_group) => {
      buyer == tx.user_id
        and (new_group is none or new_group?.owner == buyer)
        and before.lots.get(id) is some(lot)
        and lot.takes_bids(tx.now)
    })

    kept_only_own_groups =
      tx.keeps_rule("only its buyer makes or withdraws a group, before closing", only_own_groups)
    proved require kept_only_own_groups

    groups_are_whole = groups.all_changes(before.groups, ((id, buyer, _), old_group, new_group) => {
      match (old_group, new_group) {
        (none, some(made)) => opened(made).bid_ids.all(bid_id => {
          not before.bids.has((id, buyer, bid_id))
            and bids.has((id, buyer, bid_id))
            and after.times_grouped(id, buyer, bid_id) == 1
        })
        (some(gone), none) => opened(gone).bid_ids.all(bid_id => not bids.has((id, buyer, bid_id)))
        else => false
      }
    })
      and bids.all_changes(before.bids, ((id, buyer, bid_id), old_bid, _) => {
        old_bid is none or after.times_grouped(id, buyer, bid_id) == 0
      })

    tx.guard_rule("a group is stored whole and withdrawn whole", groups_are_whole)

    only_staff_decide = standings.all_changes(before.standings, (_, _, _) => tx.role >= staff_role)
    kept_only_staff_decide = tx.keeps_rule("only staff change a standing", only_staff_decide)
    proved require kept_only_staff_decide

    standings_change_alone = standings.all_changes(before.standings, (_, _, _) => false)
      or (lots.all_changes(before.lots, (_, _, _) => false)
        and outcomes.all_changes(before.outcomes, (_, _, _) => false)
        and bids.all_changes(before.bids, (_, _, _) => false))

    kept_standings_change_alone = tx.keeps_rule(
      "a change of standing touches no slab, bid or cutting list",
      standings_change_alone,
    )
    proved require kept_standings_change_alone
  }
}

fn may_become(old_lot: Lot?, new_lot: Lot?, is_staff: Bool, now: Moment) -> Bool {
  lot = new_lot else return false
  was = old_lot else return is_staff and lot.status is :open
  lot == Lot { ..was, status: lot.status } and match (was.status, lot.status) {
    (:open, :closing) => now >= lot.closes_at
    (:open, :canceled) => is_staff and now < lot.closes_at
    (:closing, :closed) => true
    (from, to) => from == to
  }
}

// Only the rules may use this, as main.stet claims.
fn State.leftover(self, key: LeftoverKey) -> Slab? {
  (lot_id, from_mm) = key
  outcome = try (try @outcomes.get(lot_id)).read(private_rows.read_as(yard))
  to_mm = try leftover_end(outcome.parts, from_mm)
  (try @lots.get(lot_id)).slab.section(from_mm, to_mm)
}

fn State.bears_out(self, id: Str, outcome: Outcome) -> Bool {
  lot = @lots.get(id) else return false
  sales = outcome.parts.filter_map(part => part.sale())
  cutting_list(lot.slab, sales) == outcome.parts and sales.all(sale => {
    offer = sale.offer
    @bids.get((id, offer.buyer_id, offer.id)) == Private(offer.buyer_id, offer.bid)
  })
}

fn State.keeps_groups(self, id: Str, outcome: Outcome) -> Bool {
  sales = outcome.parts.filter_map(part => part.sale())
  @groups.all().under(id).values().all(stored => opened(stored).allows(sales))
}

fn State.times_grouped(self, lot_id: Str, buyer_id: Str, bid_id: Str) -> Int {
  own = @groups.all().under((lot_id, buyer_id)).values()
  own.sum(stored => opened(stored).bid_ids.count(id => id == bid_id))
}

// Only the rules may use this, as main.stet claims.
fn opened(stored: Private<Group>) -> Group {
  stored.read(private_rows.read_as(stored.owner)) else panic("its owner can read a row")
}
