// The stored data, and the rules that every change to it has to follow. Each table's own rules are
// in state_rules.stet.
part state_rules

import json { Json }
import server/private_rows { Private }
import server/saved_state { Tx }
import server/store
import ./bid { Bid, max_bids_per_slab }
import ./bill { winners }
import ./cutting { Part, cutting_list, leftover_end }
import ./group { Group }
import ./slab { Slab }

pub const staff_role = 1

pub type Name = Text where not it.is_blank() and it.size <= 200, "must have 1 to 200 bytes of text"

// A slab is `closing` from when its bidding stops until its cutting list is saved.
pub type Status = open | closing | closed | canceled
pub Status is Json

// The id of a leftover's lot, and where it starts on that slab. It's stored as a tuple, so making
// it a record would take an upgrade of the data.
pub type LeftoverKey = (Text, Int)

// A slab that's been put up for sale.
pub data Lot {
  name: Name,
  slab: Slab,
  closes_at: Moment,
  status: Status = :open,
  source: LeftoverKey? = none,  // the leftover that it holds, until it's canceled
  is_retyped: Bool = false,     // Its terms were typed in, and not copied from its source.
}

// The status may lag behind the clock, and the clock may be set back, so this needs both.
pub fn Lot.takes_bids(self, now: Moment) -> Bool {
  claim result == (@status == :open and now < @closes_at)

  @status is :open and now < @closes_at
}

pub data LotIndexes { closes: store.Due, source: store.Index<LeftoverKey> }

pub LotIndexes is store.Indexes<Text, Lot> {
  fn add_keys(edit self, _id: Text, lot: Lot) {
    if lot.status is :open { @closes.add(lot.closes_at) }

    // Two lots for one leftover would sell its wood twice. A canceled lot never sells any.
    if lot.source is some(key) and lot.status is not :canceled { @source.add_unique(key) }
  }
}

// How a slab was sold. `max_missed_cents` is its Plan's.
pub data Outcome { parts: List<Part>, max_missed_cents: Int }

pub const yard = "yard"  // the owner of every Outcome

pub data OutcomeIndexes { winner: store.Index<Text> }

pub OutcomeIndexes is store.Indexes<Text, Private<Outcome>> {
  fn add_keys(edit self, _id: Text, stored: Private<Outcome>) {
    // A buyer's bills are found by this index, so it lists a slab for just those who won part of
    // it.
    claim every buyer: Text {
      @winner.has(buyer)
        == ((old @winner).has(buyer)
          or winners(stored.read_for_index(old @winner).parts).has(buyer))
    }

    spec ids = winners(stored.read_for_index(@winner).parts)
    spec var added = 0
    for buyer_id in winners(stored.read_for_index(@winner).parts) {
      invariant every buyer: Text {
        @winner.has(buyer) == ((old @winner).has(buyer) or ids[..added].has(buyer))
      }

      @winner.add(buyer_id)
      spec added += 1
    }
  }
}

// Whether the yard lets a buyer bid. Staff have no standing.
pub type Standing = waiting | approved | suspended

pub type State {
  pub lots: store.Table<Text, Lot, store.InMemory, LotIndexes> = store.Table(),
  // by lot
  pub outcomes: store.Table<Text, Private<Outcome>, store.InMemory, OutcomeIndexes> = store.Table(),
  pub bids: store.Table<(Text, Text, Text), Private<Bid>> = store.Table(),  // by lot, buyer and id
  pub groups: store.Table<(Text, Text, Text), Private<Group>> = store.Table(),  // the same
  pub standings: store.Table<Text, Standing> = store.Table(),  // by buyer
}

// A buyer has no row until staff have decided about them.
pub fn State.standing_of(self, buyer_id: Str) -> Standing { @standings.get(buyer_id) else :waiting }

pub fn State.may_bid(self, user_id: Str, role: Int) -> Bool {
  claim result == (role < staff_role and @standings.row(user_id) == :approved)

  role < staff_role and @standing_of(user_id) is :approved
}

pub State is store.Tables

pub const database = saved_state.Database<State>.new()

pub State is saved_state.Stored {
  keeps_members = true
  keeps_jobs = true

  fn rules(before: State, after: State, edit tx: Tx) {
    // A new table won't compile until it's listed here.
    State { lots, outcomes, bids, groups: _, standings } = after

    rules_for_lots(before, after, edit tx)
    rules_for_outcomes(before, after, edit tx)
    rules_for_bids(before, after, edit tx)
    rules_for_groups(before, after, edit tx)
    rules_for_standings(before, after, edit tx)

    // This rule spans the tables. Keep a `proved require` here, since that's what passes those
    // above on to the routes and jobs, and without one they'd have to hold for any change at all.
    standings_change_alone = standings.all_changes(before.standings, (_, _, _) => false)
      or (lots.all_changes(before.lots, (_, _, _) => false)
        and outcomes.all_changes(before.outcomes, (_, _, _) => false)
        and bids.all_changes(before.bids, (_, _, _) => false))

    kept_standings_change_alone = tx.keeps_rule(
      "a change of standing touches no slab, bid or cutting list",
      standings_change_alone,
    )
    proved require kept_standings_change_alone
  }
}
