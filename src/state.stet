// The stored data, and the rules that every change to it has to follow.
import server/private_rows { Private }
import server/saved_state { Tx }
import server/store
import ./bid { Bid }
import ./slab { Slab }

pub const staff_role = 1

pub type Name = Text where not it.is_blank() and it.size <= 200, "must have 1 to 200 bytes of text"

// A slab that's been put up for sale.
pub data Lot { name: Name, slab: Slab, closes_at: Moment }

pub fn Lot.takes_bids(self, now: Moment) -> Bool {
  claim if result { now < @closes_at }

  now < @closes_at
}

pub type State {
  pub lots: store.Table<Text, Lot> = store.Table(),
  pub bids: store.Table<(Text, Text, Text), Private<Bid>> = store.Table(),  // by lot, buyer and id
}

pub State is store.Tables

pub const database = saved_state.Database<State>.new()

pub State is saved_state.Stored {
  keeps_members = true

  fn rules(before: State, after: State, edit tx: Tx) {
    State { lots, bids } = after  // A new table won't compile until it's listed here.

    lots_in_order = lots.all_changes(before.lots, (_, old_lot, _) => {
      old_lot is none and tx.role >= staff_role
    })

    tx.guard_rule("only staff list a slab, and its terms never change", lots_in_order)

    only_own_bids = bids.all_changes(before.bids, ((_, buyer, _), _, new_bid) => {
      buyer == tx.user_id and (new_bid is none or new_bid?.owner == buyer)
    })

    kept_only_own_bids = tx.keeps_rule("only its buyer makes or withdraws a bid", only_own_bids)
    proved require kept_only_own_bids

    bids_in_time = bids.all_changes(before.bids, ((id, _, _), _, _) => {
      before.lots.get(id) is some(lot) and lot.takes_bids(tx.now)
    })

    kept_bids_in_time = tx.keeps_rule("bids don't change after closing", bids_in_time)
    proved require kept_bids_in_time
  }
}
