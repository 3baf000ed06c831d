// The stored data, and the rules that every change to it has to follow.
import server/saved_state { Tx }
import server/store
import ./slab { Slab }

pub const staff_role = 1

pub type Name = Text where not it.is_blank() and it.size <= 200, "must have 1 to 200 bytes of text"

// A slab that's been put up for sale.
pub data Lot { name: Name, slab: Slab, closes_at: Moment }

pub type State { pub lots: store.Table<Text, Lot> = store.Table() }
pub State is store.Tables

pub const database = saved_state.Database<State>.new()

pub State is saved_state.Stored {
  keeps_members = true

  fn rules(before: State, after: State, edit tx: Tx) {
    State { lots } = after  // A new table won't compile until it's listed here.

    lots_in_order = lots.all_changes(before.lots, (_, old_lot, _) => {
      old_lot is none and tx.role >= staff_role
    })

    tx.guard_rule("only staff list a slab, and its terms never change", lots_in_order)
  }
}
