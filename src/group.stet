// Bids that one buyer has tied together, and which of them may win together.
import json { Json }
import ./cutting { Sale }

pub type Kind = all_or_none | at_most_one
pub Kind is Json

pub const min_group_size = 2
pub const max_group_size = 8

// The bids are in the order that they were sent. No bid is in two groups.
pub data Group { kind: Kind, bid_ids: List<Text> }
  where min_group_size <= bid_ids.size <= max_group_size

// Every plan has to pass this, for each of its slab's groups.
pub fn Group.allows(self, sales: [Sale]) -> Bool {
  claim result == @is_kept(sales)

  won = @bid_ids.filter(id => sales.any(sale => sale.offer.id == id))
  match @kind {
    :all_or_none => won.is_empty() or won.size == @bid_ids.size
    :at_most_one => won.all(id => id == won[0])
  }
}

// What the group's buyer is promised, about any two of its bids.
pub spec fn Group.is_kept(self, sales: [Sale]) -> Bool {
  every one in @bid_ids {
    every other in @bid_ids {
      if wins(one, sales) {
        match @kind {
          :all_or_none => wins(other, sales)
          :at_most_one => other == one or not wins(other, sales)
        }
      }
    }
  }
}

spec fn wins(bid_id: Str, sales: [Sale]) -> Bool {
  any sale in sales { sale.offer.id == bid_id }
}
