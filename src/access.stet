// Who may see what. Private rows can only be read through these functions, as main.stet claims.
import server/http { SignedIn, Staff }
import server/private_rows { Private }
import ./bid { Bid }
import ./bill { Bill, bill_for }
import ./cutting { Offer }
import ./group { Group }
import ./state { Outcome, State, yard }

// Returns none unless it's the caller's own bid. Staff get no exception.
pub fn own_bid(caller: SignedIn<Text>, stored: Private<Bid>) -> Bid? {
  claim (result is not none) == (stored.owner == caller.id)

  stored.read(private_rows.read_as(caller.id))
}

// The same for a group.
pub fn own_group(caller: SignedIn<Text>, stored: Private<Group>) -> Group? {
  claim (result is not none) == (stored.owner == caller.id)

  stored.read(private_rows.read_as(caller.id))
}

// A slab's bids, in the order that they were made. Returns none unless the slab is being closed.
pub fn unseal(state: State, lot_id: Str) -> List<Offer>? {
  claim (result is not none) == (state.lots.row(lot_id)?.status == :closing)

  // These are all of the slab's bids and no others, each as its buyer made it.
  claim if result is some(offers) {
    every offer in offers { is_stored(state, lot_id, offer) }
  }

  claim if result is some(offers) {
    every buyer_id: Text {
      every id: Text {
        if state.bids.row((lot_id, buyer_id, id)) is not none { has_offer(offers, buyer_id, id) }
      }
    }
  }

  claim if result is some(offers) { offers.size == state.bids.count_in(:under(lot_id)) }

  // A later bid has a later id, whoever made it.
  claim if result is some(offers) {
    every i in 1..offers.size { offers[i - 1].id <= offers[i].id }
  }

  if state.lots.get(lot_id)?.status != :closing { return none }
  var offers = List<Offer>()
  for row in state.bids.all().under(lot_id) {
    invariant every offer in offers { is_stored(state, lot_id, offer) }
    invariant offers.size + _rest.rows_left().size() == state.bids.count_in(:under(lot_id))
    invariant every buyer: Text {
      every bid_id: Text {
        key: (Text, Text, Text) = (lot_id, buyer, bid_id)
        state.bids.row(key) is none
          or _rest.rows_left().has(key)
          or has_offer(offers, buyer, bid_id)
      }
    }

    ((_, buyer_id, id), stored) = (row.key(), row.value())
    bid = stored.read(private_rows.read_as(buyer_id)) else panic("a bid's key names its owner")
    offers.push(Offer { id, buyer_id, bid })
  }

  offers.sorted_by(offer => offer.id[..])
}

spec fn is_stored(state: State, lot_id: Str, offer: Offer) -> Bool {
  state.bids.row((lot_id, offer.buyer_id, offer.id)) is some(stored)
    and stored.read(private_rows.read_as(offer.buyer_id)) == offer.bid
}

spec fn has_offer(offers: [Offer], buyer_id: Str, id: Str) -> Bool {
  any offer in offers { offer.buyer_id == buyer_id and offer.id == id }
}

// A slab's groups. Returns none unless the slab is being closed.
pub fn unseal_groups(state: State, lot_id: Str) -> List<Group>? {
  claim (result is not none) == (state.lots.row(lot_id)?.status == :closing)

  // These are all of the slab's groups, and as many as it has.
  claim if result is some(groups) { groups.size == state.groups.count_in(:under(lot_id)) }
  claim if result is some(groups) {
    every buyer_id: Text {
      every id: Text {
        if state.groups.row((lot_id, buyer_id, id)) is some(row) {
          any group in groups { row.read(private_rows.read_as(row.owner)) == group }
        }
      }
    }
  }

  if state.lots.get(lot_id)?.status != :closing { return none }
  state.groups.all().under(lot_id).values().map(stored => {
    stored.read(private_rows.read_as(stored.owner)) else panic("its owner can read a row")
  })
}

// Only staff see every winner and price.
pub fn whole_outcome(_: Staff<Text>, stored: Private<Outcome>) -> Outcome { open_outcome(stored) }

// A buyer sees only their own part of an outcome.
pub fn own_bill(caller: SignedIn<Text>, stored: Private<Outcome>) -> Bill {
  claim before bill_for(buyer_id, _) { buyer_id == caller.id }
  claim stored.read(private_rows.read_as(yard)) is some(sold)
    and result == bill_for(caller.id, sold.parts)

  bill_for(caller.id, open_outcome(stored).parts)
}

// This asks nothing of the caller, so only the two functions above may use it.
fn open_outcome(stored: Private<Outcome>) -> read Outcome {
  stored.read(private_rows.read_as(yard)) else panic("the yard owns every outcome")
}
