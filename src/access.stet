// Who may see what. Private rows can only be read through these functions, as main.stet claims.
import server/http { SignedIn, Staff }
import server/private_rows { Private }
import ./bid { Bid }
import ./bill { Bill, bill_for }
import ./cutting { Offer }
import ./state { Outcome, State, yard }

// Returns none unless it's the caller's own bid. Staff get no exception.
pub fn own_bid(caller: SignedIn<Text>, stored: Private<Bid>) -> Bid? {
  claim (result is not none) == (stored.owner == caller.id)

  stored.read(private_rows.read_as(caller.id))
}

// A slab's bids, in the order that they were made. Returns none unless the slab is being closed.
pub fn unseal(state: State, lot_id: Str) -> List<Offer>? {
  claim (result is not none) == (state.lots.row(lot_id)?.status == :closing)

  if state.lots.get(lot_id)?.status != :closing { return none }
  var offers = List<Offer>()
  for row in state.bids.all().under(lot_id) {
    ((_, buyer_id, id), stored) = (row.key(), row.value())
    bid = stored.read(private_rows.read_as(buyer_id)) else panic("a bid's key names its owner")
    offers.push(Offer { id, buyer_id, bid })
  }

  offers.sorted_by(offer => offer.id[..])
}

// Only staff see every winner and price.
pub fn whole_outcome(_: Staff<Text>, stored: Private<Outcome>) -> Outcome {
  stored.read(private_rows.read_as(yard)) else panic("the yard owns every outcome")
}

// A buyer sees only their own part of an outcome.
pub fn own_bill(caller: SignedIn<Text>, stored: Private<Outcome>) -> Bill {
  claim before bill_for(buyer_id, _) { buyer_id == caller.id }

  outcome = stored.read(private_rows.read_as(yard)) else panic("the yard owns every outcome")
  bill_for(caller.id, outcome.parts)
}
