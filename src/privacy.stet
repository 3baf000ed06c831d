// Proves what a buyer's writes can tell them about other people's bids and groups. Nothing calls
// this code.
import error
import server/http { SignedIn }
import server/private_rows { Private }
import ./bid { Bid }
import ./bidding { BidKey, GroupKey, SlabLimit }
import ./bids
import ./group { Group }
import ./groups { NewGroup }
import ./state { State }

// Every write that reads the table of bids or of groups. Add a case for each new one.
pub type Write =
  | seal(BidKey, role: Int, Bid, SlabLimit)
  | take_back(BidKey)
  | seal_group(GroupKey, role: Int, NewGroup, bid_ids: List<Text>, SlabLimit)
  | take_back_group(GroupKey)

// The slab that a write is about, and the buyer who makes it.
data Writer { lot_id: Text, buyer_id: Text }

fn Write.writer(self) -> Writer {
  match self {
    :seal(key, _, _, _) | :take_back(key) => Writer { lot_id: key.lot_id, buyer_id: key.buyer_id }
    :seal_group(key, _, _, _, _) | :take_back_group(key) => Writer {
      lot_id: key.lot_id,
      buyer_id: key.buyer_id,
    }
  }
}

fn refusal_of(caller: SignedIn<Text>, write: Write, state: State, now: Moment) -> error.Error? {
  var trial = copy state
  {
    // allow(lost-edit): only the answer matters.
    match write {
      :seal(key, role, bid, limit) => bids.seal(edit trial, key, role, bid, now, limit)
      :take_back(key) => bids.take_back(edit trial, caller, key, now)
      :seal_group(key, role, new, bid_ids, limit) =>
        groups.seal(edit trial, key, role, new, bid_ids, now, limit)
      :take_back_group(key) => groups.take_back(edit trial, caller, key, now)
    }
  } catch refusal {
    return refusal
  }

  none
}

// A write gets the same answer if a rival's bid is swapped for any other on that slab, from anyone
// but the writer. So it can't tell who has bid, or what they offer.
pub fn a_rivals_bid_changes_no_refusal(
  edit state: State,
  caller: SignedIn<Text>,
  write: Write,
  now: Moment,
  rivals_key: BidKey,
  other_key: BidKey,
  other_bid: Bid,
) -> ProofOnly<Bool> fails nothing {
  claim result

  Writer { lot_id, buyer_id } = write.writer()
  if buyer_id == rivals_key.buyer_id or buyer_id == other_key.buyer_id { return proof_only(true) }
  if not state.bids.has(rivals_key.stored()) or other_key.lot_id != rivals_key.lot_id {
    return proof_only(true)
  }

  before = refusal_of(caller, write, state, now)
  state.bids.remove(rivals_key.stored())
  if state.bids.has(other_key.stored()) { return proof_only(true) }
  state.bids.put(other_key.stored(), Private(other_key.buyer_id, other_bid))
  prove state.bids.count_in(:under(lot_id)) == (old state).bids.count_in(:under(lot_id))
  prove state.bids.count_in(:under((lot_id, buyer_id)))
    == (old state).bids.count_in(:under((lot_id, buyer_id)))
  prove if write is :seal(key, _, _, _) | :take_back(key) {
    identical(state.bids.row(key.stored()), (old state).bids.row(key.stored()))
  }

  after = refusal_of(caller, write, state, now)
  prove if write is :seal(_, _, _, _) { identical(before, after) }
  prove if write is :take_back(_) { identical(before, after) }
  prove if write is :seal_group(_, _, _, _, _) { identical(before, after) }
  prove if write is :take_back_group(_) { identical(before, after) }
  proof_only(identical(before, after))
}

// A write can't tell that a rival has bid at all, unless it's an approved buyer's bid or group, on
// a slab that this leaves with no room for it.
pub fn a_new_bid_changes_no_refusal(
  edit state: State,
  caller: SignedIn<Text>,
  write: Write,
  now: Moment,
  rivals_key: BidKey,
  rivals_bid: Bid,
) -> ProofOnly<Bool> fails nothing {
  claim result

  Writer { lot_id, buyer_id } = write.writer()
  if buyer_id == rivals_key.buyer_id { return proof_only(true) }
  if write is :seal(key, role, _, limit)
      and state.may_bid(key.buyer_id, role)
      and key.lot_id == rivals_key.lot_id
      and state.bids.count_under(key.lot_id) + 1 >= limit.max_bids {
    return proof_only(true)
  }

  if write is :seal_group(key, role, new, _, limit)
      and state.may_bid(key.buyer_id, role)
      and key.lot_id == rivals_key.lot_id
      and state.bids.count_under(key.lot_id) + 1 + new.bids.size > limit.max_bids {
    return proof_only(true)
  }

  before = refusal_of(caller, write, state, now)
  state.bids.put(rivals_key.stored(), Private(rivals_key.buyer_id, rivals_bid))
  prove state.bids.count_in(:under((lot_id, buyer_id)))
    == (old state).bids.count_in(:under((lot_id, buyer_id)))
  prove if write is :seal(key, _, _, _) | :take_back(key) {
    identical(state.bids.row(key.stored()), (old state).bids.row(key.stored()))
  }

  after = refusal_of(caller, write, state, now)
  proof_only(identical(before, after))
}

// A write can't tell whether a rival's bids are grouped, or how.
pub fn a_rivals_group_changes_no_refusal(
  edit state: State,
  caller: SignedIn<Text>,
  write: Write,
  now: Moment,
  rivals_key: GroupKey,
  rivals_group: Group,
) -> ProofOnly<Bool> fails nothing {
  claim result

  if write.writer().buyer_id == rivals_key.buyer_id { return proof_only(true) }
  before = refusal_of(caller, write, state, now)
  state.groups.put(rivals_key.stored(), Private(rivals_key.buyer_id, rivals_group))
  after = refusal_of(caller, write, state, now)
  proof_only(identical(before, after))
}
