// Proves what a buyer's writes can tell them about other people's bids and groups. Nothing calls
// this code.
import error
import server/http { SignedIn }
import server/private_rows { Private }
import ./bid { Bid }
import ./bidding { BidKey, SlabLimit }
import ./bids
import ./group { Group }
import ./groups { GroupKey, NewGroup }
import ./state { State }

// Every write that reads the table of bids or of groups. Add a case for each new one.
pub type Write =
  | seal(BidKey, role: Int, Bid, SlabLimit)
  | take_back(BidKey)
  | seal_group(GroupKey, role: Int, NewGroup, bid_ids: List<Text>, SlabLimit)
  | take_back_group(GroupKey)

fn Write.key(self) -> BidKey {
  match self {
    :seal(key, _, _, _) | :take_back(key) => key
    :seal_group(key, _, _, _, _) | :take_back_group(key) => key
  }
}

fn refusal_of(caller: SignedIn<Text>, write: Write, state: State, now: Moment) -> error.Error? {
  var trial = copy state
  {
    // allow(lost-edit): only the answer matters.
    match write {
      :seal(key, role, bid, limit) => bids.seal(edit trial, key, role, bid, now, limit)
      :take_back(key) => bids.take_back(edit trial, caller, key, now)
      :seal_group(key, role, new, bid_ids, limit) =>
        groups.seal(edit trial, key, role, new, bid_ids, now, limit)
      :take_back_group(key) => groups.take_back(edit trial, caller, key, now)
    }
  } catch refusal {
    return refusal
  }

  none
}

// A write gets the same answer if a rival's bid is swapped for any other on that slab, from anyone
// but the writer. So it can't tell who has bid, or what they offer.
pub fn a_rivals_bid_changes_no_refusal(
  edit state: State,
  caller: SignedIn<Text>,
  write: Write,
  now: Moment,
  rivals_key: BidKey,
  other_key: BidKey,
  other_bid: Bid,
) -> ProofOnly<Bool> fails nothing {
  claim result

  if write.key().1 == rivals_key.1 or write.key().1 == other_key.1 { return proof_only(true) }
  if not state.bids.has(rivals_key) or other_key.0 != rivals_key.0 { return proof_only(true) }

  before = refusal_of(caller, write, state, now)
  state.bids.remove(rivals_key)
  if state.bids.has(other_key) { return proof_only(true) }
  state.bids.put(other_key, Private(other_key.1, other_bid))
  prove state.bids.count_in(:under(write.key().0))
    == (old state).bids.count_in(:under(write.key().0))
  prove state.bids.count_in(:under((write.key().0, write.key().1)))
    == (old state).bids.count_in(:under((write.key().0, write.key().1)))
  prove identical(state.bids.row(write.key()), (old state).bids.row(write.key()))
  after = refusal_of(caller, write, state, now)
  prove if write is :seal(_, _, _, _) { identical(before, after) }
  prove if write is :take_back(_) { identical(before, after) }
  prove if write is :seal_group(_, _, _, _, _) { identical(before, after) }
  prove if write is :take_back_group(_) { identical(before, after) }
  proof_only(identical(before, after))
}

// A write can't tell that a rival has bid at all, unless it's an approved buyer's bid or group, on
// a slab that this leaves with no room for it.
pub fn a_new_bid_changes_no_refusal(
  edit state: State,
  caller: SignedIn<Text>,
  write: Write,
  now: Moment,
  rivals_key: BidKey,
  rivals_bid: Bid,
) -> ProofOnly<Bool> fails nothing {
  claim result

  if write.key().1 == rivals_key.1 { return proof_only(true) }
  if write is :seal(key, role, _, limit)
      and state.may_bid(key.1, role)
      and key.0 == rivals_key.0
      and state.bids.count_under(key.0) + 1 >= limit.max_bids {
    return proof_only(true)
  }

  if write is :seal_group(key, role, new, _, limit)
      and state.may_bid(key.1, role)
      and key.0 == rivals_key.0
      and state.bids.count_under(key.0) + 1 + new.bids.size > limit.max_bids {
    return proof_only(true)
  }

  before = refusal_of(caller, write, state, now)
  state.bids.put(rivals_key, Private(rivals_key.1, rivals_bid))
  prove state.bids.count_in(:under((write.key().0, write.key().1)))
    == (old state).bids.count_in(:under((write.key().0, write.key().1)))
  prove identical(state.bids.row(write.key()), (old state).bids.row(write.key()))
  after = refusal_of(caller, write, state, now)
  proof_only(identical(before, after))
}

// A write can't tell whether a rival's bids are grouped, or how.
pub fn a_rivals_group_changes_no_refusal(
  edit state: State,
  caller: SignedIn<Text>,
  write: Write,
  now: Moment,
  rivals_key: GroupKey,
  rivals_group: Group,
) -> ProofOnly<Bool> fails nothing {
  claim result

  if write.key().1 == rivals_key.1 { return proof_only(true) }
  before = refusal_of(caller, write, state, now)
  state.groups.put(rivals_key, Private(rivals_key.1, rivals_group))
  after = refusal_of(caller, write, state, now)
  proof_only(identical(before, after))
}
