// The routes for a buyer's own sealed bids.
import error
import json { Json }
import server/http { Created, Reply, Request, Response, SignedIn }
import server/private_rows { Private }
import server/verbs { Verbs }
import ./access
import ./bid { Bid }
import ./bidding {
  BidKey, BidResponse, BidResult, SlabLimit, check_can_win, check_has_room, max_bids_per_buyer,
  submit,
}
import ./bill { Bill }
import ./group { Group, Kind }
import ./lot_status { check_takes_bids }
import ./state { State, Status, database }
import ./survey { Survey }

pub fn add_routes(edit router: http.Router<Text>) {
  router.read("GET /slabs/:id/bids", list)

  // allow(mass-assignment): a Bid is all the buyer's to say. Its owner is kept beside it.
  router.write("POST /slabs/:id/bids", place)
  router.write("DELETE /slabs/:id/bids/:bid_id", withdraw)
}

data BidsResponse is Json { bids: List<BidResponse> }

fn list(caller: SignedIn<Text>, request: Request, id: Str) -> BidsResponse {
  database.read(request, state => {
    status = error.found(state.lots.get(id)).status
    bill = state.outcomes.get(id).map(stored => access.own_bill(caller, stored))
    var bids = List<BidResponse>()
    for row in state.bids.all().under((id, caller.id)) {
      bid = access.own_bid(caller, row.value()) else panic("a bid's key names its owner")
      (lot_id, buyer_id, bid_id) = row.key()
      group = group_of(caller, state, BidKey { lot_id, buyer_id, bid_id })
      bids.push(BidResponse {
        id: bid_id,
        bid,
        result: result_of(bid_id, status, bill),
        group_id: group?.id,
        group_kind: group?.kind,
      })
    }

    BidsResponse { bids }
  })
}

data Membership { id: Text, kind: Kind }

// The group that this bid of the caller's is in.
fn group_of(caller: SignedIn<Text>, state: State, key: BidKey) -> Membership? {
  claim (result is none) == every group_id: Text {
    not holds(caller, state.groups.row((key.lot_id, key.buyer_id, group_id)), key.bid_id)
  }

  BidKey { lot_id, buyer_id, bid_id } = key
  for row in state.groups.all().under((lot_id, buyer_id)) {
    (_, _, id) = row.key()
    group = access.own_group(caller, row.value()) else panic("a group's key names its owner")
    prove group.bid_ids.has(bid_id)
      == holds(caller, state.groups.row((lot_id, buyer_id, id)), bid_id)
    if group.bid_ids.has(bid_id) { return Membership { id, kind: group.kind } }
  }

  none
}

spec fn holds(caller: SignedIn<Text>, row: Private<Group>?, bid_id: Str) -> Bool {
  row is some(stored)
    and access.own_group(caller, stored) is some(group)
    and group.bid_ids.has(bid_id)
}

fn result_of(bid_id: Str, status: Status, bill: Bill?) -> BidResult {
  match status {
    :open | :closing => :pending
    :canceled => :canceled
    :closed => {
      lines = bill?.lines else panic("a closed slab has an outcome")
      if lines.any(line => line.bid_id == bid_id) { :won } else { :lost }
    }
  }
}

fn place(caller: SignedIn<Text>, request: Request, id: Str, bid: Bid) -> Response {
  submit(
    caller,
    request,
    id,
    slab => check_can_win(Survey(slab), bid),
    (state, tx, limit) => {
      bid_id = tx.new_id()
      key = BidKey { lot_id: id, buyer_id: tx.user_id, bid_id }
      seal(edit state, key, tx.role, bid, tx.now, limit)
      Created(BidResponse { id: bid_id, bid, result: :pending }).respond()
    },
  )
}

// privacy.stet proves what this and `take_back` can give away, so put any new refusal in them.
pub fn seal(edit state: State, key: BidKey, role: Int, bid: Bid, now: Moment, limit: SlabLimit) {
  // An approved buyer's bid that's in time is accepted if there's room, and is stored as it was
  // made.
  claim succeeds
    == ((old state).may_bid(key.buyer_id, role)
      and (old state).lots.row(key.lot_id) is some(lot)
      and lot.takes_bids(now)
      and (old state).bids.count_in(:under((key.lot_id, key.buyer_id))) < max_bids_per_buyer
      and (old state).bids.count_in(:under(key.lot_id)) < limit.max_bids)

  claim if succeeds { state.bids.row(key.stored()) == Private(key.buyer_id, bid) }
  claim every other: BidKey {
    if other != key {
      identical(state.bids.row(other.stored()), (old state).bids.row(other.stored()))
    }
  }

  check_has_room(state, key.lot_id, key.buyer_id, role, 1, now, limit)
  state.bids.insert(key.stored(), Private(key.buyer_id, bid))
}

fn withdraw(caller: SignedIn<Text>, request: Request, id: Str, bid_id: Str) -> Response {
  database.write(request, caller, (state, tx) => {
    take_back(edit state, caller, BidKey { lot_id: id, buyer_id: tx.user_id, bid_id }, tx.now)
    http.empty(204)
  })
}

pub fn take_back(edit state: State, caller: SignedIn<Text>, key: BidKey, now: Moment) {
  claim succeeds
    == ((old state).bids.row(key.stored()) is not none
      and (old state).lots.row(key.lot_id) is some(lot)
      and lot.takes_bids(now)
      and every group_id: Text {
        not holds(caller, (old state).groups.row((key.lot_id, key.buyer_id, group_id)), key.bid_id)
      })

  claim if succeeds { state.bids.row(key.stored()) is none }
  claim every other: BidKey {
    if other != key {
      identical(state.bids.row(other.stored()), (old state).bids.row(other.stored()))
    }
  }

  if not state.bids.has(key.stored()) { fail error.not_found() }
  check_takes_bids(state, key.lot_id, now)
  if group_of(caller, state, key) is not none {
    fail error.conflict("This bid can only be withdrawn with its group.", code: "in_group")
  }

  state.bids.remove(key.stored())
}
