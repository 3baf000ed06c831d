// The routes for a buyer's own sealed bids.
import error
import json { Json }
import settings
import server/http { Created, Reply, Request, Response, SignedIn }
import server/private_rows { Private }
import server/saved_state { Tx }
import server/verbs { Verbs }
import ./access
import ./bid { Bid, max_bids_per_slab, max_price_cents }
import ./bill { Bill }
import ./group { Group, Kind }
import ./lot_status { check_takes_bids }
import ./slab { Slab }
import ./state { State, Status, database }
import ./survey { Survey }

pub const max_bids_per_buyer = 20  // on one slab

// The most bids that a slab takes, which main provides.
pub data SlabLimit { max_bids: Int } where 1 <= max_bids <= max_bids_per_slab

pub fn add_routes(edit router: http.Router<Text>) {
  router.read("GET /slabs/:id/bids", list)

  // allow(mass-assignment): a Bid is all the buyer's to say. Its owner is kept beside it.
  router.write("POST /slabs/:id/bids", place)
  router.write("DELETE /slabs/:id/bids/:bid_id", withdraw)
}

pub type BidKey = (Text, Text, Text)  // the ids of its lot, its buyer and itself

pub type BidResult = pending | won | lost | canceled

pub data BidResponse {
  id: Text,
  bid: Bid,
  result: BidResult,
  group_id: Text? = none,
  group_kind: Kind? = none,
}

pub BidResponse is Json

data BidsResponse is Json { bids: List<BidResponse> }

fn list(caller: SignedIn<Text>, request: Request, id: Str) -> BidsResponse {
  database.read(request, state => {
    status = error.found(state.lots.get(id)).status
    bill = state.outcomes.get(id).map(stored => access.own_bill(caller, stored))
    var bids = List<BidResponse>()
    for row in state.bids.all().under((id, caller.id)) {
      bid = access.own_bid(caller, row.value()) else panic("a bid's key names its owner")
      (_, _, bid_id) = row.key()
      group = group_of(caller, state, row.key())
      bids.push(BidResponse {
        id: bid_id,
        bid,
        result: result_of(bid_id, status, bill),
        group_id: group?.id,
        group_kind: group?.kind,
      })
    }

    BidsResponse { bids }
  })
}

data Membership { id: Text, kind: Kind }

// The group that this bid of the caller's is in.
fn group_of(caller: SignedIn<Text>, state: State, key: BidKey) -> Membership? {
  claim (result is none) == every group_id: Text {
    not holds(caller, state.groups.row((key.0, key.1, group_id)), key.2)
  }

  (lot_id, buyer_id, bid_id) = key
  for row in state.groups.all().under((lot_id, buyer_id)) {
    group = access.own_group(caller, row.value()) else panic("a group's key names its owner")
    prove group.bid_ids.has(bid_id)
      == holds(caller, state.groups.row((lot_id, buyer_id, row.key().2)), bid_id)
    if group.bid_ids.has(bid_id) { return Membership { id: row.key().2, kind: group.kind } }
  }

  none
}

spec fn holds(caller: SignedIn<Text>, row: Private<Group>?, bid_id: Str) -> Bool {
  row is some(stored)
    and access.own_group(caller, stored) is some(group)
    and group.bid_ids.has(bid_id)
}

fn result_of(bid_id: Str, status: Status, bill: Bill?) -> BidResult {
  match status {
    :open | :closing => :pending
    :canceled => :canceled
    :closed => {
      lines = bill?.lines else panic("a closed slab has an outcome")
      if lines.any(line => line.bid_id == bid_id) { :won } else { :lost }
    }
  }
}

fn place(caller: SignedIn<Text>, request: Request, id: Str, bid: Bid) -> Response {
  submit(
    caller,
    request,
    id,
    slab => check_can_win(Survey(slab), bid),
    (state, tx, limit) => {
      bid_id = tx.new_id()
      seal(edit state, (id, tx.user_id, bid_id), tx.role, bid, tx.now, limit)
      Created(BidResponse { id: bid_id, bid, result: :pending }).respond()
    },
  )
}

// A lone bid and a group both go through this, so they're refused in the same order.
pub inline fn submit(
  caller: SignedIn<Text>,
  request: Request,
  id: Str,
  check_terms: fn(Slab) fails error.Error,
  save: fn(edit State, edit Tx, SlabLimit) -> Response fails error.Error,
) -> Response {
  slab = error.found(database.state().lots.get(id)).slab

  // Someone who may not bid is refused before any work is done for them. That takes a write, which
  // saves nothing, so that a repeat of a bid that was accepted still gets its first reply.
  if not database.state().may_bid(caller.id, caller.role) {
    return database.write(request, caller, (_, _) => fail not_approved())
  }

  // A slab's measurements never change, so other writers needn't wait while this is worked out.
  request.compute(() => check_terms(slab)) catch refusal {
    // It may be too late to mend the bid. That isn't checked first, since a repeat of a bid that
    // was accepted has to reach the write to get its first reply.
    check_takes_bids(database.state(), id, Clock.now())
    fail refusal
  }

  limit = settings.Given<SlabLimit>.get()
  database.write(request, caller, (state, tx) => save(edit state, edit tx, limit))
}

// privacy.stet proves what this and `take_back` can give away, so put any new refusal in them.
pub fn seal(edit state: State, key: BidKey, role: Int, bid: Bid, now: Moment, limit: SlabLimit) {
  // An approved buyer's bid that's in time is accepted if there's room, and is stored as it was
  // made.
  claim succeeds
    == ((old state).may_bid(key.1, role)
      and (old state).lots.row(key.0) is some(lot)
      and lot.takes_bids(now)
      and (old state).bids.count_in(:under((key.0, key.1))) < max_bids_per_buyer
      and (old state).bids.count_in(:under(key.0)) < limit.max_bids)

  claim if succeeds { state.bids.row(key) == Private(key.1, bid) }
  claim every other: BidKey {
    if other != key {
      identical(state.bids.row(other), (old state).bids.row(other))
    }
  }

  (lot_id, buyer_id, _) = key
  check_has_room(state, lot_id, buyer_id, role, 1, now, limit)
  state.bids.insert(key, Private(buyer_id, bid))
}

// Refuses unless the buyer may make `count` more bids on this slab now.
pub fn check_has_room(
  state: State,
  lot_id: Str,
  buyer_id: Str,
  role: Int,
  count: Size,
  now: Moment,
  limit: SlabLimit,
) {
  if not state.may_bid(buyer_id, role) { fail not_approved() }
  check_takes_bids(state, lot_id, now)
  own_count = state.bids.count_under((lot_id, buyer_id))
  if own_count > max_bids_per_buyer - count {
    fail error.conflict("You have {own_count} bids on this slab.", code: "too_many_bids")
  }

  // This tells a buyer something about other people's bids, as README.md explains.
  if state.bids.count_under(lot_id) > limit.max_bids - count {
    if count > 1 {
      fail error.conflict("This slab can't take that many bids.", code: "slab_full")
    }

    fail error.conflict("This slab can't take any more bids.", code: "slab_full")
  }
}

fn not_approved() -> error.Error {
  error.forbidden("Only a buyer whom the yard has approved may bid.", code: "not_approved")
}

fn withdraw(caller: SignedIn<Text>, request: Request, id: Str, bid_id: Str) -> Response {
  database.write(request, caller, (state, tx) => {
    take_back(edit state, caller, (id, tx.user_id, bid_id), tx.now)
    http.empty(204)
  })
}

pub fn take_back(edit state: State, caller: SignedIn<Text>, key: BidKey, now: Moment) {
  claim succeeds
    == ((old state).bids.row(key) is not none
      and (old state).lots.row(key.0) is some(lot)
      and lot.takes_bids(now)
      and every group_id: Text {
        not holds(caller, (old state).groups.row((key.0, key.1, group_id)), key.2)
      })

  claim if succeeds { state.bids.row(key) is none }
  claim every other: BidKey {
    if other != key {
      identical(state.bids.row(other), (old state).bids.row(other))
    }
  }

  if not state.bids.has(key) { fail error.not_found() }
  check_takes_bids(state, key.0, now)
  if group_of(caller, state, key) is not none {
    fail error.conflict("This bid can only be withdrawn with its group.", code: "in_group")
  }

  state.bids.remove(key)
}

// Refuses a bid that can't be sold any part of the slab, while its buyer can still mend it.
pub fn check_can_win(survey: Survey, bid: Bid) {
  claim succeeds == any mm in 0..survey.slab.length_mm { bid.is_honored(survey.slab, mm) }

  if survey.places(bid).has(true) { return }
  if survey.places(Bid { ..bid, price_cents: max_price_cents }).has(true) {
    fail error.new(
      422,
      "The price is under the reserve wherever this piece fits.",
      code: "under_reserve",
    )
  }

  fail error.new(422, "No part of this slab meets these limits.", code: "does_not_fit")
}
