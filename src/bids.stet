// The routes for a buyer's own sealed bids.
import error
import json { Json }
import settings
import server/http { Created, Reply, Request, Response, SignedIn }
import server/private_rows { Private }
import server/verbs { Verbs }
import ./access
import ./bid { Bid, max_bids_per_slab, max_price_cents }
import ./bill { Bill }
import ./lots { check_takes_bids }
import ./slab { Slab }
import ./state { Status, database }
import ./survey { Survey }

const max_bids_per_buyer = 20  // on one slab

// The most bids that a slab takes, which main provides.
pub data SlabLimit { max_bids: Int } where 1 <= max_bids <= max_bids_per_slab

pub fn add_routes(edit router: http.Router<Text>) {
  router.read("GET /slabs/:id/bids", list)

  // allow(mass-assignment): a Bid is all the buyer's to say. Its owner is kept beside it.
  router.write("POST /slabs/:id/bids", place)
  router.write("DELETE /slabs/:id/bids/:bid_id", withdraw)
}

type BidResult = pending | won | lost | canceled

data BidResponse is Json { id: Text, bid: Bid, result: BidResult }
data BidsResponse is Json { bids: List<BidResponse> }

fn list(caller: SignedIn<Text>, request: Request, id: Str) -> BidsResponse {
  database.read(request, state => {
    status = error.found(state.lots.get(id)).status
    bill = state.outcomes.get(id).map(stored => access.own_bill(caller, stored))
    var bids = List<BidResponse>()
    for row in state.bids.all().under((id, caller.id)) {
      bid = access.own_bid(caller, row.value()) else panic("a bid's key names its owner")
      (_, _, bid_id) = row.key()
      bids.push(BidResponse { id: bid_id, bid, result: result_of(bid_id, status, bill) })
    }

    BidsResponse { bids }
  })
}

fn result_of(bid_id: Str, status: Status, bill: Bill?) -> BidResult {
  match status {
    :open | :closing => :pending
    :canceled => :canceled
    :closed => {
      lines = bill?.lines else panic("a closed slab has an outcome")
      if lines.any(line => line.bid_id == bid_id) { :won } else { :lost }
    }
  }
}

fn place(caller: SignedIn<Text>, request: Request, id: Str, bid: Bid) -> Response {
  // A slab's measurements never change, so other writers needn't wait while this is worked out.
  slab = error.found(database.state().lots.get(id)).slab
  request.compute(() => check_can_win(slab, bid))

  database.write(request, caller, (state, tx) => {
    check_takes_bids(state, id, tx.now)
    if state.bids.count_under((id, tx.user_id)) >= max_bids_per_buyer {
      fail error.conflict("You have {max_bids_per_buyer} bids on this slab.", code: "too_many_bids")
    }

    // This tells a buyer something about other people's bids, as README.md explains.
    if state.bids.count_under(id) >= settings.Given<SlabLimit>.get().max_bids {
      fail error.conflict("This slab can't take any more bids.", code: "slab_full")
    }

    bid_id = tx.new_id()
    state.bids.insert((id, tx.user_id, bid_id), Private(tx.user_id, bid))
    Created(BidResponse { id: bid_id, bid, result: :pending }).respond()
  })
}

fn withdraw(caller: SignedIn<Text>, request: Request, id: Str, bid_id: Str) -> Response {
  database.write(request, caller, (state, tx) => {
    key: (Text, Text, Text) = (id, tx.user_id, bid_id)
    if not state.bids.has(key) { fail error.not_found() }
    check_takes_bids(state, id, tx.now)
    state.bids.remove(key)
    http.empty(204)
  })
}

// Refuses a bid that can't be sold any part of the slab, while its buyer can still mend it.
fn check_can_win(slab: Slab, bid: Bid) {
  survey = Survey(slab)
  if survey.places(bid).has(true) { return }
  if survey.places(Bid { ..bid, price_cents: max_price_cents }).has(true) {
    fail error.new(
      422,
      "The price is under the reserve wherever this piece fits.",
      code: "under_reserve",
    )
  }

  fail error.new(422, "No part of this slab meets these limits.", code: "does_not_fit")
}
