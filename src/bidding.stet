// What lone bids and groups share: the limits, the checks that accept them, and how a bid is shown.
import error
import json { Json }
import settings
import server/http { Request, Response, SignedIn }
import server/saved_state { Tx }
import ./bid { Bid, max_bids_per_slab, max_price_cents }
import ./group { Kind }
import ./lot_status { check_takes_bids }
import ./slab { Slab }
import ./state { State, database }
import ./survey { Survey }

pub const max_bids_per_buyer = 20  // on one slab

// The most bids that a slab takes, which main provides.
pub data SlabLimit { max_bids: Int } where 1 <= max_bids <= max_bids_per_slab

pub data BidKey { lot_id: Text, buyer_id: Text, bid_id: Text }
pub data GroupKey { lot_id: Text, buyer_id: Text, group_id: Text }

// The tables' own keys are tuples, since the store can only find rows by the start of one of those.
pub fn BidKey.stored(self) -> (Text, Text, Text) { (@lot_id, @buyer_id, @bid_id) }

pub fn GroupKey.stored(self) -> (Text, Text, Text) { (@lot_id, @buyer_id, @group_id) }

pub type BidResult = pending | won | lost | canceled

pub data BidResponse {
  id: Text,
  bid: Bid,
  result: BidResult,
  group_id: Text? = none,
  group_kind: Kind? = none,
}

pub BidResponse is Json

// A lone bid and a group both go through this, so they're refused in the same order.
pub inline fn submit(
  caller: SignedIn<Text>,
  request: Request,
  id: Str,
  check_terms: fn(Slab) fails error.Error,
  save: fn(edit State, edit Tx, SlabLimit) -> Response fails error.Error,
) -> Response {
  slab = error.found(database.state().lots.get(id)).slab

  // Someone who may not bid is refused before any work is done for them. That takes a write, which
  // saves nothing, so that a repeat of a bid that was accepted still gets its first reply.
  if not database.state().may_bid(caller.id, caller.role) {
    return database.write(request, caller, (_, _) => fail not_approved())
  }

  // A slab's measurements never change, so other writers needn't wait while this is worked out.
  request.compute(() => check_terms(slab)) catch refusal {
    // It may be too late to mend the bid. That isn't checked first, since a repeat of a bid that
    // was accepted has to reach the write to get its first reply.
    check_takes_bids(database.state(), id, Clock.now())
    fail refusal
  }

  limit = settings.Given<SlabLimit>.get()
  database.write(request, caller, (state, tx) => save(edit state, edit tx, limit))
}

// Refuses a bid that can't be sold any part of the slab, while its buyer can still mend it.
pub fn check_can_win(survey: Survey, bid: Bid) {
  claim succeeds == any mm in 0..survey.slab.length_mm { bid.is_honored(survey.slab, mm) }

  if survey.places(bid).has(true) { return }
  if survey.places(Bid { ..bid, price_cents: max_price_cents }).has(true) {
    fail error.new(
      422,
      "The price is under the reserve wherever this piece fits.",
      code: "under_reserve",
    )
  }

  fail error.new(422, "No part of this slab meets these limits.", code: "does_not_fit")
}

// Refuses unless the buyer may make `count` more bids on this slab now.
pub fn check_has_room(
  state: State,
  lot_id: Str,
  buyer_id: Str,
  role: Int,
  count: Size,
  now: Moment,
  limit: SlabLimit,
) {
  if not state.may_bid(buyer_id, role) { fail not_approved() }
  check_takes_bids(state, lot_id, now)
  own_count = state.bids.count_under((lot_id, buyer_id))
  if own_count > max_bids_per_buyer - count {
    fail error.conflict("You have {own_count} bids on this slab.", code: "too_many_bids")
  }

  // This tells a buyer something about other people's bids, as README.md explains.
  if state.bids.count_under(lot_id) > limit.max_bids - count {
    if count > 1 {
      fail error.conflict("This slab can't take that many bids.", code: "slab_full")
    }

    fail error.conflict("This slab can't take any more bids.", code: "slab_full")
  }
}

fn not_approved() -> error.Error {
  error.forbidden("Only a buyer whom the yard has approved may bid.", code: "not_approved")
}
