// The routes for a buyer's own sealed groups of bids.
import codec
import error
import json { Json }
import server/http { Created, Reply, Request, Response, SignedIn }
import server/private_rows { Private }
import server/verbs { Verbs }
import ./access
import ./bid { Bid }
import ./bidding {
  BidKey, BidResponse, GroupKey, SlabLimit, check_can_win, check_has_room, max_bids_per_buyer,
  submit,
}
import ./group { Group, Kind, max_group_size, min_group_size }
import ./lot_status { check_takes_bids }
import ./packing { can_sell_all, fit_together }
import ./slab { Slab }
import ./state { State, database }
import ./survey { Survey }

pub fn add_routes(edit router: http.Router<Text>) {
  // allow(mass-assignment): a Bid is all the buyer's to say. Its owner is kept beside it.
  router.write("POST /slabs/:id/groups", place)
  router.write("DELETE /slabs/:id/groups/:group_id", withdraw)
}

type GroupBids = List<Bid>
  where min_group_size <= it.size <= max_group_size, "must have 2 to 8 bids"

pub data NewGroup { kind: Kind, bids: GroupBids }
pub NewGroup is Json

data GroupResponse is Json { id: Text, kind: Kind, bids: List<BidResponse> }

fn place(caller: SignedIn<Text>, request: Request, id: Str, new: NewGroup) -> Response {
  submit(
    caller,
    request,
    id,
    slab => check_terms(slab, new),
    (state, tx, limit) => {
      group_id = tx.new_id()
      bid_ids = ids_made_with(group_id, new.bids.size)
      key = GroupKey { lot_id: id, buyer_id: tx.user_id, group_id }
      seal(edit state, key, tx.role, new, bid_ids, tx.now, limit)
      bids = List.filled_by(bid_ids.size, i => BidResponse {
        id: bid_ids[i],
        bid: new.bids[i],
        result: :pending,
      })

      Created(GroupResponse { id: group_id, kind: new.kind, bids }).respond()
    },
  )
}

// An id is 14 hex digits for its time, and then 9 random bytes. The store's would count up within
// one change, so a winner's id would tell staff how many bids of its group came before it. These
// share the group's time instead, so each looks like a lone bid's, and they're still in order.
fn ids_made_with(group_id: Str, count: Int) -> List<Text> {
  var ids = List<Text>()
  for _ in 0..count { ids.push("{group_id[..14]}{codec.hex(Random.bytes(9))}") }
  ids.sorted()
}

// Refuses a group that could never win as its buyer meant, while they can still mend it.
fn check_terms(slab: Slab, new: NewGroup) {
  claim succeeds
    == ((every bid in new.bids {
      any mm in 0..slab.length_mm { bid.is_honored(slab, mm) }
    }) and (new.kind is :at_most_one or can_sell_all(slab, new.bids, (1 << new.bids.size) - 1, 0)))

  survey = Survey(slab)
  for i, bid in new.bids {
    check_can_win(survey, bid) catch refusal { fail error.with_field(refusal, "bids[{i}]") }
  }

  if new.kind is :all_or_none and not fit_together(slab, survey, new.bids) {
    fail error.new(
      422,
      "These pieces can't all be sold from this slab at once.",
      code: "does_not_fit_together",
    )
  }
}

// privacy.stet proves what this and `take_back` can give away, so put any new refusal in them.
pub fn seal(
  edit state: State,
  key: GroupKey,
  role: Int,
  new: NewGroup,
  bid_ids: List<Text>,
  now: Moment,
  limit: SlabLimit,
) {
  require bid_ids.size == new.bids.size

  // A group is accepted just if a lone bid would be, and there's room for all of its bids.
  claim succeeds
    == ((old state).may_bid(key.buyer_id, role)
      and (old state).lots.row(key.lot_id) is some(lot)
      and lot.takes_bids(now)
      and (old state).bids.count_in(:under((key.lot_id, key.buyer_id))) + new.bids.size
        <= max_bids_per_buyer
      and (old state).bids.count_in(:under(key.lot_id)) + new.bids.size <= limit.max_bids)

  claim if fails refusal {
    check_has_room(
      old state,
      key.lot_id,
      key.buyer_id,
      role,
      new.bids.size,
      now,
      limit,
    ) fails refusal
  }

  // It's stored whole, as it was made, or nothing is.
  claim if fails { identical(state, old state) }
  claim if succeeds {
    state.groups.row(key.stored()) == Private(key.buyer_id, Group { kind: new.kind, bid_ids })
  }

  claim if succeeds {
    every i, bid in new.bids {
      state.bids.row((key.lot_id, key.buyer_id, bid_ids[i])) == Private(key.buyer_id, bid)
    }
  }

  claim touches_only(old state, state, key, bid_ids)

  GroupKey { lot_id, buyer_id, .. } = key
  check_has_room(state, lot_id, buyer_id, role, new.bids.size, now, limit)
  for i, bid in new.bids {
    state.bids.insert((lot_id, buyer_id, bid_ids[i]), Private(buyer_id, bid))
  }

  state.groups.insert(key.stored(), Private(buyer_id, Group { kind: new.kind, bid_ids }))
}

fn withdraw(caller: SignedIn<Text>, request: Request, id: Str, group_id: Str) -> Response {
  database.write(request, caller, (state, tx) => {
    key = GroupKey { lot_id: id, buyer_id: tx.user_id, group_id }
    take_back(edit state, caller, key, tx.now)
    http.empty(204)
  })
}

pub fn take_back(edit state: State, caller: SignedIn<Text>, key: GroupKey, now: Moment) {
  claim succeeds
    == ((old state).groups.row(key.stored()) is not none
      and (old state).lots.row(key.lot_id) is some(lot)
      and lot.takes_bids(now))

  // It's withdrawn whole, or nothing is.
  claim if fails { identical(state, old state) }
  claim if succeeds {
    (old state).groups.row(key.stored()) is some(was)
      and access.own_group(caller, was) is some(gone)
      and state.groups.row(key.stored()) is none
      and (every id in gone.bid_ids { state.bids.row((key.lot_id, key.buyer_id, id)) is none })
      and touches_only(old state, state, key, gone.bid_ids)
  }

  GroupKey { lot_id, buyer_id, .. } = key
  row = error.found(state.groups.get(key.stored()))
  check_takes_bids(state, lot_id, now)
  group = access.own_group(caller, row) else panic("a group's key names its owner")
  for bid_id in group.bid_ids { state.bids.remove((lot_id, buyer_id, bid_id)) }
  state.groups.remove(key.stored())
}

// No other group has changed, and no bid but these.
spec fn touches_only(before: State, after: State, key: GroupKey, bid_ids: [Text]) -> Bool {
  (every other: GroupKey {
    if other != key {
      identical(after.groups.row(other.stored()), before.groups.row(other.stored()))
    }
  })
    and every other: BidKey {
      if other.lot_id != key.lot_id
          or other.buyer_id != key.buyer_id
          or not bid_ids.has(other.bid_id) {
        identical(after.bids.row(other.stored()), before.bids.row(other.stored()))
      }
    }
}
