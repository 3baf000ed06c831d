// These tests break each rule in `State.rules` on purpose. The routes never do, so nothing else
// would notice if a rule were weakened or removed.
import ./cutting { Offer, Sale }
import ./group { Kind }
import ./samples { plain_bid, plain_slab }

const early = Moment.epoch()
const closing_time = Moment.epoch() + 1h

fn open_lot() -> Lot {
  Lot { name: "Plain", slab: plain_slab(2000), closes_at: closing_time }
}

fn listed() -> State {
  var state = State {}
  state.lots.insert("lot", open_lot())
  for buyer in ["ann", "bo"] { state.standings.insert(buyer, :approved) }
  state
}

// Returns whether the rules let `user_id` make this edit. The only member of staff is "yard".
fn is_allowed(before: State, user_id: Str, now: Moment, make_edit: fn(edit State)) -> Bool {
  var after = copy before
  var tx = saved_state.fake_tx(user_id, now, if user_id == "yard" { staff_role } else { 0 })
  make_edit(edit after)
  saved_state.run_rules(before, after, edit tx)
  tx.broken_rule is none
}

test "only staff list a slab, and its terms never change" {
  expect is_allowed(State {}, "yard", early, state => state.lots.insert("lot", open_lot()))
  expect not is_allowed(State {}, "ann", early, state => state.lots.insert("lot", open_lot()))
  expect not is_allowed(listed(), "yard", early, state => state.lots.remove("lot"))
  for changed in [
    Lot { ..open_lot(), slab: plain_slab(1999) },
    Lot { ..open_lot(), closes_at: early },
  ] {
    expect not is_allowed(listed(), "yard", early, state => state.lots.put("lot", changed))
  }
}

fn add_bid(edit state: State, buyer: Str, owner: Str) {
  state.bids.insert(("lot", buyer, "1"), Private(owner, plain_bid(1000, 20_000)))
}

fn remove_bid(edit state: State) { state.bids.remove(("lot", "ann", "1")) }

fn with_bid() -> State {
  var state = listed()
  add_bid(edit state, "ann", "ann")
  state
}

test "only its buyer makes or withdraws a bid" {
  expect is_allowed(listed(), "ann", early, state => add_bid(edit state, "ann", "ann"))
  expect not is_allowed(listed(), "bo", early, state => add_bid(edit state, "ann", "ann"))
  expect not is_allowed(listed(), "bo", early, state => add_bid(edit state, "bo", "ann"))
  expect not is_allowed(listed(), "bo", early, state => add_bid(edit state, "ann", "bo"))
  expect is_allowed(with_bid(), "ann", early, remove_bid)
  expect not is_allowed(with_bid(), "yard", early, remove_bid)
}

test "only an approved buyer bids, and anyone withdraws" {
  (user_id, standing) = (each("cy", "yard"), each(Standing.all))
  var state = listed()
  if standing is not :waiting { state.standings.insert(user_id, standing) }
  expect is_allowed(state, user_id, early, next => add_bid(edit next, user_id, user_id))
    == (user_id == "cy" and standing is :approved)

  add_bid(edit state, user_id, user_id)
  expect is_allowed(state, user_id, early, next => next.bids.remove(("lot", user_id, "1")))
}

test "bids don't change after closing" {
  expect is_allowed(with_bid(), "ann", closing_time - 1ms, remove_bid)
  expect not is_allowed(with_bid(), "ann", closing_time, remove_bid)
  expect not is_allowed(listed(), "ann", closing_time, state => add_bid(edit state, "ann", "ann"))

  var unlisted = listed()
  unlisted.lots.remove("lot")
  expect not is_allowed(unlisted, "ann", early, state => add_bid(edit state, "ann", "ann"))
}

test "a slab's bids are within the limit" {
  var state = listed()
  for i in 1..max_bids_per_slab { add_bid(edit state, "buyer {i}", "buyer {i}") }
  expect is_allowed(state, "ann", early, next => add_bid(edit next, "ann", "ann"))
  add_bid(edit state, "bo", "bo")
  expect not is_allowed(state, "ann", early, next => add_bid(edit next, "ann", "ann"))
}

fn set_status(edit state: State, status: Status) {
  state.lots.put("lot", Lot { ..open_lot(), status })
}

fn being_closed() -> State {
  var state = with_bid()
  set_status(edit state, :closing)
  state
}

fn anns_offer() -> Offer {
  Offer { id: "1", buyer_id: "ann", bid: plain_bid(1000, 20_000) }
}

// Closes the slab, with a cutting list that sells this offer from a slab of this length.
fn sell(edit state: State, offer: Offer, length_mm: Int = 2000) {
  parts = cutting_list(plain_slab(length_mm), [Sale { offer, from_mm: 0 }]) else panic("it fits")
  state.outcomes.put("lot", Private(yard, Outcome { parts, max_missed_cents: 0 }))
  set_status(edit state, :closed)
}

test "a slab closes on time, and for good" {
  expect is_allowed(listed(), "", closing_time, state => set_status(edit state, :closing))
  expect not is_allowed(listed(), "yard", early, state => set_status(edit state, :closing))
  expect not is_allowed(being_closed(), "yard", early, state => set_status(edit state, :open))
  expect not is_allowed(being_closed(), "ann", early, remove_bid)
}

test "a slab gets one cutting list as it closes, for good" {
  expect is_allowed(being_closed(), "", closing_time, state => sell(edit state, anns_offer()))
  expect not is_allowed(with_bid(), "", closing_time, state => sell(edit state, anns_offer()))
  expect not is_allowed(being_closed(), "", closing_time, state => set_status(edit state, :closed))

  expect not is_allowed(being_closed(), "", closing_time, state => {
    sell(edit state, anns_offer())
    set_status(edit state, :closing)
  })

  var sold = being_closed()
  sell(edit sold, anns_offer())
  unsold = Outcome {
    parts: [Part { from_mm: 0, to_mm: 2000, kind: :leftover }],
    max_missed_cents: 0,
  }

  expect not is_allowed(sold, "yard", closing_time, state => state.outcomes.remove("lot"))
  expect not is_allowed(
    sold,
    "yard",
    closing_time,
    state => state.outcomes.put("lot", Private(yard, unsold)),
  )
}

test "a cutting list suits its slab, and sells only what was bid for" {
  for forged in [
    Offer { ..anns_offer(), buyer_id: "bo" },
    Offer { ..anns_offer(), bid: plain_bid(1000, 20_001) },
  ] {
    expect not is_allowed(being_closed(), "", closing_time, state => sell(edit state, forged))
  }

  expect not is_allowed(
    being_closed(),
    "",
    closing_time,
    state => sell(edit state, anns_offer(), 1999),
  )
}

test "each piece on a cutting list has to match a bid, and not just the first" {
  var state = being_closed()
  state.bids.insert(("lot", "bo", "2"), Private("bo", plain_bid(500, 9000)))
  price_cents = each(9000, 8999)
  bos_offer = Offer { id: "2", buyer_id: "bo", bid: plain_bid(500, price_cents) }
  sales = [Sale { offer: anns_offer(), from_mm: 0 }, Sale { offer: bos_offer, from_mm: 1004 }]
  parts = cutting_list(plain_slab(2000), sales) else panic("they fit")
  was_allowed = is_allowed(state, "", closing_time, next => {
    next.outcomes.put("lot", Private(yard, Outcome { parts, max_missed_cents: 0 }))
    set_status(edit next, :closed)
  })

  expect was_allowed == (price_cents == 9000)
}

// A slab that's closed gets its cutting list, so that only the status is in question.
fn move_to(edit state: State, status: Status) {
  if status is :closed { sell(edit state, anns_offer()) } else { set_status(edit state, status) }
}

test "a slab begins open, and its status changes in just three ways" {
  (from, to) = (each(Status.all), each(Status.all))
  (user_id, now) = (each("yard", "ann", ""), each(closing_time - 1ms, closing_time))
  is_staff = user_id == "yard"
  expect is_allowed(State {}, user_id, now, state => set_status(edit state, to))
    == (is_staff and to is :open)

  var before = with_bid()
  move_to(edit before, from)
  may_move = (from is :open and to is :closing and now == closing_time)
    or (from is :open and to is :canceled and now < closing_time and is_staff)
    or (from is :closing and to is :closed)
  if from != to {
    expect is_allowed(before, user_id, now, state => move_to(edit state, to)) == may_move
  }
}

test "only staff cancel a slab, and only before closing" {
  expect is_allowed(listed(), "yard", early, state => set_status(edit state, :canceled))
  expect not is_allowed(listed(), "ann", early, state => set_status(edit state, :canceled))
  expect not is_allowed(listed(), "yard", closing_time, state => set_status(edit state, :canceled))
  expect not is_allowed(being_closed(), "yard", early, state => set_status(edit state, :canceled))
}

test "only staff change a standing" {
  (user_id, to) = (each("yard", "ann", "bo", ""), each(Standing.approved, Standing.suspended))
  expect is_allowed(State {}, user_id, early, state => state.standings.put("ann", to))
    == (user_id == "yard")

  var decided = State {}
  decided.standings.put("ann", to)
  expect is_allowed(decided, user_id, early, state => state.standings.remove("ann"))
    == (user_id == "yard")
}

// Each of these edits is allowed by itself.
test "a change of standing touches no slab, bid or cutting list" {
  var with_yards_bid = listed()
  add_bid(edit with_yards_bid, "yard", "yard")
  suspends = each(false, true)
  touched = each("slab", "bid", "cutting list")
  before = if touched == "cutting list" { being_closed() } else { with_yards_bid }
  was_allowed = is_allowed(before, "yard", early, state => {
    if suspends { state.standings.put("ann", :suspended) }
    match touched {
      "slab" => set_status(edit state, :canceled)
      "bid" => state.bids.remove(("lot", "yard", "1"))
      else => sell(edit state, anns_offer())
    }
  })

  expect was_allowed == not suspends
}

// ## Groups

fn add_anns_bids(edit state: State, ids: [Str]) {
  for id in ids {
    state.bids.put(("lot", "ann", id), Private("ann", plain_bid(500, 9000)))
  }
}

fn put_group(
  edit state: State,
  id: Str,
  bid_ids: List<Text>,
  kind: Kind = :all_or_none,
  owner: Str = "ann",
) {
  state.groups.put(("lot", "ann", id), Private(owner, Group { kind, bid_ids }))
}

fn add_group(edit state: State, kind: Kind = :all_or_none, owner: Str = "ann") {
  add_anns_bids(edit state, ["1", "2"])
  put_group(edit state, "g", ["1", "2"], kind, owner)
}

fn with_group(kind: Kind = :all_or_none) -> State {
  var state = listed()
  add_group(edit state, kind)
  state
}

fn remove_group(edit state: State) {
  state.groups.remove(("lot", "ann", "g"))
  for id in ["1", "2"] { state.bids.remove(("lot", "ann", id)) }
}

test "only its buyer makes or withdraws a group, before closing" {
  (user_id, now) = (each("ann", "bo", "yard"), each(closing_time - 1ms, closing_time))
  may_change = user_id == "ann" and now < closing_time
  expect is_allowed(listed(), user_id, now, state => add_group(edit state)) == may_change
  expect is_allowed(with_group(), user_id, now, remove_group) == may_change
  expect not is_allowed(listed(), user_id, now, state => add_group(edit state, owner: "bo"))
}

test "a group is stored with all of its bids, which are new and in no other" {
  bid_ids = each<List<Text>>(["2", "3"], ["2", "4"], ["1", "2"], ["2", "2"])
  has_second = each(false, true)
  was_allowed = is_allowed(with_bid(), "ann", early, state => {
    add_anns_bids(edit state, ["2", "3"])
    put_group(edit state, "g", bid_ids)
    if has_second { put_group(edit state, "h", bid_ids) }
  })

  expect was_allowed == (bid_ids == ["2", "3"] and not has_second)
}

test "a group is withdrawn with all of its bids, and never changes" {
  gone = [each(false, true), each(false, true), each(false, true)]
  was_allowed = is_allowed(with_group(), "ann", early, state => {
    if gone[0] { state.groups.remove(("lot", "ann", "g")) }
    if gone[1] { state.bids.remove(("lot", "ann", "1")) }
    if gone[2] { state.bids.remove(("lot", "ann", "2")) }
  })

  expect was_allowed == (gone[0] == gone[1] and gone[1] == gone[2])
  expect not is_allowed(with_group(), "ann", early, state => add_group(edit state, :at_most_one))
  expect not is_allowed(with_group(), "ann", early, state => {
    state.bids.put(("lot", "ann", "1"), Private("ann", plain_bid(500, 8000)))
  })
}

test "a cutting list breaks no group" {
  (kind, count) = (each(Kind.all), each(0..=2))
  var state = with_group(kind)
  set_status(edit state, :closing)
  sales = List.filled_by(count, i => Sale {
    offer: Offer { id: "{i + 1}", buyer_id: "ann", bid: plain_bid(500, 9000) },
    from_mm: 504 * i,
  })

  parts = cutting_list(plain_slab(2000), sales) else panic("they fit")
  was_allowed = is_allowed(state, "", closing_time, next => {
    next.outcomes.put("lot", Private(yard, Outcome { parts, max_missed_cents: 0 }))
    set_status(edit next, :closed)
  })

  expect was_allowed == (count != if kind is :all_or_none { 1 } else { 2 })
}

// ## Relisting

// Ann has won the first 1,000 mm, which leaves 996 from 1,004.
fn with_leftover() -> State {
  var state = being_closed()
  sell(edit state, anns_offer())
  state
}

fn rest_of_lot() -> Lot {
  Lot { ..open_lot(), slab: plain_slab(996), source: ("lot", 1004) }
}

fn may_list(before: State, user_id: Str, lot: Lot) -> Bool {
  is_allowed(before, user_id, early, state => state.lots.insert("rest", lot))
}

test "only staff relist, and a slab's source never changes" {
  user_id = each("yard", "ann", "")
  expect may_list(with_leftover(), user_id, rest_of_lot()) == (user_id == "yard")

  var relisted = with_leftover()
  relisted.lots.insert("rest", rest_of_lot())
  unlinked = Lot { ..rest_of_lot(), source: none }
  expect not is_allowed(relisted, user_id, early, state => state.lots.put("rest", unlinked))
}

test "a relisted slab is a leftover, as it was measured" {
  expect not may_list(being_closed(), "yard", rest_of_lot())
  for forged in [
    Lot { ..rest_of_lot(), slab: plain_slab(997) },
    Lot { ..rest_of_lot(), slab: Slab { ..plain_slab(996), kerf_mm: 3 } },
    Lot { ..rest_of_lot(), source: ("other", 1004) },
    Lot { ..rest_of_lot(), source: ("lot", 0), slab: plain_slab(1000) },
  ] {
    expect not may_list(with_leftover(), "yard", forged)
  }
}

test "a slab that's typed in has any terms, but is no longer than the leftover that it holds" {
  typed = Lot { ..rest_of_lot(), is_retyped: true }
  length_mm = each(1, 996, 997)
  mended = Lot { ..typed, slab: Slab { ..plain_slab(length_mm), kerf_mm: 3 } }
  expect may_list(with_leftover(), "yard", mended) == (length_mm <= 996)
  expect not may_list(being_closed(), "yard", typed)
  for source in [("other", 1004), ("lot", 0)] {
    expect not may_list(with_leftover(), "yard", Lot { ..typed, source })
  }
}

test "the store takes a second slab for a leftover only if the first was canceled" {
  var state = with_leftover()
  status = each(Status.all)
  state.lots.insert("rest", Lot { ..rest_of_lot(), status, is_retyped: each(false, true) })
  again = Lot { ..rest_of_lot(), is_retyped: each(false, true) }
  expect state.lots.has_conflict("again", again) == (status is not :canceled)
}
