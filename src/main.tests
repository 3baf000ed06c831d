// These tests run the real server on a simulated network, disk and clock.
import json
import random
import server/access_test { Customer }
import server/request_search
import server/scenarios { Reply, TestClient, anonymous, wait }
import ./bid { Bid, max_price_cents }
import ./group { Kind }
import ./model { ModelGroup, breaks_no_group, can_all_be_sold, model_best, model_leftover }
import ./samples { standard_slab, tiny_bids, tiny_slab, walnut }
import ./scenes/helpers {
  BillLine, BillSent, all_bills, bid_json, bid_on, bills_in, cancel, cyrillic_ann, group_path,
  id_of, list_slab, log_in, path_of, refusal_in, relist, send_group, sign_up, sign_up_with_id,
  type_in, wait_past_closing, wide_piece,
}
import ./slab { Slab }

with scenarios

// A scene stops a job long before the planner's full effort is spent, whatever the job's own limit.
// plan.tests and test/largest.stet use the full effort.
const usual_settings: List<Text> = [
  "STAFF_NAME=yard",
  "STAFF_PASSWORD=yard password",
  "PLANNING_EFFORT=300000",
]

pub fn with_server(scene: fn()) { with_settings([], scene) }

pub fn with_three_bids_per_slab(scene: fn()) { with_settings(["MAX_BIDS_PER_SLAB=3"], scene) }

pub fn with_settings(more: List<Text>, scene: fn()) {
  scenarios.run(main, settings: usual_settings + more, scene)
}

// The scene has to call `start` itself.
pub fn with_stopped_server(scene: fn()) {
  scenarios.run(main, autostart: false, settings: usual_settings, scene)
}

// ## Generated auctions, checked against what was sent to the server

// These look alike, so only their ids can tell a reader who won.
const buyer_names: List<Text> = ["ann", cyrillic_ann, "\u{251}nn"]

data SentBid { id: Text, buyer: Int, bid: Bid }
data Auction { path: Text, slab: Slab, bids: List<SentBid>, groups: List<ModelGroup> = [] }

fn fits_somewhere(bid: Bid, slab: Slab) -> Bool {
  any mm in 0..slab.length_mm { bid.fits(slab, mm) }
}

// Lists a slab, and makes and withdraws some bids. Returns those that stand.
fn draw_auction(edit rng: random.Rng, staff: TestClient, buyers: [TestClient]) -> Auction {
  slab = tiny_slab(edit rng)
  path = list_slab(staff, slab)
  expect anonymous().get(path).json_at("slab") == json.encode(slab)

  // With fewer bidders, one of them often wins several pieces.
  bidders = 1 + rng.below(buyers.size)
  var standing = List<SentBid>()
  for bid in tiny_bids(edit rng) {
    buyer = rng.below(bidders)
    reply = buyers[buyer].post("{path}/bids", json.encode(bid))
    if not fits_somewhere(bid, slab) {
      could_fit = fits_somewhere(Bid { ..bid, price_cents: max_price_cents }, slab)
      expect reply.text_at("error") == if could_fit { "under_reserve" } else { "does_not_fit" }
    } else if rng.below(5) == 0 {
      expect buyers[buyer].delete("{path}/bids/{reply.text_at("id")}").status() == 204
    } else {
      standing.push(SentBid { id: reply.text_at("id"), buyer, bid })
    }
  }

  Auction { path, slab, bids: standing }
}

// Adds some groups, and withdraws a few of them again.
fn add_groups(edit rng: random.Rng, edit auction: Auction, buyers: [TestClient]) {
  (slab, path) = (auction.slab, auction.path)
  for _ in 0..rng.below(4) {
    (buyer, kind) = (rng.below(buyers.size), Kind.all[rng.below(2)])
    bids = tiny_bids(edit rng)
      .filter(bid => fits_somewhere(bid, slab))
      .first_items(2 + rng.below(2))
      .map(bid => bid)
    if bids.size < 2 or auction.bids.size + bids.size > 10 { continue }
    reply = send_group(path, buyers[buyer], kind.name, bids.map(bid => json.encode(bid)))
    if kind is :all_or_none and not can_all_be_sold(slab, bids, (1 << bids.size) - 1, 0) {
      expect refusal_in(reply) == "422 does_not_fit_together"
    } else if rng.below(5) == 0 {
      expect buyers[buyer].delete(group_path(path, reply)).status() == 204
    } else {
      auction.groups.push(ModelGroup {
        kind,
        bids: List.filled_by(bids.size, i => auction.bids.size + i),
      })

      for i, bid in bids {
        auction.bids.push(SentBid { id: reply.text_at("bids.{i}.id"), buyer, bid })
      }
    }
  }
}

// Returns the pieces that each buyer won.
fn check_cutting_list(auction: Auction, buyer_ids: [Text], list: Reply) -> List<List<BillLine>> {
  slab = auction.slab
  var won = List.filled(buyer_names.size, List<BillLine>()), end_mm = 0, worth = 0, sold = 0
  for i in 0..list.int_at("parts.size") {
    (from_mm, to_mm) = (list.int_at("parts.{i}.from_mm"), list.int_at("parts.{i}.to_mm"))
    expect from_mm == end_mm
    end_mm = to_mm
    kind = list.text_at("parts.{i}.kind")
    if kind == "leftover" { worth += model_leftover(slab, from_mm, to_mm) }
    if kind != "piece" { continue }

    bid_id = list.text_at("parts.{i}.sale.bid_id")
    at = auction.bids.find_where(sent => sent.id == bid_id) else panic("that bid doesn't stand")
    sent = auction.bids[at]
    sold |= 1 << at
    expect to_mm - from_mm == sent.bid.length_mm and sent.bid.fits(slab, from_mm)
    expect list.text_at("parts.{i}.sale.buyer") == buyer_names[sent.buyer]
    expect list.text_at("parts.{i}.sale.buyer_id") == buyer_ids[sent.buyer]
    won[sent.buyer].push(BillLine { bid_id, from_mm, to_mm, price_cents: sent.bid.price_cents })
    worth += sent.bid.price_cents * 1000
  }

  expect end_mm == slab.length_mm and list.json_at("is_best") == "true"
  expect worth == model_best(slab, auction.bids.map(sent => sent.bid), auction.groups)
  expect breaks_no_group(auction.groups, sold)
  won
}

fn check_own_bids(auction: Auction, buyer: Int, listed: Reply, won: [BillLine]) {
  own = auction.bids.filter(sent => sent.buyer == buyer)
  expect listed.int_at("bids.size") == own.size
  for i, sent in own {
    has_won = won.any(line => line.bid_id == sent.id)
    expect listed.json_at("bids.{i}.bid") == json.encode(sent.bid)
    expect listed.text_at("bids.{i}.result") == if has_won { "won" } else { "lost" }
  }
}

test "slabs that close together are each sold for the most, and billed as they were bid" (
  seed: u64,
) {
  set_time_limit(5m)
  with_server(() => {
    var rng = random.new(seed), auctions = List<Auction>()
    (staff, accounts) = (log_in("yard"), buyer_names.map(name => sign_up_with_id(name)))
    (buyers, buyer_ids) = (accounts.map(account => account.0), accounts.map(account => account.1))
    for _ in 0..12 { auctions.push(draw_auction(edit rng, staff, buyers)) }
    for edit auction in auctions[..8] { add_groups(edit rng, edit auction, buyers) }
    wait_past_closing()

    var owed = List<BillSent>()
    for auction in auctions {
      won = check_cutting_list(auction, buyer_ids, staff.get("{auction.path}/cutting-list"))
      var bills = List<BillSent>()
      for buyer, pieces in won {
        check_own_bids(auction, buyer, buyers[buyer].get("{auction.path}/bids"), pieces)
        if pieces.is_empty() { continue }
        total_cents = pieces.sum(piece => piece.price_cents)
        bills.push(BillSent {
          slab_id: id_of(auction.path),
          buyer: buyer_names[buyer],
          buyer_id: buyer_ids[buyer],
          pieces,
          total_cents,
        })
      }

      expect bills_in(staff.get("{auction.path}/bills")).sorted_by(bill => bill.buyer[..])
        == bills.sorted_by(bill => bill.buyer[..])
      owed += bills
    }

    for buyer, name in buyer_names {
      expect all_bills(buyers[buyer]) == owed.filter(bill => bill.buyer == name).reversed()
    }
  })
}

test "once bidding has ended, every new bid is told so, and a repeat gets its first reply" (
  seed: u64,
) {
  set_time_limit(120s)
  with_server(() => {
    var rng = random.new(seed), accepted = List<(TestClient, Text, Text)>()
    (staff, ann) = (log_in("yard"), sign_up("ann"))
    slab = draw_auction(edit rng, staff, [ann]).path
    bodies = tiny_bids(edit rng).map(bid => json.encode(bid))
    for i, body in bodies {
      sender = ann.with_header("idempotency-key", "bid-{i}")
      reply = sender.post("{slab}/bids", body)
      if reply.status() == 201 { accepted.push((sender, body, reply.body)) }
    }

    if rng.below(2) == 0 { wait_past_closing() } else { _ = cancel(slab, staff) }
    for body in bodies {
      expect ann.post("{slab}/bids", body).text_at("error") == "bidding_ended"
    }

    for (sender, body, first) in accepted { expect sender.post("{slab}/bids", body).body == first }
  })
}

// The tests below find each route by themselves. If one can't make a request work, send it here.
fn set_up_customer(name: Str) -> Customer {
  (buyer, spare, staff) = (sign_up(name), log_in(name), log_in("yard"))
  _ = bid_on(list_slab(staff, walnut()), buyer, 1000, 600, 50_000)
  for kind in ["all_or_none", "at_most_one"] {
    bids = [json.encode(wide_piece), bid_json(600, 400, 40_000)]
    expect send_group(list_slab(staff, walnut()), buyer, kind, bids).status() == 201
  }

  // Another slab closes, so that the buyer has a bill and staff have a leftover to relist.
  sold = list_slab(staff, walnut(), open_for: 10s)
  _ = bid_on(sold, buyer, 1000, 600, 50_000)
  wait(15s)
  expect cancel(path_of(relist(sold, staff, 1004)), staff).status() == 200
  expect cancel(path_of(type_in(sold, staff, 1004, standard_slab(900))), staff).status() == 200
  Customer {
    people: [buyer],
    staff: [staff],
    staff_only: [
      "POST /slabs",
      "POST /slabs/:id/cancel",
      "POST /slabs/:id/relist",
      "GET /slabs/:id/cutting-list",
      "GET /slabs/:id/bills",
      "GET /buyers",
      "POST /buyers/:id/approve",
      "POST /buyers/:id/suspend",
    ],
    leavers: [(spare, spare.new_request("POST", "/logout", ""))],
  }
}

test "each route keeps buyers apart" {
  set_time_limit(5m)

  // Slabs are public, and any buyer may bid on any of them.
  access_test.run(with_server, set_up_customer, [
    :shared("GET /slabs"),
    :shared("GET /slabs/:id"),
    :shared_input("GET /slabs/:id/bids", "id"),
    :shared_input("POST /slabs/:id/bids", "id"),
    :shared_input("POST /slabs/:id/groups", "id"),
  ])
}

test "no sequence of requests breaks a rule" (seed: request_search.Seed) {
  set_time_limit(5m)
  request_search.run(with_server, seed, set_up_customer)
}
