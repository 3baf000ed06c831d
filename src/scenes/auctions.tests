// Generated auctions, checked against what was sent to the server.
import json
import random
import server/scenarios { Reply, TestClient, anonymous }
import ../bid { Bid, max_price_cents }
import ../group { Kind }
import ../main { with_server }
import ../model { ModelGroup, breaks_no_group, can_all_be_sold, model_best, model_leftover }
import ../samples { tiny_bids, tiny_slab }
import ../slab { Slab }
import ./helpers {
  BillLine, BillSent, all_bills, bills_in, cancel, cyrillic_ann, group_path, id_of, list_slab,
  log_in, refusal_in, send_group, sign_up, sign_up_with_id, wait_past_closing,
}

with scenarios

// These look alike, so only their ids can tell a reader who won.
const buyer_names: List<Text> = ["ann", cyrillic_ann, "\u{251}nn"]

data SentBid { id: Text, buyer: Int, bid: Bid }

data Auction { path: Text, slab: Slab, bids: List<SentBid>, groups: List<ModelGroup> = [] }

fn fits_somewhere(bid: Bid, slab: Slab) -> Bool {
  any mm in 0..slab.length_mm { bid.fits(slab, mm) }
}

// Lists a slab, and makes and withdraws some bids. Returns those that stand.
fn draw_auction(edit rng: random.Rng, staff: TestClient, buyers: [TestClient]) -> Auction {
  slab = tiny_slab(edit rng)
  path = list_slab(staff, slab)
  expect anonymous().get(path).json_at("slab") == json.encode(slab)

  // With fewer bidders, one of them often wins several pieces.
  bidders = 1 + rng.below(buyers.size)
  var standing = List<SentBid>()
  for bid in tiny_bids(edit rng) {
    buyer = rng.below(bidders)
    reply = buyers[buyer].post("{path}/bids", json.encode(bid))
    if not fits_somewhere(bid, slab) {
      could_fit = fits_somewhere(Bid { ..bid, price_cents: max_price_cents }, slab)
      expect reply.text_at("error") == if could_fit { "under_reserve" } else { "does_not_fit" }
    } else if rng.below(5) == 0 {
      expect buyers[buyer].delete("{path}/bids/{reply.text_at("id")}").status() == 204
    } else {
      standing.push(SentBid { id: reply.text_at("id"), buyer, bid })
    }
  }

  Auction { path, slab, bids: standing }
}

// Adds some groups, and withdraws a few of them again.
fn add_groups(edit rng: random.Rng, edit auction: Auction, buyers: [TestClient]) {
  (slab, path) = (auction.slab, auction.path)
  for _ in 0..rng.below(4) {
    (buyer, kind) = (rng.below(buyers.size), Kind.all[rng.below(2)])
    bids = tiny_bids(edit rng)
      .filter(bid => fits_somewhere(bid, slab))
      .first_items(2 + rng.below(2))
      .map(bid => bid)
    if bids.size < 2 or auction.bids.size + bids.size > 10 { continue }
    reply = send_group(path, buyers[buyer], kind.name, bids.map(bid => json.encode(bid)))
    if kind is :all_or_none and not can_all_be_sold(slab, bids, (1 << bids.size) - 1, 0) {
      expect refusal_in(reply) == "422 does_not_fit_together"
    } else if rng.below(5) == 0 {
      expect buyers[buyer].delete(group_path(path, reply)).status() == 204
    } else {
      auction.groups.push(ModelGroup {
        kind,
        bids: List.filled_by(bids.size, i => auction.bids.size + i),
      })

      for i, bid in bids {
        auction.bids.push(SentBid { id: reply.text_at("bids.{i}.id"), buyer, bid })
      }
    }
  }
}

// Returns the pieces that each buyer won.
fn check_cutting_list(auction: Auction, buyer_ids: [Text], list: Reply) -> List<List<BillLine>> {
  slab = auction.slab
  var won = List.filled(buyer_names.size, List<BillLine>()), end_mm = 0, worth = 0, sold = 0
  for i in 0..list.int_at("parts.size") {
    (from_mm, to_mm) = (list.int_at("parts.{i}.from_mm"), list.int_at("parts.{i}.to_mm"))
    expect from_mm == end_mm
    end_mm = to_mm
    kind = list.text_at("parts.{i}.kind")
    if kind == "leftover" { worth += model_leftover(slab, from_mm, to_mm) }
    if kind != "piece" { continue }

    bid_id = list.text_at("parts.{i}.sale.bid_id")
    at = auction.bids.find_where(sent => sent.id == bid_id) else panic("that bid doesn't stand")
    sent = auction.bids[at]
    sold |= 1 << at
    expect to_mm - from_mm == sent.bid.length_mm and sent.bid.fits(slab, from_mm)
    expect list.text_at("parts.{i}.sale.buyer") == buyer_names[sent.buyer]
    expect list.text_at("parts.{i}.sale.buyer_id") == buyer_ids[sent.buyer]
    won[sent.buyer].push(BillLine { bid_id, from_mm, to_mm, price_cents: sent.bid.price_cents })
    worth += sent.bid.price_cents * 1000
  }

  expect end_mm == slab.length_mm and list.json_at("is_best") == "true"
  expect worth == model_best(slab, auction.bids.map(sent => sent.bid), auction.groups)
  expect breaks_no_group(auction.groups, sold)
  won
}

fn check_own_bids(auction: Auction, buyer: Int, listed: Reply, won: [BillLine]) {
  own = auction.bids.filter(sent => sent.buyer == buyer)
  expect listed.int_at("bids.size") == own.size
  for i, sent in own {
    has_won = won.any(line => line.bid_id == sent.id)
    expect listed.json_at("bids.{i}.bid") == json.encode(sent.bid)
    expect listed.text_at("bids.{i}.result") == if has_won { "won" } else { "lost" }
  }
}

test "slabs that close together are each sold for the most, and billed as they were bid" (
  seed: u64,
) {
  set_time_limit(5m)
  with_server(() => {
    var rng = random.new(seed), auctions = List<Auction>()
    (staff, accounts) = (log_in("yard"), buyer_names.map(name => sign_up_with_id(name)))
    (buyers, buyer_ids) = (accounts.map(account => account.0), accounts.map(account => account.1))
    for _ in 0..12 { auctions.push(draw_auction(edit rng, staff, buyers)) }
    for edit auction in auctions[..8] { add_groups(edit rng, edit auction, buyers) }
    wait_past_closing()

    var owed = List<BillSent>()
    for auction in auctions {
      won = check_cutting_list(auction, buyer_ids, staff.get("{auction.path}/cutting-list"))
      var bills = List<BillSent>()
      for buyer, pieces in won {
        check_own_bids(auction, buyer, buyers[buyer].get("{auction.path}/bids"), pieces)
        if pieces.is_empty() { continue }
        total_cents = pieces.sum(piece => piece.price_cents)
        bills.push(BillSent {
          slab_id: id_of(auction.path),
          buyer: buyer_names[buyer],
          buyer_id: buyer_ids[buyer],
          pieces,
          total_cents,
        })
      }

      expect bills_in(staff.get("{auction.path}/bills")).sorted_by(bill => bill.buyer[..])
        == bills.sorted_by(bill => bill.buyer[..])
      owed += bills
    }

    for buyer, name in buyer_names {
      expect all_bills(buyers[buyer]) == owed.filter(bill => bill.buyer == name).reversed()
    }
  })
}

test "once bidding has ended, every new bid is told so, and a repeat gets its first reply" (
  seed: u64,
) {
  set_time_limit(120s)
  with_server(() => {
    var rng = random.new(seed), accepted = List<(TestClient, Text, Text)>()
    (staff, ann) = (log_in("yard"), sign_up("ann"))
    slab = draw_auction(edit rng, staff, [ann]).path
    bodies = tiny_bids(edit rng).map(bid => json.encode(bid))
    for i, body in bodies {
      sender = ann.with_header("idempotency-key", "bid-{i}")
      reply = sender.post("{slab}/bids", body)
      if reply.status() == 201 { accepted.push((sender, body, reply.body)) }
    }

    if rng.below(2) == 0 { wait_past_closing() } else { _ = cancel(slab, staff) }
    for body in bodies {
      expect ann.post("{slab}/bids", body).text_at("error") == "bidding_ended"
    }

    for (sender, body, first) in accepted { expect sender.post("{slab}/bids", body).body == first }
  })
}
