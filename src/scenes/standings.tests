// Approving and suspending buyers, and what that lets them do.
import json
import random
import tasks
import server/scenarios { TestClient, anonymous, checkpoint, kill, start, stored_rows }
import ../main { with_server, with_settings, with_three_bids_per_slab }
import ../samples { standard_slab, walnut }
import ./helpers {
  AccountSent, account_json, bid_on, cancel, decide, is_not_approved, join, list_slab, log_in,
  names_listed, pages_of_buyers, parts_of, results_of, sign_up, sign_up_with_id, standing_of,
  wait_past_closing,
}

with scenarios

test "staff set a buyer's standing from any other, and it outlasts a crash" {
  with_server(() => {
    (staff, (ann, id)) = (log_in("yard"), join("ann"))
    expect ann.get("/me").body == account_json(id, "ann", "waiting")
    expect standing_of(staff) == "staff" and anonymous().get("/me").status() == 401
    for _ in 0..3 {
      (action, standing) = each(("approve", "approved"), ("suspend", "suspended"))
      reply = decide(staff, action, id)
      expect reply.status() == 200 and reply.body == account_json(id, "ann", standing)
      expect standing_of(ann) == standing
      kill()
      start([])
      expect standing_of(ann) == standing
    }
  })
}

test "only staff set a standing, and only a buyer's" {
  action = each("approve", "suspend")
  with_server(() => {
    (staff, (cy, cys_id)) = (log_in("yard"), join("cy"))
    expect decide(cy, action, cys_id).status() == 403
    expect decide(anonymous(), action, cys_id).status() == 401
    expect decide(staff, action, staff.get("/me").text_at("id")).status() == 404
    expect decide(staff, action, "nobody").status() == 404
    expect standing_of(cy) == "waiting" and standing_of(staff) == "staff"
  })
}

test "the log has each change of standing, and who made it" {
  with_server(() => {
    (staff, (_, id)) = (log_in("yard"), join("ann"))
    (staff_id, since) = (staff.get("/me").text_at("id"), checkpoint())
    for action in ["approve", "approve", "suspend", "suspend", "approve"] {
      _ = decide(staff, action, id)
    }

    lines = since.log_lines().filter(line => line.contains(id))
    expect lines.size == 3
    for i, standing in ["approved", "suspended", "approved"] {
      expect lines[i].ends_with("{json.quote(staff_id)} {standing} buyer {id}")
    }
  })
}

// ## The list of buyers

test "staff list the buyers, or just those of one standing" {
  with_server(() => {
    (staff, (ann, anns_id)) = (log_in("yard"), join("ann"))
    _ = decide(staff, "approve", anns_id)
    _ = decide(staff, "suspend", join("bo").1)
    _ = (join("cy"), join("di"))
    expect names_listed(staff, "") == [["ann", "bo", "cy", "di"]]
    expect names_listed(staff, "standing=waiting&limit=1") == [["cy"], ["di"]]
    for query in ["standing=staff", "standing=", "standing=Waiting", "limit=0", "limit=201"] {
      expect staff.get("/buyers?{query}").status() == 400
    }

    expect ann.get("/buyers").status() == 403
    before = staff.get("/buyers").body
    expect staff.get("/buyers?from=nonsense").body == before
    start([])
    expect staff.get("/buyers").body == before
  })
}

test "each buyer is listed once, on full pages, wherever staff come among them" (seed: u64) {
  set_time_limit(120s)
  with_server(() => {
    var rng = random.new(seed), joined = List<AccountSent>()
    staff = log_in("yard")
    for i in 0..rng.below(8) {
      if rng.below(4) == 0 {
        start(["STAFF_NAME=clerk{i}"])
        continue
      }

      id = join("buyer{i}").1
      (action, standing) =
        [("", "waiting"), ("approve", "approved"), ("suspend", "suspended")][rng.below(3)]
      if action != "" { _ = decide(staff, action, id) }
      joined.push(AccountSent { id, name: "buyer{i}", standing })
    }

    limit = 1 + rng.below(3)
    for standing in ["", "waiting", "approved", "suspended"] {
      wanted = joined.filter(buyer => standing == "" or buyer.standing == standing)
      filter = if standing == "" { "" } else { "&standing={standing}" }
      pages = pages_of_buyers(staff, "limit={limit}{filter}")
      expect pages
        == if wanted.is_empty() { [[]] } else { wanted.chunks(limit).map(page => copy page) }
    }
  })
}

// ## Who may bid

test "a buyer's bids are refused until staff approve her, and use up no key" {
  with_server(() => {
    (staff, (ann, id)) = (log_in("yard"), join("ann"))
    (slab, canceled) = (list_slab(staff, standard_slab()), list_slab(staff, standard_slab()))
    _ = cancel(canceled, staff)
    with_key = ann.with_header("idempotency-key", "first")
    expect standing_of(ann) == "waiting"
    expect is_not_approved(bid_on(slab, with_key, 1000, 400, 50_000))
    expect is_not_approved(bid_on(slab, ann, 1000, 400, 5))
    expect is_not_approved(bid_on(slab, ann, 3001, 400, 500_000))
    expect is_not_approved(bid_on(canceled, ann, 1000, 400, 50_000))

    _ = decide(staff, "approve", id)
    expect bid_on(slab, with_key, 1000, 400, 50_000).status() == 201
    wait_past_closing()
    expect ann.get("/bills").int_at("bills.0.total_cents") == 50_000
  })
}

test "only an approved buyer learns that a slab is full" {
  with_settings(["MAX_BIDS_PER_SLAB=1"], () => {
    (staff, (waiting, _), (suspended, id)) = (log_in("yard"), join("cy"), join("di"))
    _ = decide(staff, "suspend", id)
    (full, empty) = (list_slab(staff, standard_slab()), list_slab(staff, standard_slab()))
    expect bid_on(full, sign_up("ann"), 1000, 400, 50_000).status() == 201
    refused = bid_on(full, sign_up("bo"), 1000, 400, 50_000)
    expect refused.status() == 409 and refused.text_at("error") == "slab_full"
    for outsider in [waiting, suspended, staff] {
      reply = bid_on(full, outsider, 1000, 400, 50_000)
      expect is_not_approved(reply)
      expect reply.body == bid_on(empty, outsider, 1000, 400, 50_000).body
    }
  })
}

test "suspending a buyer stops only her new bids" {
  with_server(() => {
    (staff, (ann, id)) = (log_in("yard"), sign_up_with_id("ann"))
    (slab, with_key) =
      (list_slab(staff, standard_slab()), ann.with_header("idempotency-key", "first"))
    first = bid_on(slab, with_key, 1000, 400, 50_000)
    second = bid_on(slab, ann, 500, 400, 30_000).text_at("id")
    bids = ann.get("{slab}/bids").body
    expect decide(staff, "suspend", id).body == account_json(id, "ann", "suspended")
    expect ann.get("{slab}/bids").body == bids
    expect is_not_approved(bid_on(slab, ann, 1000, 400, 60_000))
    repeat = bid_on(slab, with_key, 1000, 400, 50_000)
    expect repeat.status() == 201 and repeat.body == first.body
    expect ann.delete("{slab}/bids/{second}").status() == 204

    wait_past_closing()
    expect results_of(ann, slab) == ["won"]
    expect ann.get("/bills").int_at("bills.0.total_cents") == 50_000
    _ = decide(staff, "approve", id)
    expect bid_on(list_slab(staff, walnut()), ann, 1000, 400, 50_000).status() == 201
  })
}

test "a suspended buyer with no room left is told that she isn't approved" {
  with_server(() => {
    (staff, (ann, id)) = (log_in("yard"), sign_up_with_id("ann"))
    slab = list_slab(staff, standard_slab())
    for _ in 0..20 { _ = bid_on(slab, ann, 100, 400, 9000) }
    expect bid_on(slab, ann, 100, 400, 9000).text_at("error") == "too_many_bids"
    _ = decide(staff, "suspend", id)
    expect is_not_approved(bid_on(slab, ann, 100, 400, 9000))
  })
}

test "bids that race with a change of standing count just if they were accepted" {
  (was, action) = each(("approve", "suspend"), ("suspend", "approve"))
  with_server(() => {
    (staff, (ann, id)) = (log_in("yard"), join("ann"))
    slab = list_slab(staff, standard_slab())
    _ = decide(staff, was, id)
    statuses = simulate(only: [], () => tasks.map_index(4, i => match i {
      0 => decide(staff, action, id).status()
      1 => bid_on(slab, ann, 1000, 400, 5).status()
      else => bid_on(slab, ann, 1000, 400, 50_000).status()
    }))

    expect statuses is [200, 403 | 422, 201 | 403, 201 | 403]
    expect results_of(ann, slab).size == statuses.count(status => status == 201)
  })
}

test "fifty strangers can't shut a real buyer out of a sale" {
  set_time_limit(120s)
  with_server(() => {
    (slab, ann) = (list_slab(log_in("yard"), standard_slab()), sign_up("ann"))
    var refused = 0
    for i in 0..50 {
      (stranger, _) = join("stranger{i}")
      for _ in 0..20 {
        if is_not_approved(bid_on(slab, stranger, 3000, 400, 120_000)) { refused += 1 }
      }
    }

    expect bid_on(slab, ann, 3000, 400, 500_000).status() == 201
    expect refused == 1000
    wait_past_closing()
    expect ann.get("/bills").int_at("bills.0.total_cents") == 500_000
  })
}

test "staff can't bid in a sale that they could cancel" {
  with_server(() => {
    staff = log_in("yard")
    slab = list_slab(staff, standard_slab())
    expect is_not_approved(bid_on(slab, staff, 1000, 400, 50_000))
    wait_past_closing()
    expect parts_of(staff.get("{slab}/cutting-list")) == ["leftover 0-3000"]
  })
}

// What a test has done with one account.
data Bidder {
  client: TestClient,
  id: Text,
  standing: Text,
  accepted: List<(Text, Text)> = [],  // each bid's idempotency key and first reply
  live_bids: List<Text> = [],
}

// Makes a new bid, which may be too low or too long, or on a slab that's full or canceled.
fn try_bid(
  edit rng: random.Rng,
  edit bidder: Bidder,
  key: Str,
  slab: Str,
  canceled: Str,
  is_full: Bool,
) {
  (target, length_mm, cents, usual_refusal) = match rng.below(6) {
    0 => (canceled, 1000, 50_000, "bidding_ended")
    1 => (slab, 3001, 500_000, "does_not_fit")
    2 => (slab, 1000, 5, "under_reserve")
    else => (slab, 1000, 50_000, if is_full { "slab_full" } else { "" })
  }

  before = stored_rows()
  reply = bid_on(target, bidder.client.with_header("idempotency-key", key), length_mm, 400, cents)
  if bidder.standing != "approved" {
    expect is_not_approved(reply) and stored_rows() == before
  } else if usual_refusal != "" {
    expect reply.text_at("error") == usual_refusal
  } else {
    bidder.accepted.push((key, reply.body))
    bidder.live_bids.push(reply.text_at("id"))
  }
}

test "whatever came before, a bid is taken just from an approved buyer, and others store nothing" (
  seed: u64,
) {
  set_time_limit(5m)
  with_three_bids_per_slab(() => {
    var rng = random.new(seed), bidders = List<Bidder>()
    staff = log_in("yard")
    (slab, canceled) = (list_slab(staff, standard_slab()), list_slab(staff, standard_slab()))
    _ = cancel(canceled, staff)
    bidders.push(Bidder { client: staff, id: staff.get("/me").text_at("id"), standing: "staff" })
    for name in ["ann", "bo", "cy"] {
      (client, id) = join(name)
      bidders.push(Bidder { client, id, standing: "waiting" })
    }

    for step in 0..60 {
      is_full = bidders.sum(bidder => bidder.live_bids.size) == 3
      edit bidder = bidders[rng.below(bidders.size)]
      match rng.below(8) {
        0 | 1 => {
          (action, standing) = if rng.below(3) == 0 {
            ("suspend", "suspended")
          } else {
            ("approve", "approved")
          }

          _ = decide(staff, action, bidder.id)
          if bidder.standing != "staff" { bidder.standing = standing }
        }
        2 => {
          (sender, before) = (bidder.client.with_header("idempotency-key", "{step}"), stored_rows())
          if bidder.live_bids.pop() is some(id) {
            expect sender.delete("{slab}/bids/{id}").status() == 204
          } else {
            expect sender.delete("{slab}/bids/none").status() == 404 and stored_rows() == before
          }
        }
        3 => for (key, first) in bidder.accepted {
          sender = bidder.client.with_header("idempotency-key", key)
          expect bid_on(slab, sender, 1000, 400, 50_000).body == first
        }
        else => try_bid(edit rng, edit bidder, "{step}", slab, canceled, is_full)
      }
    }

    for bidder in bidders {
      expect results_of(bidder.client, slab).size == bidder.live_bids.size
    }
  })
}
