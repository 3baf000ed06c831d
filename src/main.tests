// These tests run the real server on a simulated network, disk and clock.
import json
import random
import tasks
import time
import server/access_test { Customer }
import server/request_search
import server/scenarios {
  Reply, TestClient, anonymous, as_user, becomes_true, checkpoint, kill, move_clock, served_routes,
  start, stored_rows, wait, write_file,
}
import ./bid { Bid, max_price_cents }
import ./group { Kind }
import ./model { ModelGroup, breaks_no_group, can_all_be_sold, model_best, model_leftover }
import ./samples {
  crack, knot, slab_of, standard_slab, stretch, tiny_bid, tiny_bids, tiny_slab, walnut,
}
import ./scenes/helpers {
  BillLine, BillSent, account_json, all_bills, bid_json, bid_on, bills_in, cancel, count_slabs,
  cyrillic_ann, decide, group_on, group_path, id_of, is_not_approved, list_slab, listing_of, log_in,
  names_listed, offer_tapered, parts_of, path_of, refusal_in, relist, results_of, send_group,
  sign_up, sign_up_with_id, slab_in, standing_of, try_to_log_in, type_in, wait_past_closing,
  wide_piece,
}
import ./slab { Slab }

with scenarios

// A scene stops a job long before the planner's full effort is spent, whatever the job's own limit.
// plan.tests and test/largest.stet use the full effort.
const usual_settings: List<Text> = [
  "STAFF_NAME=yard",
  "STAFF_PASSWORD=yard password",
  "PLANNING_EFFORT=300000",
]

pub fn with_server(scene: fn()) { with_settings([], scene) }

pub fn with_three_bids_per_slab(scene: fn()) { with_settings(["MAX_BIDS_PER_SLAB=3"], scene) }

pub fn with_settings(more: List<Text>, scene: fn()) {
  scenarios.run(main, settings: usual_settings + more, scene)
}

// The scene has to call `start` itself.
pub fn with_stopped_server(scene: fn()) {
  scenarios.run(main, autostart: false, settings: usual_settings, scene)
}

// ## Relisting

test "a leftover is relisted as a new slab, which outlasts a crash" {
  with_server(() => {
    (staff, ann) = (log_in("yard"), sign_up("ann"))
    slab = offer_tapered(staff, ann)
    wait_past_closing()
    (list, since) = (staff.get("{slab}/cutting-list"), checkpoint())
    expect parts_of(list) == ["piece 0-1000", "cut 1000-1004", "leftover 1004-3000"]

    body = `{"from_mm": 1004, "name": "Walnut 7, rest", "closes_at": "2027-03-08T12:00:00Z"}`
    rest = staff.post("{slab}/relist", body)
    expect rest.status() == 201 and path_of(rest) != slab and rest.text_at("status") == "open"
    expect rest.text_at("name") == "Walnut 7, rest"
    expect time.parse(rest.text_at("closes_at")) == time.parse("2027-03-08T12:00:00Z")
    expect slab_in(rest) == slab_of(
      [stretch(0, 796, 600, 30_000, 24_000), stretch(796, 1996, 450, 20_000, 15_000)],
      [knot(496, 536), crack(0, 96)],
    )
    expect since.log_lines().any(line => {
      line.contains("relisted slab") and line.contains(rest.text_at("id"))
    })

    kill()
    start([])
    expect count_slabs() == 2 and anonymous().get(path_of(rest)).body == rest.body
    expect results_of(ann, path_of(rest)).is_empty() and results_of(ann, slab) == ["won"]
    expect staff.get("{slab}/cutting-list").body == list.body
  })
}

test "a relisted slab is sold like any other, and its own leftover is relisted" {
  with_server(() => {
    (staff, bo) = (log_in("yard"), sign_up("bo"))
    slab = offer_tapered(staff, sign_up("ann"))
    wait_past_closing()
    rest = path_of(relist(slab, staff, 1004))
    expect refusal_in(bid_on(rest, bo, 700, 600, 90_000)) == "422 does_not_fit"
    expect refusal_in(bid_on(rest, bo, 1200, 450, 23_999)) == "422 under_reserve"
    expect bid_on(rest, bo, 1200, 450, 30_000).status() == 201

    wait_past_closing()
    expect parts_of(staff.get("{rest}/cutting-list"))
      == ["leftover 0-792", "cut 792-796", "piece 796-1996"]
    expect all_bills(bo).map(bill => "/slabs/{bill.slab_id} {bill.total_cents}") == ["{rest} 30000"]
    expect slab_in(relist(rest, staff, 0))
      == slab_of([stretch(0, 792, 600, 30_000, 24_000)], [knot(496, 536), crack(0, 96)])
  })
}

test "each of a slab's leftovers is relisted, with what's left of its knots" {
  with_server(() => {
    (staff, ann) = (log_in("yard"), sign_up("ann"))
    slab = list_slab(
      staff,
      slab_of(
        [stretch(0, 1000, 500), stretch(1000, 2000, 700), stretch(2000, 3000, 500)],
        [knot(996, 1000), knot(1990, 2030)],
      ),
    )

    _ = ann.post("{slab}/bids", json.encode(Bid { ..wide_piece, max_crack_mm: 0 }))
    wait_past_closing()
    expect slab_in(relist(slab, staff, 0)) == slab_of([stretch(0, 996, 500)])
    far_end = relist(slab, staff, 2004)
    expect slab_in(far_end) == slab_of([stretch(0, 996, 500)], [knot(0, 26)])

    bid = Bid { ..wide_piece, length_mm: 996, min_width_mm: 500 }
    statuses = [25, 26].map(max_knot_mm => {
      ann.post("{path_of(far_end)}/bids", json.encode(Bid { ..bid, max_knot_mm })).status()
    })

    expect statuses == [422, 201]
  })
}

test "the largest slab is relisted whole if it sold nothing" {
  with_server(() => {
    staff = log_in("yard")
    slab = list_slab(
      staff,
      slab_of(
        List.filled_by(500, i => stretch(40 * i, 40 * i + 40, 900 - i)),
        List.filled_by(500, i => if i % 2 == 0 { knot(i, i + 30) } else { crack(39 * i, 20_000) }),
      ),
    )

    wait_past_closing()
    expect relist(slab, staff, 0).json_at("slab") == staff.get(slab).json_at("slab")
  })
}

test "a piece, a cut, scrap or a place off the slab can't be relisted" {
  with_server(() => {
    (staff, ann) = (log_in("yard"), sign_up("ann"))
    slab = list_slab(staff, slab_of([stretch(0, 2600, 700), stretch(2600, 3000, 500)]))
    stub = list_slab(staff, slab_of([stretch(0, 599, 700)]))
    _ = bid_on(slab, ann, 2600, 700, 120_000)
    wait_past_closing()
    expect parts_of(staff.get("{slab}/cutting-list"))
      == ["piece 0-2600", "cut 2600-2604", "scrap 2604-3000"]
    for from_mm in [0, 2600, 2604, 3000, -1, 20_001, Int.max_value()] {
      expect refusal_in(relist(slab, staff, from_mm)) == "422 no_such_leftover"
    }

    expect refusal_in(relist(stub, staff, 0)) == "422 no_such_leftover" and count_slabs() == 2
  })
}

test "only staff relist, and only from a closed slab, and a refusal lists nothing" {
  with_server(() => {
    (staff, ann) = (log_in("yard"), sign_up("ann"))
    (slab, canceled) = (offer_tapered(staff, ann), list_slab(staff, standard_slab()))
    _ = cancel(canceled, staff)
    expect refusal_in(relist(slab, staff, 1004)) == "409 not_closed"

    wait_past_closing()
    expect relist(slab, ann, 1004).status() == 403
    expect relist(slab, anonymous(), 1004).status() == 401
    expect relist(slab, staff, 1004, name: " ").status() == 400
    expect refusal_in(relist(slab, staff, 1004, open_for: -24h)) == "400 already_past"
    expect refusal_in(relist(slab, staff, 1005)) == "422 no_such_leftover"
    expect refusal_in(relist(canceled, staff, 0)) == "409 not_closed"
    expect relist("/slabs/nothing", staff, 0).status() == 404
    expect refusal_in(relist("/slabs/nothing", staff, 0, open_for: -24h)) == "400 already_past"
    expect count_slabs() == 2
    expect relist(slab, staff, 1004).status() == 201 and count_slabs() == 3
  })
}

test "a leftover is relisted again only if its slab was canceled" {
  with_server(() => {
    (staff, ann) = (log_in("yard"), sign_up("ann"))
    slab = offer_tapered(staff, ann)
    wait_past_closing()
    mistake = path_of(relist(slab, staff, 1004))
    start([])
    expect refusal_in(relist(slab, staff, 1004)) == "409 already_relisted"
    expect cancel(mistake, staff).status() == 200
    expect refusal_in(relist(mistake, staff, 0)) == "409 not_closed"

    rest = path_of(relist(slab, staff, 1004))
    if each(false, true) { expect bid_on(rest, ann, 1200, 450, 30_000).status() == 201 }
    wait_past_closing()
    expect refusal_in(relist(slab, staff, 1004)) == "409 already_relisted"
    expect relist(rest, staff, 0).status() == 201 and count_slabs() == 4
  })
}

test "of requests that race for one leftover, only one relists it" {
  with_server(() => {
    staff = log_in("yard")
    slab = offer_tapered(staff, sign_up("ann"))
    wait_past_closing()
    replies = simulate(only: [], () => tasks.map_index(3, _ => relist(slab, staff, 1004)))
    expect replies.filter(reply => reply.status() != 201).map(refusal_in)
      == ["409 already_relisted", "409 already_relisted"]
    expect count_slabs() == 2
  })
}

test "whatever fails, a relisting that's repeated by its key lists one slab" {
  set_time_limit(5m)
  with_server(() => {
    staff = log_in("yard")
    slab = offer_tapered(staff, sign_up("ann"))
    wait_past_closing()
    sender = staff.with_header("idempotency-key", "rest")
    body = `{"from_mm": 1004, "name": "Rest", "closes_at": "2027-03-08T12:00:00Z"}`
    first = simulate(() => sender.post("{slab}/relist", body))

    expect becomes_true(15m, () => sender.post("{slab}/relist", body).end is :status(201))
    if first.end is :status(201) { expect sender.post("{slab}/relist", body).body == first.body }
    expect refusal_in(relist(slab, staff, 1004)) == "409 already_relisted" and count_slabs() == 2
  })
}

// ## Leftovers that are typed in again

test "a leftover that's typed in again has its new terms, and can't be listed a second time" {
  with_server(() => {
    (staff, ann) = (log_in("yard"), sign_up("ann"))
    slab = list_slab(staff, standard_slab())
    wait_past_closing()
    expect cancel(path_of(relist(slab, staff, 0)), staff).status() == 200

    mended = slab_of([stretch(0, 1000, 700, 32_000), stretch(1000, 2990, 600, 32_000)])
    since = checkpoint()
    typed = type_in(slab, staff, 0, mended)
    expect typed.status() == 201 and slab_in(typed) == mended and not typed.contains("slab_id")
    expect since.log_lines().any(line => {
      line.contains(typed.text_at("id")) and line.contains(id_of(slab))
    })

    for _ in 0..2 {
      expect refusal_in(relist(slab, staff, 0)) == "409 already_relisted"
      expect refusal_in(type_in(slab, staff, 0, mended)) == "409 already_relisted"
      kill()
      start([])
    }

    rest = path_of(typed)
    expect anonymous().get(rest).body == typed.body
    expect bid_on(rest, ann, 1000, 700, 35_000).status() == 201
    wait_past_closing()
    expect parts_of(staff.get("{rest}/cutting-list"))
      == ["piece 0-1000", "cut 1000-1004", "leftover 1004-2990"]
    expect slab_in(relist(rest, staff, 1004)) == slab_of([stretch(0, 1986, 600, 32_000)])
  })
}

test "a typed leftover is refused as a relisting is, and last for being too long" {
  with_server(() => {
    (staff, ann) = (log_in("yard"), sign_up("ann"))
    (slab, too_long) = (list_slab(staff, standard_slab()), standard_slab(3001))
    expect refusal_in(type_in(slab, staff, 0, standard_slab())) == "409 not_closed"
    expect refusal_in(type_in(slab, staff, 1, too_long)) == "409 not_closed"

    wait_past_closing()
    before = stored_rows()
    expect type_in(slab, anonymous(), 0, too_long).status() == 401
    expect type_in(slab, ann, 0, too_long).status() == 403
    for leftover in [`{"slab_id": "nothing"}`, `{"from_mm": 0}`, `{}`] {
      body = listing_of(walnut()).raw("leftover", leftover).finish()
      expect staff.post("/slabs", body).status() == 400
    }

    expect refusal_in(type_in("nothing", staff, 1, too_long, open_for: -1h)) == "400 already_past"
    for id in ["nothing", ""] { expect type_in(id, staff, 1, too_long).status() == 404 }
    for from_mm in [1, -1, 3000, Int.max_value()] {
      expect refusal_in(type_in(slab, staff, from_mm, too_long)) == "422 no_such_leftover"
    }

    expect refusal_in(type_in(slab, staff, 0, too_long)) == "422 longer_than_leftover"
    expect stored_rows() == before and count_slabs() == 1

    typed = type_in(slab, staff, 0, standard_slab())
    expect typed.status() == 201 and cancel(path_of(typed), staff).status() == 200
    expect relist(slab, staff, 0).status() == 201
    expect refusal_in(type_in(slab, staff, 0, too_long)) == "409 already_relisted"
  })
}

test "of relistings and typed slabs that race for one leftover, only one gets it" {
  set_time_limit(120s)
  with_server(() => {
    staff = log_in("yard")
    slab = list_slab(staff, standard_slab())
    wait_past_closing()
    replies = simulate(only: [], () => tasks.map_index(8, i => {
      if i % 2 == 0 { type_in(slab, staff, 0, standard_slab(2990)) } else { relist(slab, staff, 0) }
    }))

    expect replies.filter(reply => reply.status() != 201).map(refusal_in)
      == List.filled(7, "409 already_relisted")
    expect count_slabs() == 2
  })
}

// ## Drawn chains of leftovers

// What a test knows of a slab in a chain.
data Offcut {
  path: Text,
  offset_mm: Int = 0,            // where it starts on the first slab
  source: (Text, Int)? = none,   // the leftover that it was listed for
  has_first_terms: Bool = true,  // Neither it nor any slab that it came from was typed in.
  is_canceled: Bool = false,
}

data PartSent is json.Json { kind: Text, from_mm: Int, length_mm: Int }

fn sometimes_cancel(edit rng: random.Rng, staff: TestClient, edit offcut: Offcut) {
  if offcut.is_canceled or offcut.source is none or rng.below(6) > 0 { return }
  expect cancel(offcut.path, staff).status() == 200
  offcut.is_canceled = true
}

// Has staff relist or type in one part of a closed slab, and expects the one right answer.
fn try_listing(
  edit rng: random.Rng,
  staff: TestClient,
  edit chain: List<Offcut>,
  closed: Offcut,
  part: PartSent,
  is_typed: Bool,
) {
  source: (Text, Int) = (closed.path, part.from_mm)
  length_mm = if is_typed { max(part.length_mm + 1 - rng.below(4), 1) } else { part.length_mm }
  terms = Slab { ..slab_of([stretch(0, length_mm, 3, 0, 0)]), kerf_mm: 1, min_leftover_mm: 2 }
  reply = if is_typed {
    type_in(closed.path, staff, part.from_mm, terms)
  } else {
    relist(closed.path, staff, part.from_mm)
  }

  if part.kind != "leftover" {
    expect refusal_in(reply) == "422 no_such_leftover"
  } else if chain.any(other => other.source == source and not other.is_canceled) {
    expect refusal_in(reply) == "409 already_relisted"
  } else if length_mm > part.length_mm {
    expect refusal_in(reply) == "422 longer_than_leftover"
  } else {
    expect slab_in(reply).length_mm == length_mm and (not is_typed or slab_in(reply) == terms)
    var listed = Offcut {
      path: path_of(reply),
      offset_mm: closed.offset_mm + part.from_mm,
      source,
      has_first_terms: closed.has_first_terms and not is_typed,
    }

    sometimes_cancel(edit rng, staff, edit listed)
    chain.push(listed)
  }
}

// In each round Ann bids on the open slabs, and once they've closed, staff try to list the parts of
// every slab so far. Some slabs are canceled at once, and some after their bids.
fn run_chain(seed: u64, may_type_in: Bool) {
  var rng = random.new(seed), closed_count = 0
  (staff, ann, first) = (log_in("yard"), sign_up("ann"), tiny_slab(edit rng))
  var chain: List<Offcut> = [Offcut { path: list_slab(staff, first) }]
  for _ in 0..5 {
    for edit offcut in chain[closed_count..] {
      slab = slab_in(ann.get(offcut.path))
      if offcut.has_first_terms {
        expect slab == first.section(offcut.offset_mm, offcut.offset_mm + slab.length_mm)
      }

      for _ in 0..rng.below(3) {
        _ = ann.post("{offcut.path}/bids", json.encode(tiny_bid(edit rng)))
      }

      sometimes_cancel(edit rng, staff, edit offcut)
    }

    wait_past_closing()
    closed_count = chain.size
    var times_sold = List.filled(first.length_mm, 0)
    for offcut in copy chain {
      list = staff.get("{offcut.path}/cutting-list")
      if offcut.is_canceled {
        expect refusal_in(list) == "409 not_closed"
        continue
      }

      for part in json.decode<List<PartSent>>(list.json_at("parts")) {
        if part.kind == "piece" {
          for mm in 0..part.length_mm { times_sold[offcut.offset_mm + part.from_mm + mm] += 1 }
        }

        tries = if may_type_in { rng.below(3) } else { 1 }
        for _ in 0..tries {
          is_typed = may_type_in and rng.below(3) > 0
          try_listing(edit rng, staff, edit chain, offcut, part, is_typed)
        }
      }
    }

    expect times_sold.all(times => times <= 1)
  }
}

test "however often staff relist and cancel, no wood is sold twice or measured wrong" (seed: u64) {
  set_time_limit(5m)
  with_server(() => run_chain(seed, may_type_in: false))
}

test "whether it's relisted or typed in, one slab holds a leftover, and no wood is sold twice" (
  seed: u64,
) {
  set_time_limit(5m)
  with_server(() => run_chain(seed, may_type_in: true))
}

// ## Dismissing staff

// A start with these adds a member of staff, whose password is the one that `log_in` sends.
fn staff_settings(name: Str) -> List<Text> {
  ["STAFF_NAME={name}", "STAFF_PASSWORD={name} password"]
}

test "dismissed staff are shut out for good, and their slabs and approvals stand" {
  with_server(() => {
    (yard, ann) = (log_in("yard"), sign_up("ann"))
    (yards_id, slab) = (yard.get("/me").text_at("id"), list_slab(yard, standard_slab()))
    expect bid_on(slab, ann, 1000, 400, 50_000).status() == 201

    since = checkpoint()
    start(["DISMISS_STAFF=yard"] + staff_settings("office"))
    expect yard.get("/me").status() == 401 and cancel(slab, yard).status() == 401
    expect since.log_lines().any(line => line.contains("dismissed") and line.contains(yards_id))
    expect refusal_in(try_to_log_in("yard")) == "403 shut_out"
    office = log_in("office")
    expect standing_of(office) == "staff" and standing_of(ann) == "approved"

    kill()  // A clean stop would save when each session was last used.
    before = stored_rows()
    start([])
    expect stored_rows() == before

    start(["DISMISS_STAFF="] + staff_settings("yard"))
    expect yard.get("/me").status() == 401
    expect refusal_in(try_to_log_in("yard")) == "403 shut_out"
    expect anonymous().post("/join", "name=yard&password=a+new+password", :form).status() == 409

    wait_past_closing()
    expect results_of(ann, slab) == ["won"]
    expect ann.get("/bills").int_at("bills.0.total_cents") == 50_000
    expect office.get("{slab}/bills").int_at("bills.0.total_cents") == 50_000
    expect names_listed(office, "") == [["ann"]]
  })
}

test "the server won't start to dismiss a name that isn't staff's, and changes nothing" {
  name = each("ann", "yrad", "office", " ")
  with_server(() => {
    (yard, ann) = (log_in("yard"), sign_up("ann"))
    kill()
    since = checkpoint()
    start(["DISMISS_STAFF={name}"] + staff_settings("office"))
    expect since.exit_codes() == [2] and since.was_logged("DISMISS_STAFF")

    start(["DISMISS_STAFF="] + staff_settings("yard"))
    expect standing_of(yard) == "staff" and standing_of(ann) == "approved"
    expect try_to_log_in("office").status() == 401
  })
}

fn yard_data() -> List<scenarios.StoredRow> {
  ["lots", "outcomes", "bids", "groups", "standings"].flat_map(table => stored_rows(table))
}

test "every route treats dismissed staff as strangers, and the yard's data stays as it was" {
  set_time_limit(120s)
  name = each("yard", "YARD")
  with_server(() => {
    (ann, anns_id) = sign_up_with_id("ann")
    sessions = [log_in("yard"), log_in("yard").with_header("idempotency-key", "first")]
    sold = offer_tapered(sessions[0], ann)
    wait_past_closing()
    listing = listing_of(walnut()).finish()
    open = path_of(sessions[1].post("/slabs", listing))
    expect group_on(open, ann, "all_or_none", [(500, 30_000), (600, 40_000)]).status() == 201
    (before, bills) = (yard_data(), ann.get("/bills").body)

    start(["DISMISS_STAFF={name}"])
    scenarios.power_loss()
    start(["DISMISS_STAFF="])

    // The second session's `POST /slabs` repeats one that was accepted.
    for (method, pattern) in served_routes() {
      for id in [anns_id[..], id_of(sold), id_of(open)] {
        (path, body) = (pattern.replace(":id", id), if method == "POST" { listing[..] } else { "" })
        status = anonymous().call(method, path, body).status()
        for session in sessions { expect session.call(method, path, body).status() == status }
      }
    }

    expect before.size == 8 and yard_data() == before and ann.get("/bills").body == bills
  })
}

// ## Data that older builds wrote

// Starts the server on files that were written on 2027-01-09, at 09:00 the next day. Their open
// slabs close at noon.
fn with_old_data(files: [(Str, [u8])], scene: fn()) {
  with_stopped_server(() => {
    for (name, bytes) in files { write_file("data/{name}", bytes) }
    move_clock(-50 * 24h)
    start([])
    scene()
  })
}

// A scene can't check a real password hash, so these tests use the sessions that are in the files.
fn in_session(name: Str, token: Str) -> TestClient {
  as_user(name).with_header("authorization", "Bearer {token}")
}

// The last build without standings wrote these. Ann won a piece of one slab for 45,000, and has bid
// 50,000 for 1,000 mm of another, which is open.
const before_standings = embed "../test/before_standings/"

test "in data from before standings, a buyer waits, her bids and bills stand, and staff relist" {
  with_old_data(before_standings, () => {
    staff = in_session("yard", "[REDACTED]")
    ann = in_session("ann", "[REDACTED]")
    anns_id = "m06649e528ff14c6bd1b20dd08e04a321"
    sold = "/slabs/06649e52900ed8f7aab3c44d3d18fa81"
    open = "/slabs/06649e529012c194868d2a550724e044"

    expect ann.get("/me").body == account_json(anns_id, "ann", "waiting")
    expect names_listed(staff, "standing=waiting") == [["ann"]]
    expect is_not_approved(bid_on(open, ann, 1000, 400, 60_000))
    expect ann.get("/bills").text_at("bills.0.buyer_id") == anns_id
    expect staff.get("{sold}/bills").text_at("bills.0.buyer_id") == anns_id
    expect staff.get("{sold}/cutting-list").text_at("parts.0.sale.buyer_id") == anns_id
    expect results_of(ann, open) == ["pending"] and not ann.get("{open}/bids").contains("group")

    expect parts_of(staff.get("{sold}/cutting-list")).last() == "leftover 1004-3000"
    expect slab_in(relist(sold, staff, 1004)) == slab_in(ann.get(sold)).section(1004, 3000)

    wait_past_closing()
    expect results_of(ann, open) == ["won"]
    expect all_bills(ann).map(bill => bill.total_cents) == [50_000, 45_000]
    expect decide(staff, "approve", anns_id).text_at("standing") == "approved"
  })
}

// The last build whose `max_crack_mm` stopped at 20,000 wrote these. Ann has two bids on an open
// 4 m slab with six cracks, and staff have relisted another slab.
const before_large_cracks = embed "../test/before_large_cracks/"

test "in old data, bids keep their limits on cracks, and a relisted slab holds its leftover" {
  with_old_data(before_large_cracks, () => {
    staff = in_session("yard", "s_5b9c1b3fb8c2bf5eb5631d3a7796e581")
    ann = in_session("ann", "s_af1aa363f57a8e83a8c464015d248407")
    relisted = "/slabs/0664a270d3a108bd2ec136a7a45aae4c"
    open = "/slabs/0664a270e360482138e78da00be64230"

    bids = ann.get("{open}/bids")
    expect [0, 1].map(i => bids.int_at("bids.{i}.bid.max_crack_mm")) == [20_000, 3600]
    expect refusal_in(type_in(relisted, staff, 0, standard_slab())) == "409 already_relisted"
    wait_past_closing()
    expect results_of(ann, open) == ["won", "won"]
  })
}

// ## Generated auctions, checked against what was sent to the server

// These look alike, so only their ids can tell a reader who won.
const buyer_names: List<Text> = ["ann", cyrillic_ann, "\u{251}nn"]

data SentBid { id: Text, buyer: Int, bid: Bid }
data Auction { path: Text, slab: Slab, bids: List<SentBid>, groups: List<ModelGroup> = [] }

fn fits_somewhere(bid: Bid, slab: Slab) -> Bool {
  any mm in 0..slab.length_mm { bid.fits(slab, mm) }
}

// Lists a slab, and makes and withdraws some bids. Returns those that stand.
fn draw_auction(edit rng: random.Rng, staff: TestClient, buyers: [TestClient]) -> Auction {
  slab = tiny_slab(edit rng)
  path = list_slab(staff, slab)
  expect anonymous().get(path).json_at("slab") == json.encode(slab)

  // With fewer bidders, one of them often wins several pieces.
  bidders = 1 + rng.below(buyers.size)
  var standing = List<SentBid>()
  for bid in tiny_bids(edit rng) {
    buyer = rng.below(bidders)
    reply = buyers[buyer].post("{path}/bids", json.encode(bid))
    if not fits_somewhere(bid, slab) {
      could_fit = fits_somewhere(Bid { ..bid, price_cents: max_price_cents }, slab)
      expect reply.text_at("error") == if could_fit { "under_reserve" } else { "does_not_fit" }
    } else if rng.below(5) == 0 {
      expect buyers[buyer].delete("{path}/bids/{reply.text_at("id")}").status() == 204
    } else {
      standing.push(SentBid { id: reply.text_at("id"), buyer, bid })
    }
  }

  Auction { path, slab, bids: standing }
}

// Adds some groups, and withdraws a few of them again.
fn add_groups(edit rng: random.Rng, edit auction: Auction, buyers: [TestClient]) {
  (slab, path) = (auction.slab, auction.path)
  for _ in 0..rng.below(4) {
    (buyer, kind) = (rng.below(buyers.size), Kind.all[rng.below(2)])
    bids = tiny_bids(edit rng)
      .filter(bid => fits_somewhere(bid, slab))
      .first_items(2 + rng.below(2))
      .map(bid => bid)
    if bids.size < 2 or auction.bids.size + bids.size > 10 { continue }
    reply = send_group(path, buyers[buyer], kind.name, bids.map(bid => json.encode(bid)))
    if kind is :all_or_none and not can_all_be_sold(slab, bids, (1 << bids.size) - 1, 0) {
      expect refusal_in(reply) == "422 does_not_fit_together"
    } else if rng.below(5) == 0 {
      expect buyers[buyer].delete(group_path(path, reply)).status() == 204
    } else {
      auction.groups.push(ModelGroup {
        kind,
        bids: List.filled_by(bids.size, i => auction.bids.size + i),
      })

      for i, bid in bids {
        auction.bids.push(SentBid { id: reply.text_at("bids.{i}.id"), buyer, bid })
      }
    }
  }
}

// Returns the pieces that each buyer won.
fn check_cutting_list(auction: Auction, buyer_ids: [Text], list: Reply) -> List<List<BillLine>> {
  slab = auction.slab
  var won = List.filled(buyer_names.size, List<BillLine>()), end_mm = 0, worth = 0, sold = 0
  for i in 0..list.int_at("parts.size") {
    (from_mm, to_mm) = (list.int_at("parts.{i}.from_mm"), list.int_at("parts.{i}.to_mm"))
    expect from_mm == end_mm
    end_mm = to_mm
    kind = list.text_at("parts.{i}.kind")
    if kind == "leftover" { worth += model_leftover(slab, from_mm, to_mm) }
    if kind != "piece" { continue }

    bid_id = list.text_at("parts.{i}.sale.bid_id")
    at = auction.bids.find_where(sent => sent.id == bid_id) else panic("that bid doesn't stand")
    sent = auction.bids[at]
    sold |= 1 << at
    expect to_mm - from_mm == sent.bid.length_mm and sent.bid.fits(slab, from_mm)
    expect list.text_at("parts.{i}.sale.buyer") == buyer_names[sent.buyer]
    expect list.text_at("parts.{i}.sale.buyer_id") == buyer_ids[sent.buyer]
    won[sent.buyer].push(BillLine { bid_id, from_mm, to_mm, price_cents: sent.bid.price_cents })
    worth += sent.bid.price_cents * 1000
  }

  expect end_mm == slab.length_mm and list.json_at("is_best") == "true"
  expect worth == model_best(slab, auction.bids.map(sent => sent.bid), auction.groups)
  expect breaks_no_group(auction.groups, sold)
  won
}

fn check_own_bids(auction: Auction, buyer: Int, listed: Reply, won: [BillLine]) {
  own = auction.bids.filter(sent => sent.buyer == buyer)
  expect listed.int_at("bids.size") == own.size
  for i, sent in own {
    has_won = won.any(line => line.bid_id == sent.id)
    expect listed.json_at("bids.{i}.bid") == json.encode(sent.bid)
    expect listed.text_at("bids.{i}.result") == if has_won { "won" } else { "lost" }
  }
}

test "slabs that close together are each sold for the most, and billed as they were bid" (
  seed: u64,
) {
  set_time_limit(5m)
  with_server(() => {
    var rng = random.new(seed), auctions = List<Auction>()
    (staff, accounts) = (log_in("yard"), buyer_names.map(name => sign_up_with_id(name)))
    (buyers, buyer_ids) = (accounts.map(account => account.0), accounts.map(account => account.1))
    for _ in 0..12 { auctions.push(draw_auction(edit rng, staff, buyers)) }
    for edit auction in auctions[..8] { add_groups(edit rng, edit auction, buyers) }
    wait_past_closing()

    var owed = List<BillSent>()
    for auction in auctions {
      won = check_cutting_list(auction, buyer_ids, staff.get("{auction.path}/cutting-list"))
      var bills = List<BillSent>()
      for buyer, pieces in won {
        check_own_bids(auction, buyer, buyers[buyer].get("{auction.path}/bids"), pieces)
        if pieces.is_empty() { continue }
        total_cents = pieces.sum(piece => piece.price_cents)
        bills.push(BillSent {
          slab_id: id_of(auction.path),
          buyer: buyer_names[buyer],
          buyer_id: buyer_ids[buyer],
          pieces,
          total_cents,
        })
      }

      expect bills_in(staff.get("{auction.path}/bills")).sorted_by(bill => bill.buyer[..])
        == bills.sorted_by(bill => bill.buyer[..])
      owed += bills
    }

    for buyer, name in buyer_names {
      expect all_bills(buyers[buyer]) == owed.filter(bill => bill.buyer == name).reversed()
    }
  })
}

test "once bidding has ended, every new bid is told so, and a repeat gets its first reply" (
  seed: u64,
) {
  set_time_limit(120s)
  with_server(() => {
    var rng = random.new(seed), accepted = List<(TestClient, Text, Text)>()
    (staff, ann) = (log_in("yard"), sign_up("ann"))
    slab = draw_auction(edit rng, staff, [ann]).path
    bodies = tiny_bids(edit rng).map(bid => json.encode(bid))
    for i, body in bodies {
      sender = ann.with_header("idempotency-key", "bid-{i}")
      reply = sender.post("{slab}/bids", body)
      if reply.status() == 201 { accepted.push((sender, body, reply.body)) }
    }

    if rng.below(2) == 0 { wait_past_closing() } else { _ = cancel(slab, staff) }
    for body in bodies {
      expect ann.post("{slab}/bids", body).text_at("error") == "bidding_ended"
    }

    for (sender, body, first) in accepted { expect sender.post("{slab}/bids", body).body == first }
  })
}

// The tests below find each route by themselves. If one can't make a request work, send it here.
fn set_up_customer(name: Str) -> Customer {
  (buyer, spare, staff) = (sign_up(name), log_in(name), log_in("yard"))
  _ = bid_on(list_slab(staff, walnut()), buyer, 1000, 600, 50_000)
  for kind in ["all_or_none", "at_most_one"] {
    bids = [json.encode(wide_piece), bid_json(600, 400, 40_000)]
    expect send_group(list_slab(staff, walnut()), buyer, kind, bids).status() == 201
  }

  // Another slab closes, so that the buyer has a bill and staff have a leftover to relist.
  sold = list_slab(staff, walnut(), open_for: 10s)
  _ = bid_on(sold, buyer, 1000, 600, 50_000)
  wait(15s)
  expect cancel(path_of(relist(sold, staff, 1004)), staff).status() == 200
  expect cancel(path_of(type_in(sold, staff, 1004, standard_slab(900))), staff).status() == 200
  Customer {
    people: [buyer],
    staff: [staff],
    staff_only: [
      "POST /slabs",
      "POST /slabs/:id/cancel",
      "POST /slabs/:id/relist",
      "GET /slabs/:id/cutting-list",
      "GET /slabs/:id/bills",
      "GET /buyers",
      "POST /buyers/:id/approve",
      "POST /buyers/:id/suspend",
    ],
    leavers: [(spare, spare.new_request("POST", "/logout", ""))],
  }
}

test "each route keeps buyers apart" {
  set_time_limit(5m)

  // Slabs are public, and any buyer may bid on any of them.
  access_test.run(with_server, set_up_customer, [
    :shared("GET /slabs"),
    :shared("GET /slabs/:id"),
    :shared_input("GET /slabs/:id/bids", "id"),
    :shared_input("POST /slabs/:id/bids", "id"),
    :shared_input("POST /slabs/:id/groups", "id"),
  ])
}

test "no sequence of requests breaks a rule" (seed: request_search.Seed) {
  set_time_limit(5m)
  request_search.run(with_server, seed, set_up_customer)
}
