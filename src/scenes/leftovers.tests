// Putting a leftover up for sale, by relisting it or typing it in again.
import json
import random
import tasks
import time
import server/scenarios {
  TestClient, anonymous, becomes_true, checkpoint, kill, start, stored_rows,
}
import ../bid { Bid }
import ../main { with_server }
import ../samples { crack, knot, slab_of, standard_slab, stretch, tiny_bid, tiny_slab, walnut }
import ../slab { Slab }
import ./helpers {
  all_bills, bid_on, cancel, count_slabs, id_of, list_slab, listing_of, log_in, offer_tapered,
  parts_of, path_of, refusal_in, relist, results_of, sign_up, slab_in, type_in, wait_past_closing,
  wide_piece,
}

with scenarios

// ## Relisting

test "a leftover is relisted as a new slab, which outlasts a crash" {
  with_server(() => {
    (staff, ann) = (log_in("yard"), sign_up("ann"))
    slab = offer_tapered(staff, ann)
    wait_past_closing()
    (list, since) = (staff.get("{slab}/cutting-list"), checkpoint())
    expect parts_of(list) == ["piece 0-1000", "cut 1000-1004", "leftover 1004-3000"]

    body = `{"from_mm": 1004, "name": "Walnut 7, rest", "closes_at": "2027-03-08T12:00:00Z"}`
    rest = staff.post("{slab}/relist", body)
    expect rest.status() == 201 and path_of(rest) != slab and rest.text_at("status") == "open"
    expect rest.text_at("name") == "Walnut 7, rest"
    expect time.parse(rest.text_at("closes_at")) == time.parse("2027-03-08T12:00:00Z")
    expect slab_in(rest) == slab_of(
      [stretch(0, 796, 600, 30_000, 24_000), stretch(796, 1996, 450, 20_000, 15_000)],
      [knot(496, 536), crack(0, 96)],
    )
    expect since.log_lines().any(line => {
      line.contains("relisted slab") and line.contains(rest.text_at("id"))
    })

    kill()
    start([])
    expect count_slabs() == 2 and anonymous().get(path_of(rest)).body == rest.body
    expect results_of(ann, path_of(rest)).is_empty() and results_of(ann, slab) == ["won"]
    expect staff.get("{slab}/cutting-list").body == list.body
  })
}

test "a relisted slab is sold like any other, and its own leftover is relisted" {
  with_server(() => {
    (staff, bo) = (log_in("yard"), sign_up("bo"))
    slab = offer_tapered(staff, sign_up("ann"))
    wait_past_closing()
    rest = path_of(relist(slab, staff, 1004))
    expect refusal_in(bid_on(rest, bo, 700, 600, 90_000)) == "422 does_not_fit"
    expect refusal_in(bid_on(rest, bo, 1200, 450, 23_999)) == "422 under_reserve"
    expect bid_on(rest, bo, 1200, 450, 30_000).status() == 201

    wait_past_closing()
    expect parts_of(staff.get("{rest}/cutting-list"))
      == ["leftover 0-792", "cut 792-796", "piece 796-1996"]
    expect all_bills(bo).map(bill => "/slabs/{bill.slab_id} {bill.total_cents}") == ["{rest} 30000"]
    expect slab_in(relist(rest, staff, 0))
      == slab_of([stretch(0, 792, 600, 30_000, 24_000)], [knot(496, 536), crack(0, 96)])
  })
}

test "each of a slab's leftovers is relisted, with what's left of its knots" {
  with_server(() => {
    (staff, ann) = (log_in("yard"), sign_up("ann"))
    slab = list_slab(
      staff,
      slab_of(
        [stretch(0, 1000, 500), stretch(1000, 2000, 700), stretch(2000, 3000, 500)],
        [knot(996, 1000), knot(1990, 2030)],
      ),
    )

    _ = ann.post("{slab}/bids", json.encode(Bid { ..wide_piece, max_crack_mm: 0 }))
    wait_past_closing()
    expect slab_in(relist(slab, staff, 0)) == slab_of([stretch(0, 996, 500)])
    far_end = relist(slab, staff, 2004)
    expect slab_in(far_end) == slab_of([stretch(0, 996, 500)], [knot(0, 26)])

    bid = Bid { ..wide_piece, length_mm: 996, min_width_mm: 500 }
    statuses = [25, 26].map(max_knot_mm => {
      ann.post("{path_of(far_end)}/bids", json.encode(Bid { ..bid, max_knot_mm })).status()
    })

    expect statuses == [422, 201]
  })
}

test "the largest slab is relisted whole if it sold nothing" {
  with_server(() => {
    staff = log_in("yard")
    slab = list_slab(
      staff,
      slab_of(
        List.filled_by(500, i => stretch(40 * i, 40 * i + 40, 900 - i)),
        List.filled_by(500, i => if i % 2 == 0 { knot(i, i + 30) } else { crack(39 * i, 20_000) }),
      ),
    )

    wait_past_closing()
    expect relist(slab, staff, 0).json_at("slab") == staff.get(slab).json_at("slab")
  })
}

test "a piece, a cut, scrap or a place off the slab can't be relisted" {
  with_server(() => {
    (staff, ann) = (log_in("yard"), sign_up("ann"))
    slab = list_slab(staff, slab_of([stretch(0, 2600, 700), stretch(2600, 3000, 500)]))
    stub = list_slab(staff, slab_of([stretch(0, 599, 700)]))
    _ = bid_on(slab, ann, 2600, 700, 120_000)
    wait_past_closing()
    expect parts_of(staff.get("{slab}/cutting-list"))
      == ["piece 0-2600", "cut 2600-2604", "scrap 2604-3000"]
    for from_mm in [0, 2600, 2604, 3000, -1, 20_001, Int.max_value()] {
      expect refusal_in(relist(slab, staff, from_mm)) == "422 no_such_leftover"
    }

    expect refusal_in(relist(stub, staff, 0)) == "422 no_such_leftover" and count_slabs() == 2
  })
}

test "only staff relist, and only from a closed slab, and a refusal lists nothing" {
  with_server(() => {
    (staff, ann) = (log_in("yard"), sign_up("ann"))
    (slab, canceled) = (offer_tapered(staff, ann), list_slab(staff, standard_slab()))
    _ = cancel(canceled, staff)
    expect refusal_in(relist(slab, staff, 1004)) == "409 not_closed"

    wait_past_closing()
    expect relist(slab, ann, 1004).status() == 403
    expect relist(slab, anonymous(), 1004).status() == 401
    expect relist(slab, staff, 1004, name: " ").status() == 400
    expect refusal_in(relist(slab, staff, 1004, open_for: -24h)) == "400 already_past"
    expect refusal_in(relist(slab, staff, 1005)) == "422 no_such_leftover"
    expect refusal_in(relist(canceled, staff, 0)) == "409 not_closed"
    expect relist("/slabs/nothing", staff, 0).status() == 404
    expect refusal_in(relist("/slabs/nothing", staff, 0, open_for: -24h)) == "400 already_past"
    expect count_slabs() == 2
    expect relist(slab, staff, 1004).status() == 201 and count_slabs() == 3
  })
}

test "a leftover is relisted again only if its slab was canceled" {
  with_server(() => {
    (staff, ann) = (log_in("yard"), sign_up("ann"))
    slab = offer_tapered(staff, ann)
    wait_past_closing()
    mistake = path_of(relist(slab, staff, 1004))
    start([])
    expect refusal_in(relist(slab, staff, 1004)) == "409 already_relisted"
    expect cancel(mistake, staff).status() == 200
    expect refusal_in(relist(mistake, staff, 0)) == "409 not_closed"

    rest = path_of(relist(slab, staff, 1004))
    if each(false, true) { expect bid_on(rest, ann, 1200, 450, 30_000).status() == 201 }
    wait_past_closing()
    expect refusal_in(relist(slab, staff, 1004)) == "409 already_relisted"
    expect relist(rest, staff, 0).status() == 201 and count_slabs() == 4
  })
}

test "of requests that race for one leftover, only one relists it" {
  with_server(() => {
    staff = log_in("yard")
    slab = offer_tapered(staff, sign_up("ann"))
    wait_past_closing()
    replies = simulate(only: [], () => tasks.map_index(3, _ => relist(slab, staff, 1004)))
    expect replies.filter(reply => reply.status() != 201).map(refusal_in)
      == ["409 already_relisted", "409 already_relisted"]
    expect count_slabs() == 2
  })
}

test "whatever fails, a relisting that's repeated by its key lists one slab" {
  set_time_limit(5m)
  with_server(() => {
    staff = log_in("yard")
    slab = offer_tapered(staff, sign_up("ann"))
    wait_past_closing()
    sender = staff.with_header("idempotency-key", "rest")
    body = `{"from_mm": 1004, "name": "Rest", "closes_at": "2027-03-08T12:00:00Z"}`
    first = simulate(() => sender.post("{slab}/relist", body))

    expect becomes_true(15m, () => sender.post("{slab}/relist", body).end is :status(201))
    if first.end is :status(201) { expect sender.post("{slab}/relist", body).body == first.body }
    expect refusal_in(relist(slab, staff, 1004)) == "409 already_relisted" and count_slabs() == 2
  })
}

// ## Typing a leftover in again

test "a leftover that's typed in again has its new terms, and can't be listed a second time" {
  with_server(() => {
    (staff, ann) = (log_in("yard"), sign_up("ann"))
    slab = list_slab(staff, standard_slab())
    wait_past_closing()
    expect cancel(path_of(relist(slab, staff, 0)), staff).status() == 200

    mended = slab_of([stretch(0, 1000, 700, 32_000), stretch(1000, 2990, 600, 32_000)])
    since = checkpoint()
    typed = type_in(slab, staff, 0, mended)
    expect typed.status() == 201 and slab_in(typed) == mended and not typed.contains("slab_id")
    expect since.log_lines().any(line => {
      line.contains(typed.text_at("id")) and line.contains(id_of(slab))
    })

    for _ in 0..2 {
      expect refusal_in(relist(slab, staff, 0)) == "409 already_relisted"
      expect refusal_in(type_in(slab, staff, 0, mended)) == "409 already_relisted"
      kill()
      start([])
    }

    rest = path_of(typed)
    expect anonymous().get(rest).body == typed.body
    expect bid_on(rest, ann, 1000, 700, 35_000).status() == 201
    wait_past_closing()
    expect parts_of(staff.get("{rest}/cutting-list"))
      == ["piece 0-1000", "cut 1000-1004", "leftover 1004-2990"]
    expect slab_in(relist(rest, staff, 1004)) == slab_of([stretch(0, 1986, 600, 32_000)])
  })
}

test "a typed leftover is refused as a relisting is, and last for being too long" {
  with_server(() => {
    (staff, ann) = (log_in("yard"), sign_up("ann"))
    (slab, too_long) = (list_slab(staff, standard_slab()), standard_slab(3001))
    expect refusal_in(type_in(slab, staff, 0, standard_slab())) == "409 not_closed"
    expect refusal_in(type_in(slab, staff, 1, too_long)) == "409 not_closed"

    wait_past_closing()
    before = stored_rows()
    expect type_in(slab, anonymous(), 0, too_long).status() == 401
    expect type_in(slab, ann, 0, too_long).status() == 403
    for leftover in [`{"slab_id": "nothing"}`, `{"from_mm": 0}`, `{}`] {
      body = listing_of(walnut()).raw("leftover", leftover).finish()
      expect staff.post("/slabs", body).status() == 400
    }

    expect refusal_in(type_in("nothing", staff, 1, too_long, open_for: -1h)) == "400 already_past"
    for id in ["nothing", ""] { expect type_in(id, staff, 1, too_long).status() == 404 }
    for from_mm in [1, -1, 3000, Int.max_value()] {
      expect refusal_in(type_in(slab, staff, from_mm, too_long)) == "422 no_such_leftover"
    }

    expect refusal_in(type_in(slab, staff, 0, too_long)) == "422 longer_than_leftover"
    expect stored_rows() == before and count_slabs() == 1

    typed = type_in(slab, staff, 0, standard_slab())
    expect typed.status() == 201 and cancel(path_of(typed), staff).status() == 200
    expect relist(slab, staff, 0).status() == 201
    expect refusal_in(type_in(slab, staff, 0, too_long)) == "409 already_relisted"
  })
}

test "a null leftover holds nothing, and a shorter slab holds all of the one that it names" {
  with_server(() => {
    staff = log_in("yard")
    slab = list_slab(staff, standard_slab())
    wait_past_closing()
    unlinked = listing_of(standard_slab(3001)).raw("leftover", "null")
    expect staff.post("/slabs", unlinked.finish()).status() == 201
    typed = type_in(slab, staff, 0, standard_slab(1000))
    expect typed.status() == 201

    wait_past_closing()
    expect refusal_in(relist(slab, staff, 0)) == "409 already_relisted"
    expect refusal_in(relist(slab, staff, 1000)) == "422 no_such_leftover"
    expect slab_in(relist(path_of(typed), staff, 0)) == standard_slab(1000)
  })
}

test "of relistings and typed slabs that race for one leftover, only one gets it" {
  set_time_limit(120s)
  with_server(() => {
    staff = log_in("yard")
    slab = list_slab(staff, standard_slab())
    wait_past_closing()
    replies = simulate(only: [], () => tasks.map_index(8, i => {
      if i % 2 == 0 { type_in(slab, staff, 0, standard_slab(2990)) } else { relist(slab, staff, 0) }
    }))

    expect replies.filter(reply => reply.status() != 201).map(refusal_in)
      == List.filled(7, "409 already_relisted")
    expect count_slabs() == 2
  })
}

test "the log says whether a slab was listed, relisted or typed in, and for which leftover" {
  with_server(() => {
    staff = log_in("yard")
    (staff_id, since) = (staff.get("/me").text_at("id"), checkpoint())
    slab = list_slab(staff, standard_slab())
    wait_past_closing()
    relisted = path_of(relist(slab, staff, 0))
    _ = cancel(relisted, staff)
    typed = path_of(type_in(slab, staff, 0, standard_slab()))

    lines = since.log_lines().filter(line => line.contains("listed slab"))
    expect lines.size == 3
    for i, words in [
      "listed slab {id_of(slab)}",
      "relisted slab {id_of(slab)} from 0 mm as slab {id_of(relisted)}",
      "listed slab {id_of(typed)} for slab {id_of(slab)} from 0 mm",
    ] {
      expect lines[i].ends_with("{json.quote(staff_id)} {words}")
    }
  })
}

// ## Drawn chains of leftovers

// What a test knows of a slab in a chain.
data Offcut {
  path: Text,
  offset_mm: Int = 0,            // where it starts on the first slab
  source: (Text, Int)? = none,   // the leftover that it was listed for
  has_first_terms: Bool = true,  // Neither it nor any slab that it came from was typed in.
  is_canceled: Bool = false,
}

data PartSent is json.Json { kind: Text, from_mm: Int, length_mm: Int }

fn sometimes_cancel(edit rng: random.Rng, staff: TestClient, edit offcut: Offcut) {
  if offcut.is_canceled or offcut.source is none or rng.below(6) > 0 { return }
  expect cancel(offcut.path, staff).status() == 200
  offcut.is_canceled = true
}

// Has staff relist or type in one part of a closed slab, and expects the one right answer.
fn try_listing(
  edit rng: random.Rng,
  staff: TestClient,
  edit chain: List<Offcut>,
  closed: Offcut,
  part: PartSent,
  is_typed: Bool,
) {
  source: (Text, Int) = (closed.path, part.from_mm)
  length_mm = if is_typed { max(part.length_mm + 1 - rng.below(4), 1) } else { part.length_mm }
  terms = Slab { ..slab_of([stretch(0, length_mm, 3, 0, 0)]), kerf_mm: 1, min_leftover_mm: 2 }
  reply = if is_typed {
    type_in(closed.path, staff, part.from_mm, terms)
  } else {
    relist(closed.path, staff, part.from_mm)
  }

  if part.kind != "leftover" {
    expect refusal_in(reply) == "422 no_such_leftover"
  } else if chain.any(other => other.source == source and not other.is_canceled) {
    expect refusal_in(reply) == "409 already_relisted"
  } else if length_mm > part.length_mm {
    expect refusal_in(reply) == "422 longer_than_leftover"
  } else {
    expect slab_in(reply).length_mm == length_mm and (not is_typed or slab_in(reply) == terms)
    var listed = Offcut {
      path: path_of(reply),
      offset_mm: closed.offset_mm + part.from_mm,
      source,
      has_first_terms: closed.has_first_terms and not is_typed,
    }

    sometimes_cancel(edit rng, staff, edit listed)
    chain.push(listed)
  }
}

// In each round Ann bids on the open slabs, and once they've closed, staff try to list the parts of
// every slab so far. Some slabs are canceled at once, and some after their bids.
fn run_chain(seed: u64, may_type_in: Bool) {
  var rng = random.new(seed), closed_count = 0
  (staff, ann, first) = (log_in("yard"), sign_up("ann"), tiny_slab(edit rng))
  var chain: List<Offcut> = [Offcut { path: list_slab(staff, first) }]
  for _ in 0..5 {
    for edit offcut in chain[closed_count..] {
      slab = slab_in(ann.get(offcut.path))
      if offcut.has_first_terms {
        expect slab == first.section(offcut.offset_mm, offcut.offset_mm + slab.length_mm)
      }

      for _ in 0..rng.below(3) {
        _ = ann.post("{offcut.path}/bids", json.encode(tiny_bid(edit rng)))
      }

      sometimes_cancel(edit rng, staff, edit offcut)
    }

    wait_past_closing()
    closed_count = chain.size
    var times_sold = List.filled(first.length_mm, 0)
    for offcut in copy chain {
      list = staff.get("{offcut.path}/cutting-list")
      if offcut.is_canceled {
        expect refusal_in(list) == "409 not_closed"
        continue
      }

      for part in json.decode<List<PartSent>>(list.json_at("parts")) {
        if part.kind == "piece" {
          for mm in 0..part.length_mm { times_sold[offcut.offset_mm + part.from_mm + mm] += 1 }
        }

        tries = if may_type_in { rng.below(3) } else { 1 }
        for _ in 0..tries {
          is_typed = may_type_in and rng.below(3) > 0
          try_listing(edit rng, staff, edit chain, offcut, part, is_typed)
        }
      }
    }

    expect times_sold.all(times => times <= 1)
  }
}

test "however often staff relist and cancel, no wood is sold twice or measured wrong" (seed: u64) {
  set_time_limit(5m)
  with_server(() => run_chain(seed, may_type_in: false))
}

test "whether it's relisted or typed in, one slab holds a leftover, and no wood is sold twice" (
  seed: u64,
) {
  set_time_limit(5m)
  with_server(() => run_chain(seed, may_type_in: true))
}
