// Groups of bids, from their making to their sale.
import tasks
import server/scenarios { becomes_true, kill, move_clock, start, stored_rows, wait }
import ../main { with_server, with_three_bids_per_slab }
import ../samples { knot, standard_slab }
import ./helpers {
  all_bills, bid_on, cancel, decide, group_on, group_path, is_not_approved, join, list_slab, log_in,
  refusal_in, results_of, sign_up, sign_up_with_id, time_to_closing, wait_past_closing,
}

with scenarios

test "the reply to a group shows its bids as a lone bid's would, in the order sent" {
  kind = each("all_or_none", "at_most_one")
  with_server(() => {
    (slab, ann) = (list_slab(log_in("yard"), standard_slab()), sign_up("ann"))
    lone = bid_on(slab, ann, 900, 400, 50_000)
    reply = group_on(slab, ann, kind, [(900, 50_000), (900, 50_000)])
    ids = [lone.text_at("id"), reply.text_at("bids.0.id"), reply.text_at("bids.1.id")]
    shown = ids[1..].map(id => lone.body.replace(ids[0], id)).join(",")
    expect reply.status() == 201 and ids[0] < ids[1] < ids[2] and not ids.has(reply.text_at("id"))
    expect reply.body == "\{\"id\":{reply.json_at("id")},\"kind\":\"{kind}\",\"bids\":[{shown}]}"
  })
}

test "all or none is refused just if the pieces can't be sold together, in any order" {
  with_server(() => {
    (staff, ann) = (log_in("yard"), sign_up("ann"))
    (slab, too_long) = (list_slab(staff, standard_slab()), [(1498, 60_000), (1499, 60_000)])
    expect group_on(slab, ann, "all_or_none", [(1498, 60_000), (1498, 60_000)]).status() == 201
    expect refusal_in(group_on(slab, ann, "all_or_none", too_long)) == "422 does_not_fit_together"
    expect group_on(slab, ann, "at_most_one", too_long).status() == 201

    knotty = list_slab(staff, standard_slab(flaws: [knot(1000, 1040)]))
    expect refusal_in(group_on(knotty, ann, "all_or_none", [(1200, 60_000), (1200, 60_000)]))
      == "422 does_not_fit_together"
    expect group_on(knotty, ann, "all_or_none", [(1900, 90_000), (1000, 50_000)]).status() == 201
    wait_past_closing()
    expect results_of(ann, knotty) == ["won", "won"]
  })
}

test "a group is refused as a lone bid is, for its first bad bid, and leaves nothing behind" {
  kind = each("all_or_none", "at_most_one")
  with_server(() => {
    (staff, (cy, _)) = (log_in("yard"), join("cy"))
    ann = sign_up("ann").with_header("idempotency-key", "first")
    (slab, canceled) = (list_slab(staff, standard_slab()), list_slab(staff, standard_slab()))
    _ = cancel(canceled, staff)
    (pieces, before) = ([(1000, 90_000), (1000, 39_999), (3001, 200_000)], stored_rows())

    low = group_on(slab, ann, kind, pieces)
    expect refusal_in(low) == "422 under_reserve" and low.text_at("field") == "bids[1]"
    long = group_on(slab, ann, kind, pieces.reversed())
    expect refusal_in(long) == "422 does_not_fit" and long.text_at("field") == "bids[0]"
    for sent in [pieces[..], [(100, 9000), (100, 9000)][..], [(2000, 90_000), (2000, 90_000)][..]] {
      for outsider in [cy.with_header("idempotency-key", "first"), staff] {
        expect is_not_approved(group_on(slab, outsider, kind, sent))
        expect is_not_approved(group_on(canceled, outsider, kind, sent))
      }

      expect refusal_in(group_on(canceled, ann, kind, sent)) == "409 bidding_ended"
      expect group_on("/slabs/nothing", ann, kind, sent).status() == 404
    }

    for size in [0, 1, 9] {
      expect group_on(slab, ann, kind, List.filled(size, (100, 9000))).status() == 400
    }

    expect group_on(slab, ann, "some", [(100, 9000), (100, 9000)]).status() == 400
    expect stored_rows() == before
    expect group_on(slab, ann, kind, List.filled(8, (100, 9000))).status() == 201
  })
}

test "a grouped bid's id has no count of the others, and sorts between earlier and later bids" {
  with_server(() => {
    (slab, ann) = (list_slab(log_in("yard"), standard_slab()), sign_up("ann"))

    // While the clock is behind, the store's ids are as close together as they can be.
    move_clock(-1h)
    earlier = bid_on(slab, ann, 100, 400, 9000).text_at("id")
    made = group_on(slab, ann, "at_most_one", List.filled(8, (100, 9000)))
    later = bid_on(slab, ann, 100, 400, 9000).text_at("id")
    ids = List.filled_by(8, i => made.text_at("bids.{i}.id"))
    expect ([earlier] + ids + [later]).is_sorted()
    expect ids.all(id => id.size == later.size and id[..14] == ids[0][..14])
    expect (earlier[..14].parse_digits(16) else 0) + 2 == later[..14].parse_digits(16)
  })
}

// ## The limits

test "each bid of a group counts toward its buyer's twenty" {
  with_server(() => {
    (slab, ann) = (list_slab(log_in("yard"), standard_slab()), sign_up("ann"))
    for _ in 0..17 { _ = bid_on(slab, ann, 100, 400, 9000) }
    expect refusal_in(group_on(slab, ann, "all_or_none", List.filled(4, (900, 50_000))))
      == "422 does_not_fit_together"
    expect refusal_in(group_on(slab, ann, "at_most_one", List.filled(4, (900, 50_000))))
      == "409 too_many_bids"
    expect results_of(ann, slab).size == 17
    expect group_on(slab, ann, "at_most_one", List.filled(3, (900, 50_000))).status() == 201
    expect refusal_in(bid_on(slab, ann, 100, 400, 9000)) == "409 too_many_bids"
  })
}

test "each bid of a group counts toward the slab's limit" {
  with_three_bids_per_slab(() => {
    (slab, ann, bo) = (list_slab(log_in("yard"), standard_slab()), sign_up("ann"), sign_up("bo"))
    for _ in 0..2 { _ = bid_on(slab, bo, 100, 400, 9000) }
    expect refusal_in(group_on(slab, ann, "at_most_one", [(100, 9000), (100, 9000)]))
      == "409 slab_full"
    expect bid_on(slab, ann, 100, 400, 9000).status() == 201
  })
}

test "of groups that race for a slab's last places, one gets them" {
  with_three_bids_per_slab(() => {
    (slab, buyers) =
      (list_slab(log_in("yard"), standard_slab()), [sign_up("ann"), sign_up("bo"), sign_up("cy")])
    statuses = simulate(only: [], () => tasks.map_index(3, i => {
      group_on(slab, buyers[i], "all_or_none", [(100, 9000), (100, 9000)]).status()
    }))

    expect statuses.sorted() == [201, 409, 409]
    for i, buyer in buyers {
      expect results_of(buyer, slab).size == if statuses[i] == 201 { 2 } else { 0 }
    }
  })
}

// ## Repeats, withdrawals and faults

test "a group is safe to repeat, outlasts a crash, and its bids can't be withdrawn alone" {
  kind = each("all_or_none", "at_most_one")
  with_server(() => {
    (staff, ann, bo) = (log_in("yard"), sign_up("ann"), sign_up("bo"))
    (slab, pieces) = (list_slab(staff, standard_slab()), [(500, 30_000), (600, 40_000)])
    with_key = ann.with_header("idempotency-key", "first")
    first = group_on(slab, with_key, kind, pieces)
    expect group_on(slab, with_key, kind, pieces).body == first.body
    lone = bid_on(slab, ann, 500, 400, 30_000)
    kill()
    start([])

    listed = ann.get("{slab}/bids")
    expect listed.int_at("bids.size") == 3 and listed.json_at("bids.2") == lone.body
    for i in 0..2 {
      expect listed.text_at("bids.{i}.group_id") == first.text_at("id")
      expect listed.text_at("bids.{i}.group_kind") == kind
      path = "{slab}/bids/{first.text_at("bids.{i}.id")}"
      expect refusal_in(ann.delete(path)) == "409 in_group"
      expect bo.delete(path).status() == 404 and staff.delete(path).status() == 404
    }

    expect ann.delete("{slab}/bids/{lone.text_at("id")}").status() == 204
    wait_past_closing()
    expect refusal_in(ann.delete("{slab}/bids/{first.text_at("bids.0.id")}")) == "409 bidding_ended"
    expect group_on(slab, with_key, kind, pieces).body == first.body
  })
}

test "only its buyer withdraws a group, even if she's suspended, and only until bidding ends" {
  kind = each("all_or_none", "at_most_one")
  with_server(() => {
    (staff, (ann, id), bo) = (log_in("yard"), sign_up_with_id("ann"), sign_up("bo"))
    slabs = [
      list_slab(staff, standard_slab()),
      list_slab(staff, standard_slab()),
      list_slab(staff, standard_slab()),
    ]
    (with_key, pieces) =
      (ann.with_header("idempotency-key", "first"), [(500, 30_000), (600, 40_000)])
    first = group_on(slabs[0], with_key, kind, pieces)
    early = group_path(slabs[0], first)
    late = slabs[1..].map(slab => group_path(slab, group_on(slab, ann, kind, pieces)))
    _ = cancel(slabs[1], staff)
    expect bo.delete(early).status() == 404 and staff.delete(early).status() == 404
    expect ann.delete(early.replace("/groups/", "/bids/")).status() == 404
    expect ann.delete("{slabs[0]}/groups/{first.text_at("bids.0.id")}").status() == 404
    expect ann.delete(group_path(slabs[2], first)).status() == 404

    _ = decide(staff, "suspend", id)
    expect group_on(slabs[0], with_key, kind, pieces).body == first.body
    expect is_not_approved(group_on(slabs[0], ann, kind, pieces))
    for _ in 0..2 {
      expect ann.with_header("idempotency-key", "undo").delete(early).status() == 204
    }

    expect results_of(ann, slabs[0]).is_empty() and ann.delete(early).status() == 404

    wait_past_closing()
    for path in late {
      expect refusal_in(ann.delete(path)) == "409 bidding_ended" and bo.delete(path).status() == 404
    }
  })
}

test "whatever fails, a group is stored whole and withdrawn whole" {
  set_time_limit(5m)
  with_server(() => {
    (slab, ann) = (list_slab(log_in("yard"), standard_slab()), sign_up("ann"))
    old_group = group_path(slab, group_on(slab, ann, "all_or_none", List.filled(2, (500, 30_000))))
    ends = simulate(() => tasks.map_index(2, i => {
      if i == 0 {
        group_on(slab, ann, "all_or_none", List.filled(3, (400, 30_000))).end
      } else {
        ann.delete(old_group).end
      }
    }))

    wait_past_closing()
    expect becomes_true(15m, () => ann.get(slab).text_at("status") == "closed")
    results = results_of(ann, slab)
    expect results.size is 0 | 2 | 3 | 5 and results.all(result => result == "won")
    if ends[0] is :status(201) { expect results.size is 3 | 5 }
    if ends[1] is :status(204) { expect results.size is 0 | 3 }
  })
}

test "a group or its withdrawal at the last moment counts whole, just if it was accepted" {
  with_server(() => {
    (slab, ann, bo) = (list_slab(log_in("yard"), standard_slab()), sign_up("ann"), sign_up("bo"))
    pieces = [(500, 30_000), (600, 40_000)]
    bos_group = group_path(slab, group_on(slab, bo, "all_or_none", pieces))
    wait(time_to_closing(slab) - each(50ms, 2ms, 1ms, 0ms))
    statuses = simulate(only: [], () => tasks.map_index(2, i => {
      if i == 0 {
        group_on(slab, ann, "all_or_none", pieces).status()
      } else {
        bo.delete(bos_group).status()
      }
    }))

    wait(1m)
    expect (statuses[0], results_of(ann, slab).join(" ")) is (201, "won won") | (409, "")
    expect (statuses[1], results_of(bo, slab).join(" ")) is (204, "") | (409, "won won")
  })
}

// ## Selling

// Ann sends a group, and then each rival a lone bid. `results` are hers and then theirs.
data GroupSale {
  kind: Text,
  pieces: List<(Int, Int)>,
  rivals: List<(Int, Int)>,
  results: Text,
  sales_cents: Int,
  leftovers_cents: Int = 0,
}

fn group_sales() -> List<GroupSale> {
  legs = GroupSale {
    kind: "all_or_none",
    pieces: List.filled(4, (700, 35_000)),
    rivals: [],
    results: "",
    sales_cents: 0,
  }

  tops = GroupSale { ..legs, kind: "at_most_one", pieces: [(1200, 70_000), (1500, 80_000)] }
  [
    GroupSale {
      ..legs,
      rivals: [(1500, 100_000)],
      results: "lost lost lost lost won",
      sales_cents: 100_000,
      leftovers_cents: 44_880,
    },
    GroupSale {
      ..legs,
      rivals: [(1500, 95_000)],
      results: "won won won won lost",
      sales_cents: 140_000,
    },
    GroupSale { ..tops, results: "lost won", sales_cents: 80_000, leftovers_cents: 44_880 },
    GroupSale { ..tops, rivals: [(1700, 85_000)], results: "won lost won", sales_cents: 155_000 },
    GroupSale {
      ..tops,
      pieces: [(1400, 70_000), (1400, 70_000)],
      rivals: [(1400, 60_000)],
      results: "won lost won",
      sales_cents: 130_000,
    },
    GroupSale {
      ..legs,
      pieces: [(1400, 90_000), (1400, 56_000)],
      rivals: [(1400, 70_000)],
      results: "won won lost",
      sales_cents: 146_000,
    },
    GroupSale {
      ..legs,
      pieces: [(1400, 65_000), (1400, 65_000)],
      rivals: [(1400, 60_000), (1500, 80_000)],
      results: "lost lost won won",
      sales_cents: 140_000,
    },
  ]
}

test "the yard's earnings settle each group, and a search that's cut short breaks none" {
  (sale, effort) = (each(group_sales()), each(1, 300_000))
  with_server(() => {
    start(["PLANNING_EFFORT={effort}"])
    (staff, ann, rivals) = (log_in("yard"), sign_up("ann"), [sign_up("bo"), sign_up("cy")])
    slab = list_slab(staff, standard_slab())
    made = group_on(slab, ann, sale.kind, sale.pieces)
    for i, (length_mm, cents) in sale.rivals { _ = bid_on(slab, rivals[i], length_mm, 400, cents) }
    wait_past_closing()

    (list, anns_results) = (staff.get("{slab}/cutting-list"), results_of(ann, slab))
    won = anns_results.count(result => result == "won")
    expect if sale.kind == "all_or_none" { won == 0 or won == sale.pieces.size } else { won <= 1 }
    earned_cents = list.int_at("sales_cents") + list.int_at("leftovers_cents")
    most_cents = sale.sales_cents + sale.leftovers_cents
    expect earned_cents <= most_cents <= earned_cents + list.int_at("max_missed_cents")
    if effort > 1 {
      results = anns_results + rivals.flat_map(rival => results_of(rival, slab))
      expect results.join(" ") == sale.results and list.json_at("is_best") == "true"
      expect list.int_at("sales_cents") == sale.sales_cents
    }

    var owed_cents = 0, hidden: List<Text> = ["group", sale.kind, made.text_at("id")]
    for i, result in anns_results {
      if result == "won" {
        owed_cents += sale.pieces[i].1
      } else {
        hidden.push(made.text_at("bids.{i}.id"))
      }
    }

    expect all_bills(ann).map(bill => bill.total_cents) == if won == 0 { [] } else { [owed_cents] }
    for shown in [list, staff.get("{slab}/bills"), ann.get("/bills")] {
      expect not hidden.any(text => shown.contains(text))
    }
  })
}
