// Making and withdrawing lone bids.
import tasks
import server/scenarios { kill, start }
import ../main { with_server, with_three_bids_per_slab }
import ../samples { crack, standard_slab, walnut }
import ./helpers {
  all_bills, bid_json, bid_on, group_on, list_slab, log_in, refusal_in, results_of, send_group,
  sign_up, wait_past_closing,
}

with scenarios

test "a buyer makes and withdraws bids until closing" {
  with_server(() => {
    (slab, ann, bo) = (list_slab(log_in("yard"), walnut()), sign_up("ann"), sign_up("bo"))
    first = bid_on(slab, ann, 1000, 600, 50_000).text_at("id")
    second = bid_on(slab, ann, 1000, 600, 60_000).text_at("id")
    expect bo.delete("{slab}/bids/{first}").status() == 404
    expect ann.delete("{slab}/bids/{first}").status() == 204
    expect ann.get("{slab}/bids").int_at("bids.size") == 1

    wait_past_closing()
    expect bid_on(slab, ann, 1000, 600, 70_000).text_at("error") == "bidding_ended"
    expect ann.delete("{slab}/bids/{second}").text_at("error") == "bidding_ended"
    expect ann.get("{slab}/bids").int_at("bids.0.bid.price_cents") == 60_000
  })
}

test "a bid that can't win is refused, with the reason" {
  with_server(() => {
    (slab, ann) = (list_slab(log_in("yard"), walnut()), sign_up("ann"))
    expect bid_on(slab, ann, 1501, 600, 900_000).text_at("error") == "does_not_fit"
    expect bid_on(slab, ann, 1000, 600, 39_999).text_at("error") == "under_reserve"
    expect bid_on(slab, ann, 1000, 600, 40_000).status() == 201
    expect bid_on(slab, ann, 0, 600, 40_000).status() == 400
    expect bid_on("/slabs/nothing", ann, 1000, 600, 40_000).status() == 404
  })
}

test "a low bid that comes after closing is told that bidding has ended" {
  with_server(() => {
    (slab, ann) = (list_slab(log_in("yard"), walnut()), sign_up("ann"))
    wait_past_closing()
    expect bid_on(slab, ann, 1000, 600, 39_999).text_at("error") == "bidding_ended"
  })
}

test "a buyer can't use one idempotency key for two bids, but another buyer can use it" {
  with_server(() => {
    slab = list_slab(log_in("yard"), standard_slab())
    ann = sign_up("ann").with_header("idempotency-key", "one")
    bo = sign_up("bo").with_header("idempotency-key", "one")
    first = bid_on(slab, ann, 1000, 400, 50_000)
    expect first.status() == 201
    expect refusal_in(bid_on(slab, ann, 1000, 400, 60_000)) == "409 key_reused"
    expect ann.get("{slab}/bids").json_at("bids") == "[{first.body}]"
    expect bid_on(slab, bo, 1000, 400, 60_000).status() == 201
  })
}

test "a buyer can accept all the cracks that run side by side, alone or in a group" {
  set_time_limit(120s)
  (length_mm, cracks, cents) = each((4000, 6, 200_000), (20_000, 500, 800_000))
  is_grouped = each(false, true)
  with_server(() => {
    (staff, ann) = (log_in("yard"), sign_up("ann"))
    slab = list_slab(staff, standard_slab(length_mm, List.filled(cracks, crack(0, length_mm))))
    replies = [length_mm * cracks - 1, -1, 10_000_001, length_mm * cracks].map(max_crack_mm => {
      bid = bid_json(length_mm, 400, cents, max_crack_mm)
      if is_grouped {
        send_group(slab, ann, "at_most_one", [bid, bid])
      } else {
        ann.post("{slab}/bids", bid)
      }
    })

    expect replies.map(reply => reply.status()) == [422, 400, 400, 201]
    expect replies[0].text_at("error") == "does_not_fit"
    kill()
    start([])
    wait_past_closing()
    expect all_bills(ann).map(bill => bill.total_cents) == [cents]
  })
}

// ## The limits

test "of two bids that race for a buyer's last place, only one gets it" {
  with_server(() => {
    (slab, ann) = (list_slab(log_in("yard"), walnut()), sign_up("ann"))
    for _ in 0..19 { expect bid_on(slab, ann, 100, 100, 9000).status() == 201 }
    statuses =
      simulate(only: [], () => tasks.map_index(2, _ => bid_on(slab, ann, 100, 100, 9000).status()))
    expect statuses.sorted() == [201, 409]
  })
}

test "of buyers who race for a slab's last place, one gets it, and a withdrawal frees it" {
  with_three_bids_per_slab(() => {
    (staff, buyers) = (log_in("yard"), [sign_up("ann"), sign_up("bo"), sign_up("cy")])
    (slab, other_slab) = (list_slab(staff, walnut()), list_slab(staff, walnut()))
    first = bid_on(slab, buyers[0], 100, 100, 9000).text_at("id")
    expect bid_on(slab, buyers[1], 100, 100, 9000).status() == 201
    statuses = simulate(
      only: [],
      () => tasks.map_index(3, i => bid_on(slab, buyers[i], 100, 100, 9000).status()),
    )
    expect statuses.sorted() == [201, 409, 409]

    expect bid_on(slab, buyers[2], 100, 100, 9000).text_at("error") == "slab_full"
    expect bid_on(other_slab, buyers[2], 100, 100, 9000).status() == 201
    expect buyers[0].delete("{slab}/bids/{first}").status() == 204
    expect bid_on(slab, buyers[2], 100, 100, 9000).status() == 201
  })
}

test "a slab that's over a lowered limit takes no more bids, and keeps those that it has" {
  with_server(() => {
    (slab, ann) = (list_slab(log_in("yard"), standard_slab()), sign_up("ann"))
    for _ in 0..3 { expect bid_on(slab, ann, 500, 400, 30_000).status() == 201 }
    start(["MAX_BIDS_PER_SLAB=2"])

    lone = bid_on(slab, ann, 500, 400, 30_000)
    expect refusal_in(lone) == "409 slab_full"
    expect lone.text_at("message") == "This slab can't take any more bids."
    for kind in ["all_or_none", "at_most_one"] {
      pair = group_on(slab, ann, kind, List.filled(2, (500, 30_000)))
      expect refusal_in(pair) == "409 slab_full"
      expect pair.text_at("message") == "This slab can't take that many bids."
    }

    wait_past_closing()
    expect results_of(ann, slab) == ["won", "won", "won"]
    expect all_bills(ann).map(bill => bill.total_cents) == [90_000]
  })
}
