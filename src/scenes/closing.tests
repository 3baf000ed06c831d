// Closing a slab, and the cutting list and bills that come of it.
import tasks
import server/scenarios { becomes_true, kill, move_clock, start, wait }
import ../main { with_server }
import ../samples { slab_of, standard_slab, stretch, walnut }
import ./helpers {
  bid_on, bidding_time, cancel, cyrillic_ann, hold_auction, list_slab, log_in, parts_of, refusal_in,
  results_of, sign_up, sign_up_with_id, time_to_closing, wait_past_closing,
}

with scenarios

const auction_parts: List<Text> = [
  "piece 0-1000", "cut 1000-1004", "leftover 1004-2046", "cut 2046-2050", "piece 2050-2850",
  "cut 2850-2854", "scrap 2854-3000",
]

test "a slab closes by itself, even if the server was down at the time, and stays closed" {
  with_server(() => {
    (slab, ann) = (list_slab(log_in("yard"), walnut()), sign_up("ann"))
    _ = bid_on(slab, ann, 1000, 600, 50_000)
    wait(bidding_time - 1h)
    expect ann.get(slab).text_at("status") == "open"
    kill()
    wait(2h)
    start([])
    wait(1m)
    expect ann.get(slab).text_at("status") == "closed"

    move_clock(-bidding_time)
    expect bid_on(slab, ann, 1000, 600, 70_000).text_at("error") == "bidding_ended"
  })
}

test "a bid or a withdrawal at the last moment counts just if it was accepted" {
  with_server(() => {
    (slab, ann, bo) = (list_slab(log_in("yard"), walnut()), sign_up("ann"), sign_up("bo"))
    bos_bid = bid_on(slab, bo, 800, 400, 30_000).text_at("id")
    wait(time_to_closing(slab) - each(50ms, 2ms, 1ms, 0ms))
    statuses = simulate(only: [], () => tasks.map_index(2, i => {
      if i == 0 {
        bid_on(slab, ann, 1000, 600, 50_000).status()
      } else {
        bo.delete("{slab}/bids/{bos_bid}").status()
      }
    }))

    wait(1m)
    expect (statuses[0], ann.get("/bills").int_at("bills.size")) is (201, 1) | (409, 0)
    expect (statuses[1], bo.get("/bills").int_at("bills.size")) is (204, 0) | (409, 1)
  })
}

test "whatever fails at closing, the slab is sold once" {
  set_time_limit(5m)
  with_server(() => {
    (staff, ann) = (log_in("yard"), sign_up("ann"))
    slab = hold_auction(staff, ann, ann, ann)
    wait(time_to_closing(slab) - 1s)
    simulate(() => wait(3s))
    expect becomes_true(15m, () => ann.get(slab).text_at("status") == "closed")
    expect parts_of(staff.get("{slab}/cutting-list")) == auction_parts
    expect ann.get("/bills").int_at("bills.size") == 1
    expect ann.get("/bills").int_at("bills.0.total_cents") == 80_000
  })
}

test "a slab closes even if its bids are hard to plan" {
  set_time_limit(120s)
  with_server(() => {
    (slab, ann) = (list_slab(log_in("yard"), walnut()), sign_up("ann"))
    _ = bid_on(slab, ann, 1000, 600, 50_000)
    sliver = `{"length_mm":1,"min_width_mm":1,"max_knots":1,"max_crack_mm":6,"price_cents":50000}`
    for crack_mm in 6..=12 {
      _ = ann.post("{slab}/bids", sliver.replace(":6,", ":{crack_mm},"))
    }

    _ = ann.post(
      "{slab}/bids",
      `{"length_mm":6,"min_width_mm":1,"max_knots":2,"max_crack_mm":6,"price_cents":50000}`,
    )
    wait_past_closing()
    expect results_of(ann, slab) == List.filled(9, "won")
  })
}

// ## Cutting lists

test "staff get the cutting list once the slab has closed" {
  with_server(() => {
    (staff, ann) = (log_in("yard"), sign_up("ann"))
    slab = hold_auction(staff, ann, sign_up("bo"), sign_up("cy"))
    expect staff.get("{slab}/cutting-list").text_at("error") == "not_closed"
    wait_past_closing()
    list = staff.get("{slab}/cutting-list")
    expect parts_of(list) == auction_parts
    expect list.text_at("parts.0.sale.buyer") == "ann"
    expect list.int_at("parts.4.sale.reserve_cents") == 16_000
    expect list.int_at("sales_cents") == 80_000 and list.int_at("leftovers_cents") == 27_570
    expect list.json_at("is_best") == "true" and not list.contains("61234")
    expect ann.get("{slab}/cutting-list").status() == 403
  })
}

test "a slab that nobody bid on is kept whole" {
  with_server(() => {
    staff = log_in("yard")
    slab = list_slab(staff, walnut())
    wait_past_closing()
    expect parts_of(staff.get("{slab}/cutting-list")) == ["leftover 0-3000"]
  })
}

test "a reserve is rounded up to a whole cent, and a leftover's worth is rounded down" {
  with_server(() => {
    (staff, ann) = (log_in("yard"), sign_up("ann"))
    slab = list_slab(staff, slab_of([stretch(0, 3000, 600, 40_001, 30_001)]))
    expect refusal_in(bid_on(slab, ann, 1001, 400, 40_041)) == "422 under_reserve"
    expect bid_on(slab, ann, 1001, 400, 40_042).status() == 201
    wait_past_closing()

    list = staff.get("{slab}/cutting-list")
    expect results_of(ann, slab) == ["won"]
    expect parts_of(list) == ["piece 0-1001", "cut 1001-1005", "leftover 1005-3000"]
    expect list.int_at("parts.0.sale.reserve_cents") == 40_042
    expect list.int_at("parts.2.length_mm") == 1995
    expect list.int_at("parts.2.worth_cents") == 59_851 and list.int_at("leftovers_cents") == 59_851
  })
}

// Whichever way the buyers' names or ids sort, in one of these runs the earlier bidder sorts last.
test "of two buyers' equal bids, the earlier wins" {
  (earlier, later) = each((0, 1), (1, 0))
  with_server(() => {
    (slab, buyers) = (list_slab(log_in("yard"), walnut()), [sign_up("ann"), sign_up("bo")])
    _ = bid_on(slab, buyers[earlier], 1400, 600, 90_000)
    if each(false, true) {
      kill()
      move_clock(-1h)
      start([])
    }

    _ = bid_on(slab, buyers[later], 1400, 600, 90_000)
    wait(bidding_time + 2h)
    expect results_of(buyers[earlier], slab) == ["won"]
    expect results_of(buyers[later], slab) == ["lost"]
  })
}

test "if the search is cut short, the yard is told how much better other cuts could be" {
  effort = each(1, 300_000)
  with_server(() => {
    start(["PLANNING_EFFORT={effort}"])
    (staff, ann) = (log_in("yard"), sign_up("ann"))
    slab = list_slab(staff, walnut())
    expect bid_on(slab, ann, 1300, 400, 67_000).status() == 201
    expect bid_on(slab, ann, 300, 400, 15_000).status() == 201
    expect bid_on(slab, ann, 1200, 600, 52_000).status() == 201
    wait_past_closing()

    // The best is to sell the first two bids, and keep 1242 mm of wide wood between them.
    most_cents = 67_000 + 15_000 + 1242 * 30
    list = staff.get("{slab}/cutting-list")
    earned_cents = list.int_at("sales_cents") + list.int_at("leftovers_cents")
    missed_cents = list.int_at("max_missed_cents")
    if effort == 1 {
      expect list.json_at("is_best") == "false"
      expect earned_cents < most_cents <= earned_cents + missed_cents
    } else {
      expect list.json_at("is_best") == "true"
      expect earned_cents == most_cents and missed_cents == 0
    }
  })
}

// ## Bills and results

test "each winner gets one bill for their own pieces, and a loser gets none" {
  with_server(() => {
    (staff, ann, cy) = (log_in("yard"), sign_up("ann"), sign_up("cy"))
    both_ends = hold_auction(staff, ann, ann, cy)
    wide_end = hold_auction(staff, ann, sign_up("bo"), cy)
    expect ann.get("/bills").int_at("bills.size") == 0
    wait_past_closing()

    bills = ann.get("/bills")
    expect bills.int_at("bills.size") == 2 and wide_end.ends_with(bills.text_at("bills.0.slab_id"))
    expect bills.int_at("bills.0.total_cents") == 50_000
      and bills.int_at("bills.0.pieces.size") == 1
    expect bills.int_at("bills.1.total_cents") == 80_000
    expect bills.int_at("bills.1.pieces.1.from_mm") == 2050
    expect cy.get("/bills").int_at("bills.size") == 0

    expect staff.get("{both_ends}/bills").json_at("bills") == "[{bills.json_at("bills.1")}]"
    expect staff.get("{wide_end}/bills").text_at("bills.1.buyer") == "bo"
    expect ann.get("{wide_end}/bills").status() == 403
  })
}

test "sales and bills tell apart two buyers whose names look alike" {
  with_server(() => {
    (staff, ann, twin) = (log_in("yard"), sign_up_with_id("ann"), sign_up_with_id(cyrillic_ann))
    (slab, winners) = (list_slab(staff, standard_slab()), [(ann, 50_000), (twin, 45_000)])
    for ((buyer, _), cents) in winners { _ = bid_on(slab, buyer, 1000, 400, cents) }
    wait_past_closing()

    (list, bills) = (staff.get("{slab}/cutting-list"), staff.get("{slab}/bills"))
    for ((buyer, id), cents) in winners {
      expect [0, 2].any(i => {
        list.text_at("parts.{i}.sale.buyer_id") == id
          and list.int_at("parts.{i}.sale.price_cents") == cents
      })

      expect [0, 1].any(i => {
        bills.text_at("bills.{i}.buyer_id") == id and bills.int_at("bills.{i}.total_cents") == cents
      })

      expect buyer.get("/bills").text_at("bills.0.buyer_id") == id
    }
  })
}

test "a buyer is told what became of each bid" {
  with_server(() => {
    (staff, ann) = (log_in("yard"), sign_up("ann"))
    (sold, canceled) = (hold_auction(staff, ann, ann, ann), hold_auction(staff, ann, ann, ann))
    _ = cancel(canceled, staff)
    expect results_of(ann, sold) == ["pending", "pending", "pending"]
    wait_past_closing()
    expect results_of(ann, sold) == ["lost", "won", "won"]
    expect results_of(ann, canceled) == ["canceled", "canceled", "canceled"]
  })
}
