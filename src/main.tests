// Runs the real server on a simulated network, disk and clock. The tests here are about the server
// as a whole, and scenes/ has those for each subject.
import json
import server/access_test { Customer }
import server/request_search
import server/scenarios { checkpoint, start, wait }
import ./samples { standard_slab, walnut }
import ./scenes/helpers {
  bid_json, bid_on, cancel, list_slab, log_in, path_of, relist, send_group, sign_up, type_in,
  wide_piece,
}

with scenarios

// A scene stops a job long before the planner's full effort is spent, whatever the job's own limit.
// plan.tests and test/largest.stet use the full effort.
const usual_settings: List<Text> = [
  "STAFF_NAME=yard",
  "STAFF_PASSWORD=yard password",
  "PLANNING_EFFORT=300000",
]

pub fn with_server(scene: fn()) { with_settings([], scene) }

pub fn with_three_bids_per_slab(scene: fn()) { with_settings(["MAX_BIDS_PER_SLAB=3"], scene) }

pub fn with_settings(more: List<Text>, scene: fn()) {
  scenarios.run(main, settings: usual_settings + more, scene)
}

// The scene has to call `start` itself.
pub fn with_stopped_server(scene: fn()) {
  scenarios.run(main, autostart: false, settings: usual_settings, scene)
}

test "the server won't start with a setting that's out of range, and names it" {
  (name, value) = each(
    ("PLANNING_EFFORT", 0),
    ("PLANNING_EFFORT", 100_000_001),
    ("MAX_BIDS_PER_SLAB", 0),
    ("MAX_BIDS_PER_SLAB", 1001),
  )

  with_stopped_server(() => {
    since = checkpoint()
    start(["{name}={value}"])
    expect since.exit_codes() == [2] and since.was_logged(name)
  })
}

// The tests below find each route by themselves. If one can't make a request work, send it here.
fn set_up_customer(name: Str) -> Customer {
  (buyer, spare, staff) = (sign_up(name), log_in(name), log_in("yard"))
  _ = bid_on(list_slab(staff, walnut()), buyer, 1000, 600, 50_000)
  for kind in ["all_or_none", "at_most_one"] {
    bids = [json.encode(wide_piece), bid_json(600, 400, 40_000)]
    expect send_group(list_slab(staff, walnut()), buyer, kind, bids).status() == 201
  }

  // Another slab closes, so that the buyer has a bill and staff have a leftover to relist.
  sold = list_slab(staff, walnut(), open_for: 10s)
  _ = bid_on(sold, buyer, 1000, 600, 50_000)
  wait(15s)
  expect cancel(path_of(relist(sold, staff, 1004)), staff).status() == 200
  expect cancel(path_of(type_in(sold, staff, 1004, standard_slab(900))), staff).status() == 200
  Customer {
    people: [buyer],
    staff: [staff],
    staff_only: [
      "POST /slabs",
      "POST /slabs/:id/cancel",
      "POST /slabs/:id/relist",
      "GET /slabs/:id/cutting-list",
      "GET /slabs/:id/bills",
      "GET /buyers",
      "POST /buyers/:id/approve",
      "POST /buyers/:id/suspend",
    ],
    leavers: [(spare, spare.new_request("POST", "/logout", ""))],
  }
}

test "each route keeps buyers apart" {
  set_time_limit(5m)

  // Slabs are public, and any buyer may bid on any of them.
  access_test.run(with_server, set_up_customer, [
    :shared("GET /slabs"),
    :shared("GET /slabs/:id"),
    :shared_input("GET /slabs/:id/bids", "id"),
    :shared_input("POST /slabs/:id/bids", "id"),
    :shared_input("POST /slabs/:id/groups", "id"),
  ])
}

test "no sequence of requests breaks a rule" (seed: request_search.Seed) {
  set_time_limit(5m)
  request_search.run(with_server, seed, set_up_customer)
}
