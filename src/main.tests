// These tests run the real server on a simulated network, disk and clock.
import server/access_test { Customer }
import server/request_search
import server/scenarios { TestClient, anonymous, as_user, kill, start }

with scenarios

fn with_server(scene: fn()) {
  scenarios.run(main, settings: ["STAFF_NAME=yard", "STAFF_PASSWORD=yard password"], scene)
}

fn sign_up(name: Str) -> TestClient {
  as_user(name).with_login(anonymous().post("/join", "name={name}&password={name}+password", :form))
}

fn log_in(name: Str) -> TestClient {
  as_user(name)
    .with_login(anonymous().post("/login", "name={name}&password={name}+password", :form))
}

// A scene begins at about 09:00 on the day that this closes.
const walnut = """
  \{"name": "Walnut 7", "closes_at": "2027-03-01T12:00:00Z", "slab": \{
    "length_mm": 3000, "kerf_mm": 4, "min_leftover_mm": 600,
    "stretches": [
      \{"from_mm": 0, "to_mm": 1800, "width_mm": 700,
        "reserve_cents_per_m": 40000, "leftover_cents_per_m": 30000},
      \{"from_mm": 1800, "to_mm": 3000, "width_mm": 450,
        "reserve_cents_per_m": 20000, "leftover_cents_per_m": 15000}],
    "flaws": [
      \{"kind": "knot", "from_mm": 1500, "to_mm": 1540},
      \{"kind": "crack", "from_mm": 2850, "to_mm": 3000}]}}
  """

// Returns the new slab's path.
fn list_walnut(staff: TestClient) -> Text { "/slabs/{staff.post("/slabs", walnut).text_at("id")}" }

test "staff list a slab, which anyone can see, even after a crash" {
  with_server(() => {
    expect sign_up("ann").post("/slabs", walnut).status() == 403
    slab = list_walnut(log_in("yard"))
    kill()
    start([])
    expect anonymous().get(slab).int_at("slab.stretches.1.width_mm") == 450
    expect anonymous().get("/slabs").text_at("slabs.0.name") == "Walnut 7"
    expect anonymous().get("/slabs/nothing").status() == 404
  })
}

test "slabs are listed newest first, in pages" {
  with_server(() => {
    staff = log_in("yard")
    (older, newer) = (list_walnut(staff), list_walnut(staff))
    first = anonymous().get("/slabs?limit=1")
    second = anonymous().get("/slabs?limit=1&from={first.text_at("next")}")
    expect newer.ends_with(first.text_at("slabs.0.id"))
    expect older.ends_with(second.text_at("slabs.0.id")) and second.json_at("next") == "null"
  })
}

test "a slab that's measured or dated impossibly is refused" {
  with_server(() => {
    staff = log_in("yard")
    for (right, wrong) in [
      (`"from_mm": 0`, `"from_mm": 1`),
      (`"from_mm": 1800`, `"from_mm": 1801`),
      (`"from_mm": 1800`, `"from_mm": 1799`),
      (`"length_mm": 3000`, `"length_mm": 3001`),
      (`"to_mm": 1540`, `"to_mm": 3001`),
      (`"to_mm": 1540`, `"to_mm": 1500`),
      (`"kerf_mm": 4`, `"kerf_mm": 0`),
      ("40000", "-1"),
      ("T12", "T08"),
    ] {
      expect staff.post("/slabs", walnut.replace(right, wrong)).status() == 400
    }

    expect anonymous().get("/slabs").int_at("slabs.size") == 0
  })
}

// The tests below find each route by themselves. If one can't make a request work, send it here.
fn set_up_customer(name: Str) -> Customer {
  (buyer, staff) = (sign_up(name), log_in("yard"))
  _ = list_walnut(staff)
  Customer { people: [buyer], staff: [staff], staff_only: ["POST /slabs"] }
}

test "each route keeps buyers apart" {
  set_time_limit(5m)
  access_test.run(with_server, set_up_customer, [:shared("GET /slabs"), :shared("GET /slabs/:id")])
}

test "no sequence of requests breaks a rule" (seed: request_search.Seed) {
  request_search.run(with_server, seed, set_up_customer)
}
