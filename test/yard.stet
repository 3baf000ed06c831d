// Starts and calls the built server, for the scripts in this folder.
import exec
import json { Json }
import settings
import tasks
import time
import web

data Login is Json { name: Text, password: Text }
data Session is Json { token: Text }
pub data Account is Json { id: Text, standing: Text }
pub data Listed is Json { id: Text, status: Text }
pub data Placed is Json { id: Text }
pub data Part is Json { kind: Text, length_mm: Int }
pub data CuttingList is Json { parts: List<Part>, sales_cents: Int }
pub data Bill is Json { total_cents: Int }
pub data Bills is Json { bills: List<Bill> }

const password = "a long password"

pub fn start(more_settings: List<exec.Variable> = []) -> exec.Child {
  program = settings.program("PROGRAM") else panic("PROGRAM isn't set")
  options = exec.Start {
    output: :pipe,
    env: [
      exec.Variable { name: "STAFF_NAME", value: "yard" },
      exec.Variable { name: "STAFF_PASSWORD", value: password },
    ] + more_settings,
    overrides: exec.any_environment(),
  }

  :started(server) = exec.start(program, options) else panic("the server didn't start")
  if Exec.stream(server, :output)?.next() is none { panic("the server didn't start") }
  server
}

pub fn signed_in(path: Url, name: Str) -> web.Client {
  url = settings.url("URL") else panic("URL isn't set")
  var client = web.Client { site: web.site(url) }
  token = client.post_json<Session>(path, json.encode(Login { name, password })).token
  client.auth = web.bearer_from_secret(copy token, url)
  client
}

pub fn approved_buyer(staff: web.Client, name: Str) -> web.Client {
  buyer = signed_in("/join", name)
  _ = staff.post_json<Account>("/buyers/{buyer.get_json<Account>("/me").id}/approve", "\{}")
  buyer
}

pub fn list_slab(staff: web.Client, length_mm: Int, open_for: Duration) -> Text {
  lot: Text = """
    \{"name": "Plain", "closes_at": "{time.format(Clock.now() + open_for)}", "slab": \{
      "length_mm": {length_mm}, "kerf_mm": 4, "min_leftover_mm": 500, "flaws": [],
      "stretches": [\{"from_mm": 0, "to_mm": {length_mm}, "width_mm": 500,
        "reserve_cents_per_m": 10000, "leftover_cents_per_m": 10000}]}}
    """
  staff.post_json<Listed>("/slabs", lot).id
}

pub fn plain_bid(length_mm: Int, price_cents: Int) -> Text {
  json.object()
    .put("length_mm", length_mm)
    .put("min_width_mm", 1)
    .put("max_knots", 0)
    .put("max_crack_mm", 0)
    .put("price_cents", price_cents)
    .finish()
}

pub fn place_bid(buyer: web.Client, slab_id: Str, length_mm: Int, price_cents: Int) {
  _ = buyer.post_json<Placed>("/slabs/{slab_id}/bids", plain_bid(length_mm, price_cents))
}

pub fn wait_past(status: Str, staff: web.Client, slab_id: Str) {
  for _ in 0..3000 {
    if staff.get_json<Listed>("/slabs/{slab_id}").status != status { return }
    _ = tasks.sleep(100ms)
  }

  panic("the slab is still {status}")
}
