// Floods a small server with bids and withdrawals from accounts that nobody has approved.
import exec
import io
import tasks
import web
import ./yard { Placed, approved_buyer, list_slab, place_bid, plain_bid, signed_in, start }

fn send(client: web.Client, method: Str, path: Url, key: Str, body: web.Body) -> web.Response {
  request = web.Request { method, headers: [("idempotency-key", key)], body }
  :response(response) = client.send(path, request) else panic("the server didn't respond")
  response
}

// Returns how many of these requests weren't refused as they should be.
fn flood(stranger: web.Client, slab_id: Str, sender: Int) -> Int {
  var wrong = 0
  for i in 0..1000 {
    bid = send(
      stranger,
      "POST",
      "/slabs/{slab_id}/bids",
      "bid-{sender}-{i}",
      :json(plain_bid(100, 5000)),
    )
    bid_id = if bid.ok() { bid.parse_json<Placed>().id } else { "none" }
    withdrawal =
      send(stranger, "DELETE", "/slabs/{slab_id}/bids/{bid_id}", "undo-{sender}-{i}", :empty)
    if bid.status != 403 or withdrawal.status != 404 { wrong += 1 }
  }

  wrong
}

fn stored_bytes() -> Int {
  var total = 0
  for name in io.list_names("data") { total += io.read("data/{name}").size }
  total
}

fn main() {
  server = start([exec.Variable { name: "STET_MEMORY", value: "64M" }])
  staff = signed_in("/login", "yard")
  slab_id = list_slab(staff, 3000, 1h)
  strangers = List.filled_by(4, i => signed_in("/join", "stranger{i}"))

  before = stored_bytes()
  wrong = tasks.map_index(64, i => flood(strangers[i % strangers.size], slab_id, i)).sum()
  growth = stored_bytes() - before
  place_bid(approved_buyer(staff, "ann"), slab_id, 1000, 50_000)
  if wrong > 0 { panic("{wrong} bids or their withdrawals weren't refused") }
  if growth > 0 { panic("the stored data grew by {growth} bytes") }
  if exec.stop(server, :term, 10s) is not :exited(0) { panic("the server didn't stop cleanly") }
}
