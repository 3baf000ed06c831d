// Runs the largest auction that the limits allow through the built server, and kills the server
// while it's planning the cuts. Then relists a slab of that size that sold nothing, and types that
// leftover in again. The server has the memory that README.md says is enough.
import exec
import json { Json }
import random
import tasks
import time
import web
import ./yard { Bills, CuttingList, Listed, Placed, approved_buyer, signed_in, start, wait_past }

const length_mm = 20_000

fn start_server() -> exec.Child {
  start([exec.Variable { name: "STET_MEMORY", value: "256M" }])
}

fn largest_slab(closes_at: Moment) -> Text {
  stretches = List.filled_by(500, i => {
    json.object()
      .put("from_mm", 40 * i)
      .put("to_mm", 40 * i + 40)
      .put("width_mm", 900 - i)
      .put("reserve_cents_per_m", 40_000 - 40 * i)
      .put("leftover_cents_per_m", 30_000 - 30 * i)
      .finish()
  })

  flaws = List.filled_by(500, i => {
    json.object()
      .put("kind", if i % 2 == 0 { "knot" } else { "crack" })
      .put("from_mm", 40 * i)
      .put("to_mm", 40 * i + 1 + i % 7)
      .finish()
  })

  """
    \{"name": "Giant", "closes_at": "{time.format(closes_at)}", "slab": \{
      "length_mm": {length_mm}, "kerf_mm": 3, "min_leftover_mm": 500,
      "stretches": [{stretches.join(",")}], "flaws": [{flaws.join(",")}]}}
    """
}

fn place_bids(buyer: web.Client, slab_id: Str, seed: Int) {
  var rng = random.new(u64(seed))
  for _ in 0..20 {
    piece_mm = 100 + rng.below(2000)
    bid = json.object()
      .put("length_mm", piece_mm)
      .put("min_width_mm", 300 + rng.below(400))
      .put("max_knots", 2 + piece_mm / 80)
      .put("max_crack_mm", 20 + piece_mm / 15)
      .put("price_cents", piece_mm * (40 + rng.below(30)))
    _ = buyer.post_json<Placed>("/slabs/{slab_id}/bids", bid.finish())
  }
}

data Measured is Json { id: Text, slab: json.RawJson }

fn relist_whole(staff: web.Client, slab_id: Str) {
  wait_past("open", staff, slab_id)
  wait_past("closing", staff, slab_id)
  body = json.object()
    .put("from_mm", 0)
    .put("name", "Giant again")
    .put("closes_at", time.format(Clock.now() + 1h))
  relisted = staff.post_json<Measured>("/slabs/{slab_id}/relist", body.finish())
  measured = json.encode(staff.get_json<Measured>("/slabs/{slab_id}").slab)
  if json.encode(relisted.slab) != measured { panic("the relisted slab isn't the same") }

  _ = staff.post_json<Listed>("/slabs/{relisted.id}/cancel", "\{}")
  linked = largest_slab(Clock.now() + 1h)
    .replace(`"slab":`, "\"leftover\": \{\"slab_id\": \"{slab_id}\", \"from_mm\": 0}, \"slab\":")
  typed = staff.post_json<Measured>("/slabs", linked)
  if json.encode(typed.slab) != measured { panic("the typed slab isn't the same") }
}

fn main() {
  var server = start_server(), buyers = List<web.Client>()
  staff = signed_in("/login", "yard")
  for i in 0..51 { buyers.push(approved_buyer(staff, "buyer{i}")) }

  unsold_id = staff.post_json<Listed>("/slabs", largest_slab(Clock.now() + 10s)).id
  slab_id = staff.post_json<Listed>("/slabs", largest_slab(Clock.now() + 20s)).id
  _ = tasks.map_index(50, i => place_bids(buyers[i], slab_id, i))
  var is_full = false
  place_bids(buyers[50], slab_id, 50) catch e { is_full = e.code == "409" }
  if not is_full { panic("the slab took over 1000 bids") }

  wait_past("open", staff, slab_id)
  _ = exec.stop(server, :kill, 0s)
  server = start_server()
  wait_past("closing", staff, slab_id)

  list = staff.get_json<CuttingList>("/slabs/{slab_id}/cutting-list")
  if list.parts.sum(part => part.length_mm) != length_mm { panic("the parts don't add up") }
  sold_mm = list.parts.filter(part => part.kind == "piece").sum(part => part.length_mm)
  if sold_mm < length_mm * 9 / 10 { panic("only {sold_mm} mm was sold") }

  var billed_cents = 0
  for buyer in buyers {
    billed_cents += buyer.get_json<Bills>("/bills").bills.sum(bill => bill.total_cents)
  }

  if billed_cents != list.sales_cents { panic("the bills don't match the sales") }
  relist_whole(staff, unsold_id)
  if exec.stop(server, :term, 10s) is not :exited(0) { panic("the server didn't stop cleanly") }
}
