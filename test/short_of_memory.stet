// Closes slabs on a server that hasn't the memory for a full search.
import exec
import random
import web
import ./yard {
  Bills, CuttingList, approved_buyer, list_slab, place_bid, signed_in, start, wait_past,
}

// Short pieces have the most layouts to choose among.
fn open_hard_auction(staff: web.Client, buyers: [web.Client], seed: Int) -> Text {
  var rng = random.new(u64(seed))
  slab_id = list_slab(staff, 2000 + rng.below(18_001), 15s)
  for buyer in buyers[..1 + rng.below(buyers.size)] {
    for _ in 0..20 {
      length_mm = 1 + rng.below(100)
      place_bid(buyer, slab_id, length_mm, 10 * length_mm + rng.below(1000))
    }
  }

  slab_id
}

// Waits for the slab to close, and returns what its pieces were sold for.
fn sales_of(staff: web.Client, slab_id: Str) -> Int {
  wait_past("open", staff, slab_id)
  wait_past("closing", staff, slab_id)
  list = staff.get_json<CuttingList>("/slabs/{slab_id}/cutting-list")
  if list.sales_cents == 0 { panic("nothing was sold") }
  list.sales_cents
}

fn main() {
  server = start([exec.Variable { name: "STET_MEMORY", value: "64M" }])
  staff = signed_in("/login", "yard")
  buyers = List.filled_by(4, i => approved_buyer(staff, "buyer{i}"))

  // One buyer's bids are enough to need 100 MB.
  slab_id = list_slab(staff, 3000, 15s)
  for i in 0..20 { place_bid(buyers[0], slab_id, 1 + i, 1000 + i) }

  var slab_ids: List<Text> = [slab_id], sales_cents = 0, billed_cents = 0
  for seed in 0..2 { slab_ids.push(open_hard_auction(staff, buyers, seed)) }
  for id in slab_ids { sales_cents += sales_of(staff, id) }
  for buyer in buyers {
    billed_cents += buyer.get_json<Bills>("/bills").bills.sum(bill => bill.total_cents)
  }

  if billed_cents != sales_cents { panic("the bills don't match the sales") }
  if exec.stop(server, :term, 10s) is not :exited(0) { panic("the server didn't stop cleanly") }
}
