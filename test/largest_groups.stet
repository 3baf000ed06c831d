// Closes a 20 m slab that has 1,000 bids, in 125 groups of eight of both kinds, at the usual
// effort.
import exec
import json { Json }
import random
import tasks
import web
import ./yard {
  CuttingList, Placed, approved_buyer, list_slab, plain_bid, signed_in, start, wait_past,
}

const length_mm = 20_000

data OwnBid { group_id: Text, group_kind: Text, result: Text }
data OwnBids is Json { bids: List<OwnBid> }

fn place_group(buyer: web.Client, slab_id: Str, kind: Str, seed: Int) {
  var rng = random.new(u64(seed)), bids = List<Text>()
  for _ in 0..8 {
    piece_mm = 100 + rng.below(1901)
    bids.push(plain_bid(piece_mm, piece_mm * 13 + rng.below(piece_mm * 10)))
  }

  body: Text = "\{\"kind\": \"{kind}\", \"bids\": [{bids.join(",")}]}"
  _ = buyer.post_json<Placed>("/slabs/{slab_id}/groups", body)
}

// Returns how many bids the buyer has.
fn check_groups(buyer: web.Client, slab_id: Str) -> Int {
  bids = buyer.get_json<OwnBids>("/slabs/{slab_id}/bids").bids
  for bid in bids {
    won = bids.count(other => other.group_id == bid.group_id and other.result == "won")
    is_kept = if bid.group_kind == "all_or_none" { won == 0 or won == 8 } else { won <= 1 }
    if not is_kept { panic("a group won {won} of its bids") }
  }

  bids.size
}

fn main() {
  server = start()
  staff = signed_in("/login", "yard")
  buyers = List.filled_by(63, i => approved_buyer(staff, "buyer{i}"))

  slab_id = list_slab(staff, length_mm, 15s)
  kinds = ["all_or_none", "at_most_one"]
  _ = tasks.map_index(125, i => place_group(buyers[i / 2], slab_id, kinds[i % 2], i))
  wait_past("open", staff, slab_id)
  wait_past("closing", staff, slab_id)

  var bid_count = 0
  for buyer in buyers { bid_count += check_groups(buyer, slab_id) }
  if bid_count != 1000 { panic("the slab has {bid_count} bids") }
  list = staff.get_json<CuttingList>("/slabs/{slab_id}/cutting-list")
  sold_mm = list.parts.filter(part => part.kind == "piece").sum(part => part.length_mm)
  if sold_mm < length_mm * 9 / 10 { panic("only {sold_mm} mm was sold") }
  if exec.stop(server, :term, 10s) is not :exited(0) { panic("the server didn't stop cleanly") }
}
