// Listing slabs, showing them and canceling them.
import json
import server/scenarios { anonymous, checkpoint, kill, served_routes, start, wait }
import ../main { with_server }
import ../samples { standard_slab, walnut }
import ./helpers {
  bid_on, bidding_time, cancel, hold_auction, id_of, list_slab, log_in, path_of, refusal_in, relist,
  sign_up, slab_in, standing_of, type_in, wait_past_closing, wide_piece,
}

with scenarios

// This spells out the API's format, which the other tests leave to `Slab`. A scene begins at about
// 09:00 on the day that it closes.
const walnut_listing = """
  \{"name": "Walnut 7", "closes_at": "2027-03-01T12:00:00Z", "slab": \{
    "length_mm": 3000, "kerf_mm": 4, "min_leftover_mm": 600,
    "stretches": [
      \{"from_mm": 0, "to_mm": 1800, "width_mm": 700,
        "reserve_cents_per_m": 40000, "leftover_cents_per_m": 30000},
      \{"from_mm": 1800, "to_mm": 3000, "width_mm": 450,
        "reserve_cents_per_m": 20000, "leftover_cents_per_m": 15000}],
    "flaws": [
      \{"kind": "crack", "from_mm": 2850, "to_mm": 3000},
      \{"kind": "knot", "from_mm": 1500, "to_mm": 1540}]}}
  """

test "staff list a slab, which anyone can see, even after a crash" {
  with_server(() => {
    expect sign_up("ann").post("/slabs", walnut_listing).status() == 403
    slab = path_of(log_in("yard").post("/slabs", walnut_listing))
    kill()
    start([])
    expect slab_in(anonymous().get(slab)) == walnut()
    expect anonymous().get(slab).int_at("slab.stretches.1.width_mm") == 450
    expect anonymous().get("/slabs").text_at("slabs.0.name") == "Walnut 7"
    expect anonymous().get("/slabs/nothing").status() == 404
  })
}

test "slabs are listed newest first, in pages" {
  with_server(() => {
    staff = log_in("yard")
    (older, newer) = (list_slab(staff, walnut()), list_slab(staff, walnut()))
    first = anonymous().get("/slabs?limit=1")
    second = anonymous().get("/slabs?limit=1&from={first.text_at("next")}")
    expect newer.ends_with(first.text_at("slabs.0.id"))
    expect older.ends_with(second.text_at("slabs.0.id")) and second.json_at("next") == "null"
  })
}

test "a slab that's measured or dated impossibly is refused" {
  with_server(() => {
    staff = log_in("yard")
    for (right, wrong) in [
      (`"from_mm": 0`, `"from_mm": 1`),
      (`"from_mm": 1800`, `"from_mm": 1801`),
      (`"from_mm": 1800`, `"from_mm": 1799`),
      (`"length_mm": 3000`, `"length_mm": 3001`),
      (`"to_mm": 1540`, `"to_mm": 3001`),
      (`"to_mm": 1540`, `"to_mm": 1500`),
      (`"kerf_mm": 4`, `"kerf_mm": 0`),
      ("40000", "-1"),
      ("T12", "T08"),
    ] {
      expect staff.post("/slabs", walnut_listing.replace(right, wrong)).status() == 400
    }

    expect anonymous().get("/slabs").int_at("slabs.size") == 0
  })
}

test "the log says which slabs staff listed and canceled" {
  with_server(() => {
    (staff, since) = (log_in("yard"), checkpoint())
    slab = list_slab(staff, walnut())
    _ = cancel(slab, staff)
    for action in ["listed slab", "canceled slab"] {
      expect since.log_lines().any(line => line.contains(action) and line.contains(id_of(slab)))
    }
  })
}

// ## Canceled slabs

test "staff may cancel a slab until closing, and then nothing is sold" {
  with_server(() => {
    (staff, ann) = (log_in("yard"), sign_up("ann"))
    (canceled, unsold) = (hold_auction(staff, ann, ann, ann), list_slab(staff, walnut()))
    expect cancel(canceled, ann).status() == 403
    expect cancel(canceled, staff).text_at("status") == "canceled"
    expect bid_on(canceled, ann, 1000, 600, 50_000).text_at("error") == "bidding_ended"
    wait_past_closing()
    expect ann.get(canceled).text_at("status") == "canceled"
    expect ann.get("/bills").int_at("bills.size") == 0
    expect cancel(unsold, staff).text_at("error") == "bidding_ended"
  })
}

test "staff who ask how a slab was sold are told whether it's still to close, or was canceled" {
  with_server(() => {
    staff = log_in("yard")
    (open, canceled) = (list_slab(staff, standard_slab()), list_slab(staff, standard_slab()))
    _ = cancel(canceled, staff)
    for (slab, message) in [
      (open, "This slab hasn't closed."),
      (canceled, "This slab was canceled."),
    ] {
      for reply in [
        staff.get("{slab}/cutting-list"),
        staff.get("{slab}/bills"),
        relist(slab, staff, 0),
        type_in(slab, staff, 0, standard_slab()),
      ] {
        expect refusal_in(reply) == "409 not_closed" and reply.text_at("message") == message
      }
    }
  })
}

test "no route makes a canceled slab sound as if it will close, before or after its time" {
  with_server(() => {
    (staff, ann) = (log_in("yard"), sign_up("ann"))
    slab = hold_auction(staff, ann, ann, ann)
    _ = cancel(slab, staff)
    wait(bidding_time + each(-2h, 1h))
    relisting = `{"from_mm": 0, "name": "Rest", "closes_at": "2027-03-08T12:00:00Z"}`
    for (method, pattern) in served_routes() {
      if pattern == "/logout" { continue }
      path = pattern.replace("/slabs/:id", slab)
      for caller in [staff, ann] {
        for body in [relisting, json.encode(wide_piece)] {
          reply = caller.call(method, path, if method == "POST" { body[..] } else { "" })
          expect not ["hasn't closed", `"open"`, `"closing"`, `"pending"`].any(
            words => reply.contains(words)
          )
          expect reply.contains("This slab was canceled.") == reply.contains("not_closed")
        }
      }
    }

    expect standing_of(staff) == "staff" and standing_of(ann) == "approved"  // still signed in
  })
}
