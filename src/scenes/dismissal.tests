// Dismissing staff.
import server/scenarios { anonymous, checkpoint, kill, served_routes, start, stored_rows }
import ../main { with_server }
import ../samples { standard_slab, walnut }
import ./helpers {
  all_bills, bid_on, cancel, group_on, id_of, list_slab, listing_of, log_in, names_listed,
  offer_tapered, path_of, refusal_in, results_of, sign_up, sign_up_with_id, standing_of,
  try_to_log_in, wait_past_closing,
}

with scenarios

// A start with these adds a member of staff, whose password is the one that `log_in` sends.
fn staff_settings(name: Str) -> List<Text> {
  ["STAFF_NAME={name}", "STAFF_PASSWORD={name} password"]
}

test "dismissed staff are shut out for good, and their slabs and approvals stand" {
  with_server(() => {
    (yard, ann) = (log_in("yard"), sign_up("ann"))
    (yards_id, slab) = (yard.get("/me").text_at("id"), list_slab(yard, standard_slab()))
    expect bid_on(slab, ann, 1000, 400, 50_000).status() == 201

    since = checkpoint()
    start(["DISMISS_STAFF=yard"] + staff_settings("office"))
    expect yard.get("/me").status() == 401 and cancel(slab, yard).status() == 401
    expect since.log_lines().any(line => line.contains("dismissed") and line.contains(yards_id))
    expect refusal_in(try_to_log_in("yard")) == "403 shut_out"
    office = log_in("office")
    expect standing_of(office) == "staff" and standing_of(ann) == "approved"

    kill()  // A clean stop would save when each session was last used.
    before = stored_rows()
    start([])
    expect stored_rows() == before

    start(["DISMISS_STAFF="] + staff_settings("yard"))
    expect yard.get("/me").status() == 401
    expect refusal_in(try_to_log_in("yard")) == "403 shut_out"
    expect anonymous().post("/join", "name=yard&password=a+new+password", :form).status() == 409

    wait_past_closing()
    expect results_of(ann, slab) == ["won"]
    expect ann.get("/bills").int_at("bills.0.total_cents") == 50_000
    expect office.get("{slab}/bills").int_at("bills.0.total_cents") == 50_000
    expect names_listed(office, "") == [["ann"]]
  })
}

test "a slab closes and is billed even if the last member of staff was dismissed" {
  with_server(() => {
    (slab, ann) = (list_slab(log_in("yard"), standard_slab()), sign_up("ann"))
    expect bid_on(slab, ann, 1000, 400, 50_000).status() == 201
    start(["DISMISS_STAFF=yard"])
    expect refusal_in(try_to_log_in("yard")) == "403 shut_out"

    wait_past_closing()
    expect ann.get(slab).text_at("status") == "closed"
    expect all_bills(ann).map(bill => bill.total_cents) == [50_000]
    start(staff_settings("office"))
    expect log_in("office").get("{slab}/cutting-list").int_at("sales_cents") == 50_000
  })
}

test "the server won't start to dismiss a name that isn't staff's, and changes nothing" {
  name = each("ann", "yrad", "office", " ")
  with_server(() => {
    (yard, ann) = (log_in("yard"), sign_up("ann"))
    kill()
    since = checkpoint()
    start(["DISMISS_STAFF={name}"] + staff_settings("office"))
    expect since.exit_codes() == [2] and since.was_logged("DISMISS_STAFF")

    start(["DISMISS_STAFF="] + staff_settings("yard"))
    expect standing_of(yard) == "staff" and standing_of(ann) == "approved"
    expect try_to_log_in("office").status() == 401
  })
}

fn yard_data() -> List<scenarios.StoredRow> {
  ["lots", "outcomes", "bids", "groups", "standings"].flat_map(table => stored_rows(table))
}

test "every route treats dismissed staff as strangers, and the yard's data stays as it was" {
  set_time_limit(120s)
  name = each("yard", "YARD")
  with_server(() => {
    (ann, anns_id) = sign_up_with_id("ann")
    sessions = [log_in("yard"), log_in("yard").with_header("idempotency-key", "first")]
    sold = offer_tapered(sessions[0], ann)
    wait_past_closing()
    listing = listing_of(walnut()).finish()
    open = path_of(sessions[1].post("/slabs", listing))
    expect group_on(open, ann, "all_or_none", [(500, 30_000), (600, 40_000)]).status() == 201
    (before, bills) = (yard_data(), ann.get("/bills").body)

    start(["DISMISS_STAFF={name}"])
    scenarios.power_loss()
    start(["DISMISS_STAFF="])

    // The second session's `POST /slabs` repeats one that was accepted.
    for (method, pattern) in served_routes() {
      for id in [anns_id[..], id_of(sold), id_of(open)] {
        (path, body) = (pattern.replace(":id", id), if method == "POST" { listing[..] } else { "" })
        status = anonymous().call(method, path, body).status()
        for session in sessions { expect session.call(method, path, body).status() == status }
      }
    }

    expect before.size == 8 and yard_data() == before and ann.get("/bills").body == bills
  })
}
