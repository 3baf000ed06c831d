// What other people can learn of a sealed bid or group.
import server/scenarios { TestClient, anonymous, checkpoint, served_routes, wait }
import server/two_worlds
import ../main { with_server, with_three_bids_per_slab }
import ../samples { standard_slab, walnut }
import ./helpers {
  bid_on, cancel, decide, group_on, group_path, id_of, is_not_approved, join, list_slab, log_in,
  pages_of_buyers, relist, results_of, sign_up, sign_up_with_id, wait_past_closing,
}

with scenarios

// ## Replies, compared between two worlds that differ only in a secret

// The tests in two worlds can't make up a group or a relisting, so each outsider sends some in the
// scene.
fn try_writes(slab: Str, outsiders: [TestClient]) {
  for outsider in outsiders {
    _ = relist(slab, outsider, 0)
    for kind in ["all_or_none", "at_most_one"] {
      made = group_on(slab, outsider, kind, [(1000, 50_000), (1400, 90_000)])
      if made.status() == 201 {
        expect outsider.delete(group_path(slab, made)).status() == 204
      }
    }
  }
}

test "neither another buyer nor staff can tell that Ann has bid" {
  set_time_limit(5m)
  two_worlds.run(with_server, worlds => {
    (staff, ann, bo) = (log_in("yard"), sign_up("ann"), sign_up("bo"))
    slab = list_slab(staff, walnut())
    _ = bid_on(slab, bo, 1000, 600, 45_000)
    _ = worlds.secretly(
      owner: ann,
      outsiders: [bo, staff, anonymous()],
      () => bid_on(slab, ann, 1000, 600, 50_000),
    )

    try_writes(slab, [bo, staff, anonymous()])
  })
}

test "a losing bid stays sealed after closing" {
  set_time_limit(5m)
  two_worlds.run(with_server, worlds => {
    (staff, ann, bo) = (log_in("yard"), sign_up("ann"), sign_up("bo"))
    slab = list_slab(staff, walnut())
    _ = bid_on(slab, bo, 1000, 600, 90_000)
    _ = bo.delete("{slab}/bids/{bid_on(slab, bo, 800, 400, 30_000).text_at("id")}")
    _ = worlds.secretly(
      owner: ann,
      outsiders: [bo, staff, anonymous()],
      () => bid_on(slab, ann, 1000, 600, 50_000),
    )
    try_writes(slab, [bo, staff, anonymous()])
    wait_past_closing()
    expect cancel(slab, staff).status() == 409
    expect [bo, staff, anonymous()].map(outsider => relist(slab, outsider, 1004).status())
      == [403, 201, 401]

    // The outsiders' last writes need a slab that's still open, or canceling would go untried.
    _ = list_slab(staff, walnut(), open_for: 24h)
  })
}

test "a full slab doesn't tell who filled it, or what they bid" {
  set_time_limit(5m)
  two_worlds.run(with_three_bids_per_slab, worlds => {
    (staff, ann, bo, cy) = (log_in("yard"), sign_up("ann"), sign_up("bo"), sign_up("cy"))
    slab = list_slab(staff, walnut())
    for _ in 0..2 { expect bid_on(slab, bo, 800, 400, 30_000).status() == 201 }
    _ = worlds.secretly_either(
      owner: ann,
      outsiders: [bo, staff, anonymous()],
      () => bid_on(slab, ann, 1000, 600, 50_000),
      () => bid_on(slab, cy, 1400, 400, 90_000),
    )

    try_writes(slab, [bo, staff, anonymous()])

    // These are under, at and over each secret bid.
    for (outsider, refusal) in [(bo, "slab_full"), (staff, "not_approved")] {
      for (length_mm, width_mm, cents) in [(1000, 600, 50_000), (1400, 400, 90_000)] {
        for change in -1..=1 {
          reply = bid_on(slab, outsider, length_mm, width_mm, cents + change)
          expect reply.text_at("error") == refusal
        }
      }
    }
  })
}

test "staff can't tell that Ann has bid by listing, suspending or approving her" {
  set_time_limit(5m)
  two_worlds.run(with_server, worlds => {
    (staff, (ann, id), _) = (log_in("yard"), sign_up_with_id("ann"), sign_up("bo"))
    slab = list_slab(staff, standard_slab())
    _ = worlds.secretly(owner: ann, outsiders: [staff], () => bid_on(slab, ann, 1000, 400, 50_000))
    try_writes(slab, [staff])
    for action in ["suspend", "approve"] {
      _ = decide(staff, action, id)
      for query in ["limit=1", "standing=approved", "standing=suspended"] {
        _ = pages_of_buyers(staff, query)
      }
    }
  })
}

test "nobody else can tell that Ann has a group, before closing or after it has lost" {
  set_time_limit(5m)
  (kind, has_closed) = (each("all_or_none", "at_most_one"), each(false, true))
  two_worlds.run(with_server, worlds => {
    (staff, ann, bo) = (log_in("yard"), sign_up("ann"), sign_up("bo"))
    slab = list_slab(staff, standard_slab())
    _ = bid_on(slab, bo, 3000, 400, 500_000)
    _ = bo.delete("{slab}/bids/{bid_on(slab, bo, 800, 400, 40_000).text_at("id")}")
    _ = worlds.secretly(
      owner: ann,
      outsiders: [bo, staff, anonymous()],
      () => group_on(slab, ann, kind, [(1000, 50_000), (1400, 90_000)]),
    )

    try_writes(slab, [bo, staff, anonymous()])
    if has_closed {
      wait_past_closing()
      expect cancel(slab, staff).status() == 409
      _ = list_slab(staff, walnut(), open_for: 24h)
    }
  })
}

test "a slab with no room for a group doesn't tell whose bids it has, or how they're grouped" {
  set_time_limit(5m)
  two_worlds.run(with_three_bids_per_slab, worlds => {
    (staff, ann, bo, cy) = (log_in("yard"), sign_up("ann"), sign_up("bo"), sign_up("cy"))
    slab = list_slab(staff, standard_slab())
    _ = bo.delete("{slab}/bids/{bid_on(slab, bo, 800, 400, 40_000).text_at("id")}")
    _ = worlds.secretly_either(
      owner: ann,
      outsiders: [bo, staff, anonymous()],
      () => group_on(slab, ann, "all_or_none", [(1000, 50_000), (1400, 90_000)]),
      () => {
        _ = bid_on(slab, cy, 500, 400, 30_000)
        bid_on(slab, cy, 600, 400, 40_000)
      },
    )

    try_writes(slab, [bo, staff, anonymous()])
  })
}

// ## The log

test "the log doesn't say that Ann has bid, alone or in a group" {
  with_server(() => {
    slab = list_slab(log_in("yard"), walnut())
    (ann, anns_id) = sign_up_with_id("ann")
    since = checkpoint()
    expect bid_on(slab, ann, 1000, 600, 50_000).status() == 201
    made = group_on(slab, ann, "all_or_none", [(500, 30_000), (600, 40_000)])
    expect group_on(slab, ann, "all_or_none", [(500, 30_000), (600, 5)]).status() == 422
    expect ann.delete("{slab}/bids/{made.text_at("bids.0.id")}").status() == 409
    expect ann.delete(group_path(slab, made)).status() == 204
    expect not since.was_logged(anns_id) and not since.was_logged(made.text_at("id"))
  })
}

test "the log doesn't say that someone who isn't approved has tried to bid" {
  with_server(() => {
    slab = list_slab(log_in("yard"), walnut())
    (ann, anns_id) = join("ann")
    since = checkpoint()
    expect is_not_approved(bid_on(slab, ann, 1000, 600, 50_000))
    wait(1m)
    expect not since.was_logged(anns_id)
  })
}

test "whatever a buyer sends, the log names them only for trying a staff route, and has no bid" {
  with_server(() => {
    slab = list_slab(log_in("yard"), walnut())
    (ann, anns_id) = sign_up_with_id("ann")
    since = checkpoint()
    placed = bid_on(slab, ann, 1000, 600, 987_654_321)
    (bid_id, body) = (placed.text_at("id"), placed.json_at("bid"))

    // Each is sent before closing and after it, with a good bid and with bad ones.
    for _ in 0..2 {
      for (method, pattern) in served_routes() {
        if not pattern.starts_with("/slabs") { continue }
        path = pattern.replace(":id", id_of(slab)).replace(":bid_id", bid_id)
        for width in [":600,", ":9000,", ":0,"] {
          _ = ann.call(
            method,
            path,
            if method == "POST" { body.replace(":600,", width) } else { "" },
          )
        }
      }

      wait_past_closing()
    }

    expect results_of(ann, slab) == ["won"]
    for secret in [bid_id, "987654321"] { expect since.places_reached(secret) == [] }
    for line in since.log_lines().filter(line => line.contains(anns_id)) {
      expect line.contains("role_too_low") and not line.contains("/bids")
    }
  })
}
