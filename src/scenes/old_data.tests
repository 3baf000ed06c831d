// Starting on data that older builds wrote.
import server/scenarios { TestClient, as_user, move_clock, start, write_file }
import ../main { with_stopped_server }
import ../samples { standard_slab }
import ./helpers {
  account_json, all_bills, bid_on, decide, is_not_approved, names_listed, parts_of, refusal_in,
  relist, results_of, slab_in, type_in, wait_past_closing,
}

with scenarios

// Starts the server on files that were written on 2027-01-09, at 09:00 the next day. Their open
// slabs close at noon.
fn with_old_data(files: [(Str, [u8])], scene: fn()) {
  with_stopped_server(() => {
    for (name, bytes) in files { write_file("data/{name}", bytes) }
    move_clock(-50 * 24h)
    start([])
    scene()
  })
}

// A scene can't check a real password hash, so these tests use the sessions that are in the files.
fn in_session(name: Str, token: Str) -> TestClient {
  as_user(name).with_header("authorization", "Bearer {token}")
}

// The last build without standings wrote these. Ann won a piece of one slab for 45,000, and has bid
// 50,000 for 1,000 mm of another, which is open.
const before_standings = embed "../../test/before_standings/"

test "in data from before standings, a buyer waits, her bids and bills stand, and staff relist" {
  with_old_data(before_standings, () => {
    staff = in_session("yard", "s_6f260126d3365899fa2b924d84a296f9")
    ann = in_session("ann", "s_cb1b89891ccc4b6d75273a91d7e21f0a")
    anns_id = "m06649e528ff14c6bd1b20dd08e04a321"
    sold = "/slabs/06649e52900ed8f7aab3c44d3d18fa81"
    open = "/slabs/06649e529012c194868d2a550724e044"

    expect ann.get("/me").body == account_json(anns_id, "ann", "waiting")
    expect names_listed(staff, "standing=waiting") == [["ann"]]
    expect is_not_approved(bid_on(open, ann, 1000, 400, 60_000))
    expect ann.get("/bills").text_at("bills.0.buyer_id") == anns_id
    expect staff.get("{sold}/bills").text_at("bills.0.buyer_id") == anns_id
    expect staff.get("{sold}/cutting-list").text_at("parts.0.sale.buyer_id") == anns_id
    expect results_of(ann, open) == ["pending"] and not ann.get("{open}/bids").contains("group")

    expect parts_of(staff.get("{sold}/cutting-list")).last() == "leftover 1004-3000"
    expect slab_in(relist(sold, staff, 1004)) == slab_in(ann.get(sold)).section(1004, 3000)

    wait_past_closing()
    expect results_of(ann, open) == ["won"]
    expect all_bills(ann).map(bill => bill.total_cents) == [50_000, 45_000]
    expect decide(staff, "approve", anns_id).text_at("standing") == "approved"
  })
}

// The last build whose `max_crack_mm` stopped at 20,000 wrote these. Ann has two bids on an open
// 4 m slab with six cracks, and staff have relisted another slab.
const before_large_cracks = embed "../../test/before_large_cracks/"

test "in old data, bids keep their limits on cracks, and a relisted slab holds its leftover" {
  with_old_data(before_large_cracks, () => {
    staff = in_session("yard", "s_5b9c1b3fb8c2bf5eb5631d3a7796e581")
    ann = in_session("ann", "s_af1aa363f57a8e83a8c464015d248407")
    relisted = "/slabs/0664a270d3a108bd2ec136a7a45aae4c"
    open = "/slabs/0664a270e360482138e78da00be64230"

    bids = ann.get("{open}/bids")
    expect [0, 1].map(i => bids.int_at("bids.{i}.bid.max_crack_mm")) == [20_000, 3600]
    expect refusal_in(type_in(relisted, staff, 0, standard_slab())) == "409 already_relisted"
    wait_past_closing()
    expect results_of(ann, open) == ["won", "won"]
  })
}
