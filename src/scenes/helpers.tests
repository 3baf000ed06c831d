// What the scenes share: the steps that their people take, and ways to read the replies. A helper
// that only one subject needs is in that subject's file.
import json
import time
import server/scenarios { Reply, TestClient, anonymous, as_user, wait }
import ../bid { Bid }
import ../samples { crack, knot, slab_of, stretch, walnut }
import ../slab { Slab, Stretch }

// ## Accounts

// Returns a buyer who's waiting, and their id.
pub fn join(name: Str) -> (TestClient, Text) {
  reply = anonymous().post("/join", "name={name}&password={name}+password", :form)
  (as_user(name).with_login(reply), reply.text_at("id"))
}

pub fn log_in(name: Str) -> TestClient { as_user(name).with_login(try_to_log_in(name)) }

pub fn try_to_log_in(name: Str) -> Reply {
  anonymous().post("/login", "name={name}&password={name}+password", :form)
}

// Returns a buyer whom staff have approved.
pub fn sign_up(name: Str) -> TestClient { sign_up_with_id(name).0 }

pub fn sign_up_with_id(name: Str) -> (TestClient, Text) {
  (buyer, id) = join(name)
  expect decide(log_in("yard"), "approve", id).status() == 200
  (buyer, id)
}

pub const cyrillic_ann = "\u{430}nn"

// `action` is "approve" or "suspend".
pub fn decide(staff: TestClient, action: Str, id: Str) -> Reply {
  staff.post("/buyers/{id}/{action}", "")
}

pub fn standing_of(caller: TestClient) -> Text { caller.get("/me").text_at("standing") }

pub fn account_json(id: Str, name: Str, standing: Str) -> Text {
  json.object().put("id", id).put("name", name).put("standing", standing).finish()
}

pub data AccountSent is json.Json { id: Text, name: Text, standing: Text }

// Follows `next` to the end, and returns the buyers on each page.
pub fn pages_of_buyers(staff: TestClient, query: Str) -> List<List<AccountSent>> {
  var pages = List<List<AccountSent>>(), from: Text = ""
  loop {
    page = staff.get("/buyers?{query}&from={from}")
    pages.push(json.decode<List<AccountSent>>(page.json_at("buyers")))
    if page.json_at("next") == "null" { return pages }
    expect page.text_at("next") != from
    from = page.text_at("next")
  }
}

pub fn names_listed(staff: TestClient, query: Str) -> List<List<Text>> {
  pages_of_buyers(staff, query).map(page => page.map(buyer => buyer.name))
}

// ## Slabs

// How long a slab is open, however it's listed, unless a test says otherwise.
pub const bidding_time = 3h

// Waits until each slab that's open for the usual time has closed.
pub fn wait_past_closing() { wait(bidding_time + 1m) }

pub fn time_to_closing(slab: Str) -> Duration {
  closes_at = time.parse(anonymous().get(slab).text_at("closes_at")) else panic("that's a time")
  closes_at - Clock.now()
}

// What `POST /slabs` and a relisting both begin with. A slab closes on a whole second, as the
// yard's do, and a simulation of its closing then finds more faults to try.
fn name_and_date(name: Str, open_for: Duration) -> json.Writer {
  closes_at = Moment.from_seconds((Clock.now() + open_for).seconds())
  json.object().put("name", name).put("closes_at", time.format(closes_at))
}

// A body for `POST /slabs`, which a test may add to.
pub fn listing_of(slab: Slab, open_for: Duration = bidding_time) -> json.Writer {
  name_and_date("Walnut 7", open_for).put("slab", slab)
}

// Returns the new slab's path, by which the other helpers know it.
pub fn list_slab(staff: TestClient, slab: Slab, open_for: Duration = bidding_time) -> Text {
  path_of(staff.post("/slabs", listing_of(slab, open_for).finish()))
}

pub fn relist(
  slab: Str,
  caller: TestClient,
  from_mm: Int,
  name: Str = "Walnut 7, rest",
  open_for: Duration = bidding_time,
) -> Reply {
  caller.post("{slab}/relist", name_and_date(name, open_for).put("from_mm", from_mm).finish())
}

// Lists `slab` as the leftover that starts at `from_mm` on the slab at `source`.
pub fn type_in(
  source: Str,
  caller: TestClient,
  from_mm: Int,
  slab: Slab,
  open_for: Duration = bidding_time,
) -> Reply {
  leftover = json.object().put("slab_id", id_of(source)).put("from_mm", from_mm)
  caller.post("/slabs", listing_of(slab, open_for).object("leftover", leftover).finish())
}

pub fn cancel(slab: Str, caller: TestClient) -> Reply { caller.post("{slab}/cancel", "") }

pub fn path_of(listed: Reply) -> Text { "/slabs/{listed.text_at("id")}" }

pub fn id_of(slab: Str) -> Str { slab.trim_prefix("/slabs/") }

pub fn slab_in(reply: Reply) -> Slab { json.decode<Slab>(reply.json_at("slab")) }

pub fn count_slabs() -> Int { anonymous().get("/slabs").int_at("slabs.size") }

// ## Bids and groups

// A bid for wood with no knot. It's spelled out, so that it leaves `max_knot_mm` to the server.
pub fn bid_json(
  length_mm: Int,
  min_width_mm: Int,
  price_cents: Int,
  max_crack_mm: Int = 0,
) -> Text {
  json.object()
    .put("length_mm", length_mm)
    .put("min_width_mm", min_width_mm)
    .put("max_knots", 0)
    .put("max_crack_mm", max_crack_mm)
    .put("price_cents", price_cents)
    .finish()
}

// Bids for clear wood.
pub fn bid_on(
  slab: Str,
  buyer: TestClient,
  length_mm: Int,
  min_width_mm: Int,
  price_cents: Int,
) -> Reply {
  buyer.post("{slab}/bids", bid_json(length_mm, min_width_mm, price_cents))
}

// Each of `bids` is JSON.
pub fn send_group(slab: Str, buyer: TestClient, kind: Str, bids: [Text]) -> Reply {
  body = json.object().put("kind", kind).raw("bids", "[{bids.join(",")}]")
  buyer.post("{slab}/groups", body.finish())
}

// Each piece is a length and a price, for clear wood that's 400 mm wide.
pub fn group_on(slab: Str, buyer: TestClient, kind: Str, pieces: [(Int, Int)]) -> Reply {
  send_group(slab, buyer, kind, pieces.map(((length_mm, cents)) => bid_json(length_mm, 400, cents)))
}

pub fn group_path(slab: Str, made: Reply) -> Text { "{slab}/groups/{made.text_at("id")}" }

pub fn results_of(buyer: TestClient, slab: Str) -> List<Text> {
  bids = buyer.get("{slab}/bids")
  List.filled_by(bids.int_at("bids.size"), i => bids.text_at("bids.{i}.result"))
}

// ## Auctions that are ready to close

// Ann wins the wide end and Bo the narrow one. Cy offers the most for one piece, but not enough
// more to make up for a shorter leftover.
pub fn hold_auction(staff: TestClient, ann: TestClient, bo: TestClient, cy: TestClient) -> Text {
  slab = list_slab(staff, walnut())
  expect bid_on(slab, cy, 1400, 600, 61_234).status() == 201
  expect bid_on(slab, ann, 1000, 600, 50_000).status() == 201
  expect bid_on(slab, bo, 800, 400, 30_000).status() == 201
  slab
}

pub const wide_piece = Bid {
  length_mm: 1000,
  min_width_mm: 700,
  max_knots: 1,
  max_crack_mm: 100,
  price_cents: 60_000,
}

// Ann will win the first 1,000 mm, and the rest will be a leftover from 1,004.
pub fn offer_tapered(staff: TestClient, ann: TestClient) -> Text {
  stretches: List<Stretch> = [
    stretch(0, 1000, 700),
    stretch(1000, 1800, 600, 30_000, 24_000),
    stretch(1800, 3000, 450, 20_000, 15_000),
  ]
  slab = list_slab(staff, slab_of(stretches, [knot(1500, 1540), knot(400, 430), crack(900, 1100)]))
  expect ann.post("{slab}/bids", json.encode(wide_piece)).status() == 201
  slab
}

// ## Refusals, cutting lists and bills

pub fn refusal_in(reply: Reply) -> Text { "{reply.status()} {reply.text_at("error")}" }

pub fn is_not_approved(reply: Reply) -> Bool {
  reply.status() == 403 and reply.text_at("error") == "not_approved"
}

pub fn parts_of(list: Reply) -> List<Text> {
  List.filled_by(list.int_at("parts.size"), i => {
    "{list.text_at("parts.{i}.kind")} {list.int_at("parts.{i}.from_mm")}-{list.int_at("parts.{i}.to_mm")}"
  })
}

pub data BillLine is json.Json { bid_id: Text, from_mm: Int, to_mm: Int, price_cents: Int }

pub data BillSent is json.Json {
  slab_id: Text,
  buyer: Text,
  buyer_id: Text,
  pieces: List<BillLine>,
  total_cents: Int,
}

pub fn bills_in(reply: Reply) -> List<BillSent> {
  json.decode<List<BillSent>>(reply.json_at("bills"))
}

pub fn all_bills(buyer: TestClient) -> List<BillSent> {
  var page = buyer.get("/bills?limit=2"), bills = bills_in(page)
  while page.json_at("next") != "null" {
    next = page.text_at("next")
    page = buyer.get("/bills?limit=2&from={next}")
    expect page.json_at("next") != json.quote(next)
    bills += bills_in(page)
  }

  bills
}
