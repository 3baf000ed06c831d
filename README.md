# Bids on Part of a Slab

An HTTP service that takes sealed bids for lengths of rare timber, and chooses the saw cuts that earn
the most from each slab. Staff list a slab with its widths, flaws and reserves, and the buyers whom
they've approved bid for pieces of it, singly or in groups. At closing the service produces a cutting
list and the winners' bills, and staff can relist a leftover as a new slab. NOTES.md has the choices
that were made where SPEC.md is silent.

## Running it

    stet build
    STAFF_NAME=yard STAFF_PASSWORD='a long password' tmp/main

It listens on `HOST` and `PORT` (127.0.0.1:8080), and keeps its data in `DATA` (data/). Starting it
with a new `STAFF_NAME` adds another member of staff. `PLANNING_EFFORT` limits the search for each slab's
cuts (40000000, and at most 100000000), and `MAX_BIDS_PER_SLAB` can lower the limit of 1,000 bids.

**For 1,000 bids, give it 256 MB,** or 512 MB at the most effort, beside whatever the stored data takes.
`STET_MEMORY` sets the limit. That was enough for the full search on each 20 m slab of 1,000 bids that we
tried. If a try fails, as for lack of memory, the next has half the effort, down to a 32nd of it. With 64 MB
those slabs closed that way, but 48 MB isn't enough. A slab then stays `closing` until the server has more.

**`STAFF_PASSWORD` never changes a password.** It's only used the first time that its `STAFF_NAME` is. To
replace an account whose password has leaked, dismiss it, and add one under a name that nobody has:

    DISMISS_STAFF=yard STAFF_NAME=office STAFF_PASSWORD='a new long password' tmp/main

That shuts "yard" out for good before any request is served, and logs it. Their tokens get 401, and their
password gets 403 `shut_out`. Their slabs and approvals stand, so look those over. The setting is safe to
leave on or to take off, and empty means unset. A name that isn't staff's stops the server from starting.

This holds a ten-second auction, using GNU date:

```sh
api=http://127.0.0.1:8080
field() { grep -o "\"$1\":\"[^\"]*" | head -1 | cut -d'"' -f4; }
yard=$(curl -s $api/login --json '{"name": "yard", "password": "a long password"}' | field token)
ann=$(curl -s $api/join --json '{"name": "ann", "password": "another password"}' | field token)
ann_id=$(curl -s $api/me --oauth2-bearer $ann | field id)
curl -s -X POST $api/buyers/$ann_id/approve --oauth2-bearer $yard

slab=$(curl -s $api/slabs --oauth2-bearer $yard --json '{
  "name": "Walnut 7", "closes_at": "'$(date -u -d '10 seconds' +%FT%TZ)'",
  "slab": {"length_mm": 4000, "kerf_mm": 4, "min_leftover_mm": 600,
    "stretches": [
      {"from_mm": 0, "to_mm": 1800, "width_mm": 700,
       "reserve_cents_per_m": 40000, "leftover_cents_per_m": 30000},
      {"from_mm": 1800, "to_mm": 4000, "width_mm": 450,
       "reserve_cents_per_m": 20000, "leftover_cents_per_m": 15000}],
    "flaws": [{"kind": "knot", "from_mm": 1500, "to_mm": 1540}]}}' | field id)

curl -s $api/slabs/$slab/bids --oauth2-bearer $ann --json '{"length_mm": 1000,
  "min_width_mm": 600, "max_knots": 0, "max_crack_mm": 0, "price_cents": 50000}'

# Both of these legs, or neither.
curl -s $api/slabs/$slab/groups --oauth2-bearer $ann --json '{"kind": "all_or_none", "bids": [
  {"length_mm": 400, "min_width_mm": 400, "max_knots": 0, "max_crack_mm": 0, "price_cents": 18000},
  {"length_mm": 400, "min_width_mm": 400, "max_knots": 0, "max_crack_mm": 0, "price_cents": 18000}]}'

# Either of these shelves, but not both.
curl -s $api/slabs/$slab/groups --oauth2-bearer $ann --json '{"kind": "at_most_one", "bids": [
  {"length_mm": 700, "min_width_mm": 400, "max_knots": 1, "max_crack_mm": 0, "price_cents": 32000},
  {"length_mm": 900, "min_width_mm": 400, "max_knots": 1, "max_crack_mm": 0, "price_cents": 40000}]}'

sleep 12
curl -s $api/slabs/$slab/cutting-list --oauth2-bearer $yard
curl -s $api/bills --oauth2-bearer $ann
```

That cutting list has a leftover from 1,004 mm. This puts it up for sale for a week:

```sh
curl -s $api/slabs/$slab/relist --oauth2-bearer $yard --json '{"from_mm": 1004,
  "name": "Walnut 7, rest", "closes_at": "'$(date -u -d '7 days' +%FT%TZ)'"}'
```

## The API

| Route | Who | What it does |
|-|-|-|
| `POST /join`, `/login`, `/logout` | anyone | Accounts. The first two return a bearer token |
| `GET /me` | signed in | Their own account: its `id`, `name` and `standing` |
| `GET /buyers` | staff | The buyers in the order that they joined, or just those with one `standing` |
| `POST /buyers/:id/approve`, `/suspend` | staff | Sets a buyer's standing, logs the change, and returns the account |
| `GET /slabs`, `/slabs/:id` | anyone | A slab's `status` is open, closing, closed or canceled |
| `POST /slabs` | staff | Lists a slab, which closes by itself at `closes_at`. It may name the `leftover` that it is |
| `POST /slabs/:id/cancel` | staff | Calls the sale off, before closing |
| `POST /slabs/:id/relist` | staff | Lists the leftover that starts at `from_mm` as a new slab, with a `name` and `closes_at` |
| `POST /slabs/:id/bids` | approved buyer | Seals a bid, or gives 422 `does_not_fit` or `under_reserve` |
| `POST /slabs/:id/groups` | approved buyer | Seals a group of 2 to 8 bids, and returns its `id`, `kind` and `bids` |
| `GET /slabs/:id/bids` | buyer | Their own bids, each pending, won, lost or canceled. A grouped one has `group_id` and `group_kind` |
| `DELETE /slabs/:id/bids/:bid_id` | buyer | Withdraws a bid before closing, or gives 409 `in_group` |
| `DELETE /slabs/:id/groups/:group_id` | buyer | Withdraws a whole group, before closing |
| `GET /bills` | buyer | Their own bills, one for each slab that they won part of |
| `GET /slabs/:id/cutting-list` | staff | Each piece, cut, leftover and scrap, from the butt end |
| `GET /slabs/:id/bills` | staff | Every winner's bill |

`GET /slabs`, `/buyers` and `/bills` take `limit`, and `from`, which is the last page's `next`. Send an
`idempotency-key` header to make a write safe to repeat. `GET /healthz` says that the server is up.

- **A standing** is `waiting` for a new buyer, and then `approved` or `suspended`. Staff's is `staff`.
  Anyone but an approved buyer gets 403 `not_approved` for a bid, and nothing is stored, not even its
  key. Suspending stops only new bids. Those already made stand, may win and are billed, and their
  buyer can still see them, withdraw them, and repeat one by its key to get its first reply. In data
  from before there were standings, every buyer is `waiting`, and all bids and bills stand, even staff's own.
- **A slab** is measured in millimetres from its butt end, and money is in cents. Its stretches run
  end to end, each with its narrowest width. A flaw is a `knot` or a `crack`. `kerf_mm` is what one cut
  removes, and a leftover under `min_leftover_mm` is scrap, which is worth nothing.
- **A canceled slab** never closes. Its cutting list, its bills, relisting it and naming it in `leftover`
  each get 409 `not_closed`, with "This slab was canceled."
- **A relisted slab** is measured from the leftover's start, and keeps the old kerf and shortest
  leftover. It has the stretches and flaws that are at least partly in the leftover, in the old order
  and trimmed to its ends, so a knot that was sawn through counts at the size that's left. It opens with
  no bids, and is then like any other. A slab that sold nothing is relisted whole, from 0. The refusals
  are 409 `not_closed` for a slab that's open, closing or canceled, 422 `no_such_leftover`, and 409
  `already_relisted`, if a slab that isn't canceled holds that leftover.
- **A leftover that's typed in again,** to change its reserve or mend a measurement, goes to `POST /slabs`
  with `"leftover": {"slab_id": "…", "from_mm": 1004}`. The new slab has the terms that were typed. Even
  if it's shorter, it holds that whole leftover as a relisted slab does, until it's canceled. The refusals
  are a relisting's, and then 422 `longer_than_leftover`. **Without `leftover` nothing is linked,** so the
  service can't stop that wood from being listed and sold twice. That goes for every slab that was typed
  in before there was such a field.
- **A bid** limits the knots that are even partly in the piece (`max_knots`), the total length of crack
  in it (`max_crack_mm`, from 0 to 10,000,000), and optionally the size of any one knot (`max_knot_mm`).
  A winner pays what they bid.
- **A group** is `all_or_none`, so that all of its bids win or none does, or `at_most_one`. The yard's
  earnings decide, and the pieces needn't be neighbors. It's accepted whole or not at all, and refused
  as a lone bid is. `does_not_fit` and `under_reserve` name the first bid that fails, in a `field` such
  as `bids[1]`. Then an `all_or_none` group gets 422 `does_not_fit_together` if its pieces can't all be
  sold at once. Each bid counts toward the limits, and without room for all it's 409 `too_many_bids` or
  `slab_full`. Cutting lists and bills show no groups. Bids from before there were groups stand alone.
- **A bill,** like a sale on a cutting list, has its `buyer`'s name and their `buyer_id`, which is the
  id that `/join` gave. Go by the id, since two names can look alike.
- **The plan** earns the most in prices plus the value of kept leftovers, of any that breaks no group.
  Whenever the search hasn't shown that, `is_best` is false, even if the plan is in fact the best.
  `max_missed_cents` is then the most that another such plan could add. The more pieces a slab has room for, the harder the search is. A hundred
  bids for 0.3 to 2 m were settled exactly within a second on slabs of up to 6 m. On 10 m they took 1 to 5 s
  in our trials, and 3 to 7 s in the yard's. On 20 m they weren't settled exactly: the search stopped after
  4 to 8 s, with a `max_missed_cents` of up to about 4% of the sales. Ten or more pieces from any slab may
  not be settled exactly, and the hardest auction that we tried took 35 s and 200 MB.
- **At any effort, the plan earns at least what the yard would by hand.** That takes each `all_or_none`
  group, and each other bid, by price per millimetre, highest first and earliest first in a tie. One kerf
  counts with each piece. Each piece, in the order sent, goes as near the butt end as it may be sold. A bid
  or group that has no room, or would break a group, is passed over.
- **With groups,** we measured 400 random auctions of 40 bids for 0.4 to 2.4 m on a 6 m slab, with and
  without knots, and half of the bids in groups of both kinds. All 400 were settled exactly, in 0.16 s
  on average and 0.8 s at worst. A 20 m slab with 1,000 bids for 0.1 to 2 m, in 125 groups of eight of
  both kinds, took about 10 s and 160 MB, and sold over 19.9 m. Its `max_missed_cents` was about 0.3% of
  its sales. With only `all_or_none` groups it took up to 25 s, and that figure was 10 to 13%. With a
  thousand such bids for under 0.3 m, it was about 20%.
- **The limits** for a slab are 20 m, 500 stretches, 500 flaws and 1,000 bids, 20 of them from one buyer.
- **Approve with care.** Nothing limits an approved buyer's writes, and each one's idempotency key is
  kept for a day, so a few such buyers could fill a small server's memory. No route changes a password.

### What a sealed bid gives away
- A slab that has no room for a bid or a group refuses it with 409 `slab_full`. That can tell an
  approved buyer how many bids the others have made, though not who made them, what they offer or how
  they're grouped. Someone with enough approved accounts can learn that number at any time, by filling
  the slab and withdrawing.
- An id shows when it was made. If the server's clock is set back, ids count up by one until it catches
  up, so a gap between a buyer's own ids tells how many others were made meanwhile. A group's bids
  share one time, so staff can guess that several winners were sent together.
- The plan depends on every bid. So who won, where the pieces lie and `max_missed_cents` can hint at the
  bids that lost, though those are never shown.
- A relisted slab is public, so anyone can compare it with the old one, and guess how long the pieces
  beside it were.
- The log shows who logged in and whose standing changed, but not who bid. The files in `DATA` hold
  every bid and group unencrypted.

## What's proved, and what isn't

The rules below are proved for every input, taking the store and the other libraries at their word. They
share one gap. It's only tested that each route runs the right checks, on the right caller, slab and bid,
and sends their answers.
- **Cutting lists.** The pieces, cuts and leftovers add up exactly to the slab's length, with no gap
  or overlap, and leave room for the blade. Every cut is beside a piece, so no leftover is sawn up.
  Each piece is as long as its bid asked, meets the bid's width and flaw limits along its whole
  length, and is priced at or above the reserve for its stretch. No bid gets two pieces.
- **Bills.** A bill has just its buyer's pieces from the cutting list, at the prices that they bid. Each
  of a slab's winners is billed once, and nobody else is.
- **Bidding.** A bid is accepted, and stored as it was made, if some part of the slab could be sold for
  it, its buyer is approved, bidding is open, and both the buyer and the slab have room for another bid.
  Otherwise it's refused. Only its buyer makes or withdraws a bid, and only before closing. Doing so
  changes no other bid. No slab takes over 1,000. However narrow, flawed or dear a piece is, the ranges of
  a bid's fields allow one that fits it.
- **Groups.** A group is accepted on the same terms, for every one of its bids. An `all_or_none` group's
  pieces also have to fit on the slab together. A group is stored whole or not at all, and withdrawn
  whole, so none of its bids can be withdrawn alone. Only its buyer makes or withdraws it, and only
  before closing. Doing so changes no other bid or group.
- **Standings.** No bid is stored for staff, or for a buyer who isn't approved at that moment. Only
  staff change a standing, and doing so changes no slab, bid or cutting list, and so no bill.
- **Slabs.** Only staff list or cancel a slab, and its terms never change. It gets at most one cutting
  list, which never changes. That it does get one after its closing time is only tested.
- **Relisting.** Only staff relist. The new slab is as long as the leftover, and has the old kerf and
  shortest leftover. Every millimetre has the width, prices and flaws that it had. The flaws keep their
  order, each at the size that's left. A slab that's typed in as a `leftover` has the terms that were
  typed, and is no longer than that leftover. A leftover can be relisted or typed in only if every slab
  that held it was canceled. Nothing stops the same wood from being typed in without `leftover`.
- **Planning.** The planner is given all of the slab's bids and groups, no other slab's bids, and every
  place where each bid fits. A piece never goes to a lower bid, or an equal but later one, while a
  losing bid of the same length could have had it, and handing over just that piece would break no
  group. "Later" goes by the bids' ids, and it's only tested that a group's are in order. The plan is
  saved with the planner's `max_missed_cents`, and `is_best` is true just if that's 0. Whether that
  figure is right, and so whether the plan earns the most, is only tested.
- **Sealed bids.** A stored bid's or group's terms can be read only for its own buyer, for the planner
  at closing, and by the store's own checks. Winning bids are then copied to the cutting list, which
  staff see. Refusing a bid, a group or a withdrawal tells nothing of who else has bid, what they offer
  or how they've grouped it. Only `slab_full` depends on how many bids they've made, and only an
  approved buyer gets it. It's only tested that other replies don't show who has bid, or how many have.

Checked at every closing, since the search itself isn't proved: the plan has to follow the rules for
cutting lists above, each sale has to match a stored bid, and no group may be broken. So nobody wins
part of an `all_or_none` group, or two bids of an `at_most_one` group. The checks of the cutting list and
of each group are proved right. If a check fails, nothing is sold, the slab stays `closing`, and the
server logs it and tries again.

Checked at every change to the data: no route stores or removes only part of a group, and no two slabs
that aren't canceled hold one leftover.

Only tested:
- That the plan earns the most, or is within `max_missed_cents` of it. It's compared with an exhaustive
  search of 3,000 auctions of up to eight bids, and of 200 more whose bids are spread among 1,000 that
  fit nowhere. With 65 to 1,000 bids that could all win, it's compared with a knapsack, but only on
  short slabs that are the same all along. The largest auction is only checked for adding up and
  selling most of the slab.
- The same with groups, and that the search breaks none however short it's cut. It's compared with an
  exhaustive search of 4,000 auctions of up to eight bids, and with a knapsack for 40 to 1,000 bids on
  plain slabs. The largest auction of groups is only checked for breaking none and selling most of the slab.
- That no plan earns less than the way by hand. It's compared with a slow model of that on 4,000 auctions
  of up to eight bids, and on 24 of 65 to 1,000, with searches that are cut short.
- That a slab is kept whole if selling earns no more.
- The routes. Generated auctions go through the whole server, and its replies are checked against what
  was sent.
- That no reply gives away more of a sealed bid or group than is listed above, on an open, a full and a
  closed slab. How long a reply takes isn't tested.
- The order of refusals, the `field` that a group's names, and that a refused bid, group or withdrawal
  stores no idempotency key. That includes 128,000 bids and withdrawals on a server with 64 MB.
- That every route treats dismissed staff as strangers, and that dismissing them changes no slab, bid,
  standing or bill.
- That `GET /buyers` lists each buyer once, and doesn't tell who has bid.
- The codes and order of the refusals for relisting or typing in a leftover, that the new slab starts with
  no bids, and that no wood is sold twice along a chain of them, or listed twice in a race or across a crash.
- That each bill has the right `buyer_id`, and that data from before standings still opens.
- That the log names no bidder, and that a slab closes on a server with too little memory for the
  full search.
- That a slab is sold once despite crashes, a full disk and last-moment bids, and that a group stays
  whole through those.
