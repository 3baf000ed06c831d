# Bids on Part of a Slab

A lumberyard has a few long slabs of rare timber, and most customers want only part of one. This HTTP
service sells those parts by sealed bid. Staff list a slab with its widths, flaws and reserve prices, and
the buyers whom they've approved bid for pieces of it. When bidding closes, the service chooses the saw cuts
that earn the most, and produces a cutting list and the winners' bills. Staff can then relist what's left.

## A first auction

Build the server and start it, with one member of staff:

    stet build
    STAFF_NAME=yard STAFF_PASSWORD='a long password' tmp/main

Run the rest in a second terminal, with curl and GNU's date and sed. First the yard logs in, and approves a
buyer named Ann. `show` only breaks a reply into lines, and hides its ids, which differ every time.

```sh
call() { curl -s -w '\n' "http://127.0.0.1:8080$@"; }
field() { grep -o "\"$1\":\"[^\"]*" | head -1 | cut -d'"' -f4; }
show() { sed -E 's/m?[0-9a-f]{32}/…/g; s/([[,])(\{|"sale")/\1\n  \2/g; s/\],/&\n  /g'; }

yard=$(call /login --json '{"name": "yard", "password": "a long password"}' | field token)
ann=$(call /join --json '{"name": "ann", "password": "another password"}' | field token)
ann_id=$(call /me --oauth2-bearer $ann | field id)
call /buyers/$ann_id/approve -X POST --oauth2-bearer $yard | show
```
```text
{"id":"…","name":"ann","standing":"approved"}
```

The yard lists a 3 m slab for ten seconds. It's 700 mm wide and then 450, and has one knot. Ann bids for a
wide table top, and for either of two shelves, but not both. Paste this block whole, so that she's in time.

```sh
slab=$(call /slabs --oauth2-bearer $yard --json '{
  "name": "Walnut 7", "closes_at": "'$(date -u -d '10 seconds' +%FT%TZ)'",
  "slab": {"length_mm": 3000, "kerf_mm": 4, "min_leftover_mm": 600,
    "stretches": [
      {"from_mm": 0, "to_mm": 1800, "width_mm": 700,
       "reserve_cents_per_m": 40000, "leftover_cents_per_m": 30000},
      {"from_mm": 1800, "to_mm": 3000, "width_mm": 450,
       "reserve_cents_per_m": 20000, "leftover_cents_per_m": 15000}],
    "flaws": [{"kind": "knot", "from_mm": 1500, "to_mm": 1540}]}}' | field id)

call /slabs/$slab/bids --oauth2-bearer $ann --json '{"length_mm": 1000,
  "min_width_mm": 600, "max_knots": 0, "max_crack_mm": 0, "price_cents": 50000}' | field result

call /slabs/$slab/groups --oauth2-bearer $ann --json '{"kind": "at_most_one", "bids": [
  {"length_mm": 700, "min_width_mm": 400, "max_knots": 0, "max_crack_mm": 0, "price_cents": 32000},
  {"length_mm": 900, "min_width_mm": 400, "max_knots": 0, "max_crack_mm": 0, "price_cents": 40000}]}' \
  | field result
```
```text
pending
pending
```

The slab closes by itself. The yard then gets its cutting list, and Ann gets her bill.

```sh
sleep 12
call /slabs/$slab/cutting-list --oauth2-bearer $yard | show
call /bills --oauth2-bearer $ann | show
```
```text
{"parts":[
  {"kind":"piece","from_mm":0,"to_mm":1000,"length_mm":1000,
  "sale":{"bid_id":"…","buyer":"ann","buyer_id":"…","price_cents":50000,"reserve_cents":40000}},
  {"kind":"cut","from_mm":1000,"to_mm":1004,"length_mm":4},
  {"kind":"leftover","from_mm":1004,"to_mm":2096,"length_mm":1092,"worth_cents":28320},
  {"kind":"cut","from_mm":2096,"to_mm":2100,"length_mm":4},
  {"kind":"piece","from_mm":2100,"to_mm":3000,"length_mm":900,
  "sale":{"bid_id":"…","buyer":"ann","buyer_id":"…","price_cents":40000,"reserve_cents":18000}}],
  "sales_cents":90000,"leftovers_cents":28320,"is_best":true,"max_missed_cents":0}
{"bills":[
  {"slab_id":"…","buyer":"ann","buyer_id":"…","pieces":[
  {"bid_id":"…","from_mm":0,"to_mm":1000,"price_cents":50000},
  {"bid_id":"…","from_mm":2100,"to_mm":3000,"price_cents":40000}],
  "total_cents":90000}],
  "next":null}
```

Ann won the table top and the longer shelf, and `is_best` says that no other cuts would have earned more.
The knot is in the leftover between them, which starts at 1,004 mm. This puts that up for sale for a week:

```sh
call /slabs/$slab/relist --oauth2-bearer $yard --json '{"from_mm": 1004,
  "name": "Walnut 7, rest", "closes_at": "'$(date -u -d '7 days' +%FT%TZ)'"}' | field status
```
```text
open
```

## What's proved, and what's only tested

### Proved
These rules are proved for every input, taking the store and the other libraries at their word. It's only
tested that each route runs the right checks, on the right caller, slab and bid, and sends their answers.
- **A cutting list adds up** exactly to the slab's length, with room for the blade and every cut beside a
  piece. Each piece is as long as its bid asked, meets its width and flaw limits all along, and is priced at or
  above its reserve. No bid gets two pieces.
- **Each winner is billed once,** for just their own pieces, at the prices that they bid. Nobody else is.
- **A bid or a group is accepted just if** each bid could be sold some part of the slab, its buyer is approved,
  bidding is open and there's room. An `all_or_none` group also has to fit together. It's stored whole, as it
  was made. Only its buyer makes or withdraws it, before closing, and that changes no other bid. However
  narrow, flawed or dear a piece is, the ranges of a bid's fields allow one that fits it.
- **Only staff list, relist or cancel a slab, or change a standing.** A slab's terms and cutting list never
  change, and a change of standing touches no slab, bid or cutting list.
- **A relisted slab is its leftover,** with the same kerf, shortest leftover, widths, prices and order of flaws.
  One that's typed in as a `leftover` has the typed terms, and is no longer than that leftover. Either is
  accepted only if every slab that held the leftover was canceled.
- **The planner gets all of a slab's bids and groups,** no others, and every place where each fits. A piece
  never goes to a lower bid, or an equal one with a later id, while a losing bid of the same length could have
  had just that piece without breaking a group. `is_best` is true just if the planner's `max_missed_cents` is 0.
- **Bids and groups are sealed.** They're read only for their own buyer, the planner at closing and the store's
  checks. Winning bids are then copied to the cutting list. Refusing a bid, a group or a withdrawal tells
  nothing of other people's bids, except that `slab_full` can tell an approved buyer how many there are.

### Checked as the server runs
The search for the cuts isn't proved, so every plan is checked at closing. It has to pass the proved checks of
a cutting list and of each group, and each sale has to match a stored bid. Otherwise nothing is sold, the slab
stays `closing`, and the server logs it and tries again. Every change to the data is checked too, so none can
store or remove part of a group, or let two slabs hold one leftover.

### Only tested
- **The plan earns the most,** or is within `max_missed_cents` of it. It's compared with an exhaustive search
  for up to eight bids, and with a knapsack for up to 1,000, but only on slabs that are the same all along.
  The largest auctions are only checked for adding up, breaking no group and selling most of the slab.
- **No plan earns less than the way by hand,** and a slab is kept whole if selling earns no more.
- **A slab closes after its time, and is sold once,** despite crashes, a full disk, last-moment bids or too
  little memory for the full search. Groups stay whole, and no wood is sold twice along a chain of leftovers.
- **The routes give the right replies and refusals,** and a refused bid or withdrawal stores nothing.
- **No reply or log line gives away more of a bid** than is listed below. How long a reply takes isn't tested.
- **Dismissed staff are shut out** of every route, and data from older builds still opens.

## The API

NOTES.md has the rules that must always hold, and the finer points that aren't here.

| Route | Who | What it does |
|-|-|-|
| `POST /join`, `/login`, `/logout` | anyone | The first two return a bearer token, and the last ends its session |
| `GET /me` | signed in | Shows their own `id`, `name` and `standing` |
| `GET /buyers` | staff | Lists the buyers in the order that they joined, or just those with one `standing` |
| `POST /buyers/:id/approve`, `/suspend` | staff | Sets a buyer's standing, logs the change, and returns the account |
| `GET /slabs`, `/slabs/:id` | anyone | Shows slabs, whose `status` is open, closing, closed or canceled |
| `POST /slabs` | staff | Lists a slab, which closes by itself at `closes_at`. It may name the `leftover` that it is |
| `POST /slabs/:id/cancel` | staff | Calls the sale off, before closing |
| `POST /slabs/:id/relist` | staff | Lists the leftover that starts at `from_mm` as a new slab, with a `name` and `closes_at` |
| `POST /slabs/:id/bids` | approved buyer | Seals a bid, or gives 422 `does_not_fit` or `under_reserve` |
| `POST /slabs/:id/groups` | approved buyer | Seals a group of 2 to 8 bids, and returns its `id`, `kind` and `bids` |
| `GET /slabs/:id/bids` | buyer | Lists their own bids, each pending, won, lost or canceled. A grouped one has `group_id` and `group_kind` |
| `DELETE /slabs/:id/bids/:bid_id` | buyer | Withdraws a bid before closing, or gives 409 `in_group` |
| `DELETE /slabs/:id/groups/:group_id` | buyer | Withdraws a whole group, before closing |
| `GET /bills` | buyer | Lists their own bills, one for each slab that they won part of |
| `GET /slabs/:id/cutting-list` | staff | Shows each piece, cut, leftover and scrap, from the butt end |
| `GET /slabs/:id/bills` | staff | Lists every winner's bill |
| `GET /healthz` | anyone | Says that the server is up |

`GET /slabs`, `/buyers` and `/bills` take `limit`, and `from`, which is the last page's `next`. Send an
`idempotency-key` header to make a write safe to repeat.

**A slab is limited** to 20 m, 500 stretches, 500 flaws and 1,000 bids, 20 of them from one buyer.

### Buyers and bids
- **A buyer's standing** is `waiting`, and then `approved` or `suspended`. Staff's is `staff`. Anyone but an
  approved buyer gets 403 `not_approved` for a bid, and nothing is stored, not even its key. Suspending stops
  only new bids. Those already made may win and are billed, and their buyer can still see them, withdraw them,
  and repeat one by its key to get its first reply.
- **A bid** limits the knots that are even partly in the piece (`max_knots`), the total length of crack in it
  (`max_crack_mm`, from 0 to 10,000,000), and optionally the size of any one knot (`max_knot_mm`). A winner
  pays what they bid.
- **A group** is `all_or_none`, so that all of its bids win or none does, or `at_most_one`. The yard's earnings
  decide, and the pieces needn't be neighbors. It's refused as a lone bid is, with the first bid that fails in
  a `field` such as `bids[1]`. Then an `all_or_none` group gets 422 `does_not_fit_together` if its pieces can't
  all be sold at once. Each bid counts toward the limits, and without room for all it's 409 `too_many_bids` or
  `slab_full`. Cutting lists and bills show no groups.
- **A bill,** like a sale on a cutting list, has its `buyer`'s name and their `buyer_id`, which `/join` gave.
  Go by the id, since two names can look alike.

### Slabs and leftovers
- **A slab** is measured in millimetres from its butt end, and money is in cents. Its stretches run end to end,
  each with its narrowest width. A flaw is a `knot` or a `crack`. `kerf_mm` is what one cut removes, and a
  leftover under `min_leftover_mm` is scrap, which is worth nothing.
- **A canceled slab** never closes. Its cutting list, its bills, relisting it and naming it in `leftover` each
  get 409 `not_closed`, with "This slab was canceled."
- **A relisted slab** starts with no bids, and is measured from the leftover's start. A flaw that was sawn
  through counts at the size that's left. A slab that sold nothing is relisted whole, from 0. The refusals are
  409 `not_closed`, 422 `no_such_leftover`, and 409 `already_relisted` if a slab that isn't canceled holds it.
- **A leftover can be typed in again,** to change its reserve or mend a measurement. Send it to `POST /slabs`
  with `"leftover": {"slab_id": "…", "from_mm": 1004}`. Even if the new slab is shorter, it holds that whole
  leftover until it's canceled. The refusals are a relisting's, and then 422 `longer_than_leftover`.
- **Without `leftover` nothing is linked,** so the service can't stop that wood from being listed and sold
  twice. That goes for every slab that was typed in before there was such a field.

### The plan
The plan earns the most in prices plus the value of kept leftovers, of any that breaks no group. Whenever the
search hasn't shown that, `is_best` is false, even if the plan is in fact the best. `max_missed_cents` is then
the most that another such plan could add.

At any effort, the plan earns at least what the yard would by hand. That way takes each `all_or_none` group,
and each other bid, by price per millimetre, highest first and earliest first in a tie. One kerf counts with
each piece. Each piece, in the order sent, goes as near the butt end as it may be sold. A bid or group that has
no room, or would break a group, is passed over.

The more pieces a slab has room for, the harder the search is, and ten or more may not be settled exactly. A
hundred bids for 0.3 to 2 m were settled within a second on a 6 m slab, and in 1 to 7 s on 10 m. On 20 m,
`max_missed_cents` was up to about 4% of the sales, and with 1,000 bids in `all_or_none` groups it was 10 to
20%. The hardest auction that we tried took 35 s and 200 MB.

### What a sealed bid gives away
- A 409 `slab_full` can tell an approved buyer how many bids the others have made, though not who made them,
  what they offer or how they're grouped. Someone with enough approved accounts can learn that number at any
  time, by filling the slab and withdrawing.
- An id shows when it was made. If the server's clock is set back, ids count up by one until it catches up, so
  a gap between a buyer's own ids tells how many others were made meanwhile. A group's bids share one time, so
  staff can guess that several winners were sent together.
- The plan depends on every bid. So who won, where the pieces lie and `max_missed_cents` can hint at the bids
  that lost, though those are never shown.
- A relisted slab is public, so anyone can compare it with the old one, and guess how long the pieces beside
  it were.
- The log shows who logged in and whose standing changed, but not who bid. The files in `DATA` hold every bid
  and group unencrypted.

## Running a server

| Setting | What it does |
|-|-|
| `HOST`, `PORT` | Say where it listens, which is usually 127.0.0.1:8080 |
| `DATA` | Names the folder for its data, which is usually data/ |
| `STAFF_NAME`, `STAFF_PASSWORD` | Add a member of staff, if the name is new |
| `DISMISS_STAFF` | Shuts a member of staff out for good |
| `PLANNING_EFFORT` | Limits the search for each slab's cuts. It's usually 40000000, and can be 1 to 100000000 |
| `MAX_BIDS_PER_SLAB` | Lowers the limit of 1,000 bids, to as few as 1. Bids that were already made stand |
| `STET_MEMORY` | Limits its memory |

A number that's out of range stops the server from starting, with exit code 2.

**Back up `DATA` before you upgrade.** A new build opens old data and may upgrade it, and an older build
refuses upgraded data. In data from before there were standings, every buyer is `waiting`, and all bids and
bills stand, even staff's own. Bids from before there were groups stand alone.

**For 1,000 bids, give it 256 MB,** or 512 MB at the most effort, beside whatever the stored data takes. That
was enough for the full search on each 20 m slab of 1,000 bids that we tried. If a try fails, as for lack of
memory, the next has half the effort, down to a 32nd of it, even after a restart. With 64 MB those slabs closed
that way, but 48 MB isn't enough. A slab then stays `closing` until the server has more.

**Approve with care.** Nothing limits an approved buyer's writes, and each one's idempotency key is kept for a
day, so a few such buyers could fill a small server's memory.

**Nothing changes a password.** There's no route for it, and `STAFF_PASSWORD` is only used the first time that
its `STAFF_NAME` is. To replace staff whose password has leaked, dismiss them, and add a name that nobody has:

    DISMISS_STAFF=yard STAFF_NAME=office STAFF_PASSWORD='a new long password' tmp/main

That shuts "yard" out before any request is served, and logs it. Their tokens get 401, and their password gets
403 `shut_out`. Their slabs and approvals stand, so look those over. The setting is safe to leave on or to take
off, and empty means unset. A name that isn't staff's stops the server from starting.
