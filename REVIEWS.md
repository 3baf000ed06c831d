# Reviews

## 2027-01-09, after relisting (9e792ea)

No bug was found. All of this was tried on the built server.

- **Plans and bills.** 3,100 small random auctions with flaws, groups and withdrawals, at efforts from 1
  to the default, against a separate exhaustive search. Every sale met its bid, every list and bill added
  up, and every plan was the best or within `max_missed_cents` of it. About 900 of those slabs were
  relisted leftovers, and each matched one trimmed separately.
- **Size.** 26 auctions of up to 1,000 bids, many built to be hard, with 12 checked against a knapsack.
  The slowest took 32 s, and the server peaked at about 245 MB. Also 1,000 winners on one slab, relisting
  the largest slab, and listing buyers among 300,000 strangers (0.3 s).
- **Callers.** Strangers, other buyers' ids and keys, repeats across a crash, 20 racing relistings, 200
  groups at the moment of closing, odd names, dates, numbers and cursors, and README.md's example.
- **Restarts and files.** Killing the server while it plans gave the same totals. A second server on
  the same data is refused. With `state.1` cut short by hand, the server starts without the bids that
  were cut off, and logs only the part of a line that it removed.

### For the owner to decide
README.md or NOTES.md names each of these gaps, but each could hurt someone. The worst is first.

1. **Should wood that's typed in again be linked to its leftover?** Without that it can be sold twice,
   and not only from the trials. Relist a 3,000 mm leftover, cancel the new slab, and type it in with
   `POST /slabs`, which is the only way to change its reserve or mend a measurement. Relisting the
   leftover then gets 201 again. Ann and Bo each won the whole 3,000 mm for 200,000 cents.
2. **Should staff be removable?** A leaked password, or someone who has left, keeps full access. After a
   restart with a new `STAFF_PASSWORD`, the old one still logs in and the new one gets 401. Another member
   of staff gets 404 for suspending them, and their token still lists slabs.
3. **Should a plan that may be far from the best be final?** Take a plain 20 m slab, with a kerf of 4, a
   shortest leftover of 600, a reserve of 40,000 and a leftover value of 30,000. For each i from 0 to 199,
   send an `all_or_none` pair: 100 mm for 20,000 cents, and 100 + 4i mm at 40 cents a millimetre. The plan
   earns 1,395,520 where 1,740,960 is possible, so 20% less. The yard is warned, with a `max_missed_cents`
   of 2,444,480, but can't plan the slab again. The other eleven knapsack cases lost 0 to 5%.
4. **Should a short slab that sold nothing be relisted whole?** The ticket says both that an unsold slab
   can be, and that scrap doesn't count. A 500 mm slab with a shortest leftover of 600 closes as scrap, and
   gets 422 `no_such_leftover`, so it has to be typed in again.
5. **Should an approved buyer's writes be limited?** One buyer made 100,000 bids and withdrawals with keys
   in 33 s, and none was refused. That did no harm here (66 MB), but each key is kept for a day.

## 2027-01-09, a second look (0a9480b)

No bug was found. This tried what the review above didn't, all on the built server.

- **Plans.** 260 auctions of table and chair sets, and 122 of 100 to 1,000 lone bids, against a knapsack.
  Each was the best or within `max_missed_cents` of it, and the worst lost 2.6%. 94 more mixed short pieces
  with long rival bids and groups, to make the search slow. The slowest took 32 s, and 68 s at the most effort.
- **While it plans.** On one core, 500 bids on another slab were all taken, each within 0.3 s. Six clean
  restarts during one search changed nothing in its totals. With 64 to 160 MB, a slab of about 1,000 bids
  still closed. At 64 MB, one of 624 bids on another slab got 500 `unsure` meanwhile.
- **Many slabs.** 5,000 closed at one moment, across five restarts, and each was billed once, at its price.
- **Upgrades.** Data from the builds before standings, groups and relisting, with slabs in every status.
  Bids, bills and keys carried over, and leftovers were relisted. Those builds then refuse the newer data.
- **The disk.** When writes failed, groups got 507 and were stored whole or not at all, and the slab closed
  once there was room. `DATA` works through a link. If it's moved, deleted or replaced in use, bids get 503.
- **Callers.** Misspelled, repeated and null fields, one key on two slabs or from two buyers, a buyer's name
  as `STAFF_NAME`, 3,000 password guesses, and whether a reply's headers show that someone has bid.

### For the owner to decide
These add to the five above. The worst is first.

6. **Should a server take more bids than it has the memory to plan?** With `STET_MEMORY=48M`, a plain 20 m
   slab took 1,000 bids and then stayed `closing`. Every try ran out of memory, even at the least effort,
   and canceling got 409 `bidding_ended`. It's logged, and a restart with more memory closed the slab. But
   that plan had a 32nd of the effort, since the failed tries still counted.
7. **Should more effort be able to earn less?** Take the slab from question 3. For each i from 0 to 849, bid
   for 300 + 2i mm, at 45 cents a millimetre plus 50 × (37i mod 100) cents. With a `PLANNING_EFFORT` of
   1250000 the plan earns 1,084,580, which is the best. With the default, or the most, it earns 1,082,080.
   Another auction earned 1.2% less at the most effort than at 1250000. Each plan had its warning.
8. **Is the warning given too often to be useful?** `is_best` was false for 112 of the 260 auctions of sets,
   though only 10 of those could have earned more. README.md says that a hundred bids of 0.3 to 2 m are
   usually settled exactly within a second. That held on a 4 m slab, and about held on 6 m. On 10 m it took
   2 to 7 s, and on 20 m none of 21 was settled exactly.
9. **Should a buyer be able to accept any amount of crack?** `max_crack_mm` stops at 20,000, but cracks that
   run side by side add up. On a 12 m slab with two cracks from end to end, a bid for all of it gets
   `does_not_fit` with 20,000, and 400 with 24,000.
