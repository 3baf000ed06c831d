# Reviews

## 2027-01-09, after relisting (9e792ea)

No bug was found. All of this was tried on the built server.

- **Plans and bills.** 3,100 small random auctions with flaws, groups and withdrawals, at efforts from 1
  to the default, against a separate exhaustive search. Every sale met its bid, every list and bill added
  up, and every plan was the best or within `max_missed_cents` of it. About 900 of those slabs were
  relisted leftovers, and each matched one trimmed separately.
- **Size.** 26 auctions of up to 1,000 bids, many built to be hard, with 12 checked against a knapsack.
  The slowest took 32 s, and the server peaked at about 245 MB. Also 1,000 winners on one slab, relisting
  the largest slab, and listing buyers among 300,000 strangers (0.3 s).
- **Callers.** Strangers, other buyers' ids and keys, repeats across a crash, 20 racing relistings, 200
  groups at the moment of closing, odd names, dates, numbers and cursors, and README.md's example.
- **Restarts and files.** Killing the server while it plans gave the same totals. A second server on
  the same data is refused. With `state.1` cut short by hand, the server starts without the bids that
  were cut off, and logs only the part of a line that it removed.

### For the owner to decide
README.md or NOTES.md names each of these gaps, but each could hurt someone. The worst is first.

1. **Should wood that's typed in again be linked to its leftover?** Without that it can be sold twice,
   and not only from the trials. Relist a 3,000 mm leftover, cancel the new slab, and type it in with
   `POST /slabs`, which is the only way to change its reserve or mend a measurement. Relisting the
   leftover then gets 201 again. Ann and Bo each won the whole 3,000 mm for 200,000 cents.
2. **Should staff be removable?** A leaked password, or someone who has left, keeps full access. After a
   restart with a new `STAFF_PASSWORD`, the old one still logs in and the new one gets 401. Another member
   of staff gets 404 for suspending them, and their token still lists slabs.
3. **Should a plan that may be far from the best be final?** Take a plain 20 m slab, with a kerf of 4, a
   shortest leftover of 600, a reserve of 40,000 and a leftover value of 30,000. For each i from 0 to 199,
   send an `all_or_none` pair: 100 mm for 20,000 cents, and 100 + 4i mm at 40 cents a millimetre. The plan
   earns 1,395,520 where 1,740,960 is possible, so 20% less. The yard is warned, with a `max_missed_cents`
   of 2,444,480, but can't plan the slab again. The other eleven knapsack cases lost 0 to 5%.
4. **Should a short slab that sold nothing be relisted whole?** The ticket says both that an unsold slab
   can be, and that scrap doesn't count. A 500 mm slab with a shortest leftover of 600 closes as scrap, and
   gets 422 `no_such_leftover`, so it has to be typed in again.
5. **Should an approved buyer's writes be limited?** One buyer made 100,000 bids and withdrawals with keys
   in 33 s, and none was refused. That did no harm here (66 MB), but each key is kept for a day.
