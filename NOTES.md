# Notes

## Open questions about the spec
None.

## Rules that must always hold
1. My piece is as long as I asked, and meets my width and flaw limits along its whole length.
2. Pieces, saw cuts and leftovers add up exactly to the slab's length.
3. No wood is sold twice. At most one slab that isn't canceled holds a leftover, whether it was relisted
   or typed in as a `leftover`, and it's never longer than that leftover.
4. Every millimetre of a relisted slab has the width, prices and flaws that it had on the old one.
5. Nothing is sold for less than the yard's reserve for that stretch.
6. The yard gets the cuts that earn the most of any that break no group, or is told how much better any
   of those could be. However short the search is cut, it earns at least what it would by hand, in the
   way that README.md gives.
7. I'm billed once for each piece that I won, at the price that I bid, and for nothing else. My sales
   and bills have my id, so they can't be taken for someone else's.
8. Nobody else sees my bids or groups before closing, not even staff, and no list of buyers tells who has
   bid. Afterward staff see just the bids that won, and never a group. A slab that has no room for a bid
   or a group may tell an approved buyer how many bids it has, but not whose they are, what they offer or
   how they're grouped.
9. No bid is made, changed or withdrawn after closing, and a cutting list never changes.
10. A group is never broken. It's stored whole and withdrawn whole, even across a crash or at the moment
    of closing. I win all of an `all_or_none` group or none of it, and never two bids of an `at_most_one`
    group, however short the search is cut.
11. A bid is accepted only from a buyer who's approved at that moment. Bids and withdrawals from accounts
    that were never approved take no room from anyone. The one exception is that withdrawing a bid from
    before there were standings keeps its idempotency key, once for each such bid.
12. Only staff relist or change a standing, and dismissed staff can do nothing that needs signing in.
13. Approving or suspending someone changes no bid, cutting list or bill. Dismissing staff changes no
    slab, bid, standing or bill.

## Other rules that a user would notice
The owner has settled these:
- A buyer's groups and lone bids are independent of each other, so any or all of them may win, on one
  slab or on several.
- Staff set what leftovers are worth, so a bid that meets the reserve can lose to the leftover that
  it would spoil. Buyers see those values, and the reserves.
- The plan from a search that was cut short is final, and more effort may earn slightly less.
- A group's bids count as made in the order that they were sent.
- Staff may approve a buyer's account of their own, and only the log shows it.
- A slab that closes as all scrap can't be relisted, as when it's shorter than its own shortest leftover
  and sells nothing.

These are our own choices:
- A piece's reserve adds up what it takes of each stretch, and leaves out the saw cuts beside it.
- Cracks that run side by side each count toward a bid's `max_crack_mm`.
- Plans are compared by their leftovers' exact worth, though a cutting list rounds each down to a cent.
- A tie between plans that README.md doesn't settle is settled arbitrarily, but the same way every time.
- A buyer changes a bid or a group by withdrawing it and bidding again. Staff mend a slab by canceling it
  and listing it again, and the canceled slab's bids are never opened.
- A bid or group that's malformed gets 400, and one on an unknown slab gets 404, whoever is signed
  in. One that reuses the key of a different write may get 409 `key_reused`. Otherwise `not_approved`
  is first.
- Once bidding has ended, an approved buyer's bid or group gets `bidding_ended`, even if it's too low
  or doesn't fit. So does withdrawing one bid of a group, in place of `in_group`.
- A group also gets `does_not_fit_together` if its pieces only fit together where one of them would be
  under the reserve.
- The reply to a new group gives its id and kind once, and not again with each bid.
- A relisting is refused for its caller first, then its body or `already_past`, an unknown slab,
  `not_closed`, `no_such_leftover` and last `already_relisted`.
- Any whole number at which no leftover starts gets `no_such_leftover`, even one that's off the slab.
- A `leftover` that's null counts as left out.
- Setting the standing that a buyer already has changes nothing, and isn't logged.
- `GET /buyers?standing=` with an empty value gets 400.
- Accounts can't be deleted, since bids and bills name them. So a dismissed name stays taken.
- `DISMISS_STAFF` ignores case, as logging in does, and is logged at every start that has it. It may name
  the last member of staff, but not one whom that same start would add.
