# Notes

## Open questions about the spec
None.

## Rules that must always hold
1. My piece is as long as I asked, and meets my width and flaw limits along its whole length.
2. Pieces, saw cuts and leftovers add up exactly to the slab's length, and no wood is sold twice,
   even by relisting it or typing it in as a `leftover`.
3. Nothing is sold for less than the yard's reserve for that stretch.
4. I'm billed once for each piece that I won, at the price that I bid, and for nothing else. My sales
   and bills have my id, so they can't be taken for someone else's.
5. Nobody else sees my bid before closing, not even staff. Afterward staff see it only if it won.
   A slab that has no room for a bid or a group may tell an approved buyer how many bids it has, but
   not whose they are, what they offer or how they're grouped.
6. No bid is made, changed or withdrawn after closing, and a cutting list never changes.
7. The yard gets the cuts that earn the most of any that break no group, or is told how much better
   any of those could be.
8. A bid is accepted only from a buyer who's approved at that moment, and only staff change a standing.
9. Approving or suspending someone changes no bid, cutting list or bill, and no list of buyers tells
   staff who has bid.
10. Bids and withdrawals that are sent by accounts that were never approved take no room from anyone.
11. I win all of an `all_or_none` group or none of it, and never two bids of an `at_most_one` group,
    however short the search is cut.
12. A group is stored whole and withdrawn whole, even across a crash or at the moment of closing.
13. My groups are as sealed as my bids. Staff are shown no group, and no bid of one that lost.
14. Every millimetre of a relisted slab has the width, prices and flaws that it had on the old one.
15. Only staff relist.
16. At most one slab that isn't canceled holds a leftover, whether it was relisted or typed in, and it's
    never longer than that leftover.
17. Dismissed staff can do nothing that needs signing in, and dismissing them changes no slab, bid,
    standing or bill.
18. No plan earns less than the way by hand, which README.md gives, however short the search is cut.

## Other rules that a user would notice
The owner has settled these:
- A bid names one slab, so someone who bids on two slabs may win on both.
- Staff set what leftovers are worth, so a bid that meets the reserve can lose to the leftover that
  it would spoil. Buyers see those values, and the reserves.
- A search that's cut short sells by its best plan, and says what it may miss. That plan is final, and
  more effort may earn slightly less.
- A slab stays `closing` while the server lacks the memory to plan it.
- A slab that has no room for a bid or a group may tell its count of bids, to approved buyers only.
- Ids show when they were made, with what README.md says of a clock that's set back.
- Staff's own bids from before standings stand like anyone's, and may win.
- A waiting buyer's withdrawal of an old bid keeps its idempotency key, so that it's safe to repeat.
  That's the one exception to rule 10, and comes only once for each bid from before standings.
- Only the log shows staff approving an account of their own.
- A buyer's groups and lone bids are independent of each other, so any or all of them may win.
- A piece never goes to a lower bid, or an equal but later one, while a losing bid of the same length
  could have had it, and handing over just that piece would break no group. A group's bids count as
  made in the order sent.
- Staff may guess from their ids that winning bids were sent together.
- On a relisted slab, a knot that was sawn through counts at the size that's left.
- A leftover that a slab holds gets 409 `already_relisted`, until that slab is canceled. If that slab
  closed and sold nothing, staff relist it, from 0, and not the old leftover.
- A slab that closes as all scrap can't be relisted, as when it's shorter than its own shortest leftover
  and sells nothing.

These are our own choices:
- A bid or group that's malformed gets 400, and one on an unknown slab gets 404, whoever is signed
  in. One that reuses the key of a different write may get 409 `key_reused`. Otherwise `not_approved`
  is first.
- Setting the standing that a buyer already has changes nothing, and isn't logged.
- `GET /buyers?standing=` with an empty value gets 400.
- A piece's reserve adds up what it takes of each stretch, and leaves out the saw cuts beside it.
- Cracks that run side by side each count toward a bid's `max_crack_mm`.
- Once bidding has ended, an approved buyer's bid or group gets `bidding_ended`, even if it's too low
  or doesn't fit.
- To change a bid or a group, withdraw it and bid again.
- A group also gets `does_not_fit_together` if its pieces only fit together where one of them would be
  under the reserve.
- Once bidding has ended, withdrawing one bid of a group gets `bidding_ended`, and not `in_group`.
- The reply to a new group gives its id and kind once, and not again with each bid.
- Accounts can't be deleted, since bids and bills name them. So a dismissed name stays taken.
- `DISMISS_STAFF` ignores case, as logging in does, and is logged at every start that has it. It may name
  the last member of staff, but not one whom that same start would add.
- Other ties between plans are settled arbitrarily, but the same way every time.
- Plans are compared by their leftovers' exact worth, though a cutting list rounds each down to a cent.
- If selling earns exactly as much as keeping the slab whole, it's kept.
- A slab's terms and closing time never change. Staff mend a mistake by canceling it before closing,
  and listing it again. Its bids are then never opened.
- A relisting is refused for its caller first, then its body or `already_past`, an unknown slab,
  `not_closed`, `no_such_leftover` and last `already_relisted`.
- A `leftover` that's null counts as left out.
- Any whole number at which no leftover starts gets `no_such_leftover`, even one that's off the slab.
