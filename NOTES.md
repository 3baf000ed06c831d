# Notes

## Open questions about the spec
- **Should staff's own bids from before standings still count?** Here they stand like anyone's, and
  may win, though staff can make no more. To be rid of one, its maker withdraws it, or staff cancel
  the slab and list it again. That's also the only cure for a slab that strangers had already filled.
- **May a waiting buyer's withdrawal of an old bid keep its idempotency key?** Here it does, so that
  it's still safe to repeat. That's the one thing such an account can store by bidding or withdrawing
  (rule 10), and only once for each bid from before standings, which it removes.
- **What stops staff from bidding under another name?** Only the log, which says who approved whom.

## Rules that must always hold
1. My piece is as long as I asked, and meets my width and flaw limits along its whole length.
2. Pieces, saw cuts and leftovers add up exactly to the slab's length, and no wood is sold twice.
3. Nothing is sold for less than the yard's reserve for that stretch.
4. I'm billed once for each piece that I won, at the price that I bid, and for nothing else. My sales
   and bills have my id, so they can't be taken for someone else's.
5. Nobody else sees my bid before closing, not even staff. Afterward staff see it only if it won.
   A full slab tells approved buyers how many bids it has, but not whose they are or what they offer.
6. No bid is made, changed or withdrawn after closing, and a cutting list never changes.
7. The yard gets the cuts that earn the most, or is told how much better any others could be.
8. A bid is accepted only from a buyer who's approved at that moment, and only staff change a standing.
9. Approving or suspending someone changes no bid, cutting list or bill, and no list of buyers tells
   staff who has bid.
10. Bids and withdrawals that are sent by accounts that were never approved take no room from anyone.

## Other rules that a user would notice
The owner has settled these:
- A bid names one slab, so someone who bids on two slabs may win on both.
- Staff set what leftovers are worth, so a bid that meets the reserve can lose to the leftover that
  it would spoil. Buyers see those values, and the reserves.
- A search that's cut short sells by its best plan, and says what it may miss.
- A full slab tells its count of bids, to approved buyers only.
- Ids show when they were made, with what README.md says of a clock that's set back.

These are our own choices:
- A bid that's malformed gets 400, and one on an unknown slab gets 404, whoever is signed in. One
  that reuses the key of a different write may get 409 `key_reused`. Otherwise `not_approved` is first.
- Setting the standing that a buyer already has changes nothing, and isn't logged.
- `GET /buyers?standing=` with an empty value gets 400.
- A buyer's bids on one slab are independent, so any or all of them may win.
- A piece's reserve adds up what it takes of each stretch, and leaves out the saw cuts beside it.
- Cracks that run side by side each count toward a bid's `max_crack_mm`.
- Once bidding has ended, an approved buyer's bid gets `bidding_ended`, even if it's too low or
  doesn't fit.
- To change a bid, withdraw it and bid again.
- Accounts can't be deleted, since bids and bills name them.
- A piece never goes to a lower bid, or an equal but later one, while a losing bid of the same length
  could have had it. Other ties between plans are settled arbitrarily, but the same way every time.
- If selling earns exactly as much as keeping the slab whole, it's kept.
- A slab's terms and closing time never change. Staff mend a mistake by canceling it before closing,
  and listing it again. Its bids are then never opened.
