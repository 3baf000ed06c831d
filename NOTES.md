# Notes

## Open questions about the spec
- **Is a bid for one slab, or for a piece of any slab?** Here it names one slab. Someone who bids on
  two slabs may win on both.
- **What is a leftover worth?** Here staff give each stretch a value per metre, and each slab a
  shortest length that's worth keeping. "Earns the most" means the winning prices plus the value of
  the leftovers that are kept. So a bid that meets the reserve can lose to the leftover it would spoil.
- **What if the best cuts can't be found in reasonable time?** The problem is NP-hard. Here the search
  stops after a fixed amount of work, and the slab is sold by the best plan found.
  The cutting list says whether it's known to be the best, and if not, the most that it may miss. With forty
  pieces from one slab, we've seen a plan earn 2.4% less than another that exists. The alternative
  is to hold such a slab until staff accept the plan.
- **Is the reserve secret?** Here buyers see it, and the leftover values too. That lets a bid that
  could never win be refused at once, while its buyer can still mend it.
- **Who may bid?** Here anyone who signs up. Nothing checks that they can pay, and nothing stops one
  person from using many accounts. A few
  accounts can also fill a small server's memory for a day, by bidding and withdrawing with
  idempotency keys, and then everyone's bids get 507. The alternative is for staff to approve buyers,
  or to limit each one's writes.
- **May staff bid, and how is one dismissed?** Here they may bid like anyone, though they can also
  cancel the sale. No route disables an account or changes a password.
- **May the number of bids be known?** Here a slab takes at most 1,000, to limit the search, so the
  refusal `slab_full` gives their number away. Someone with 50 accounts can also fill a slab, and
  shut others out, within a second. Approving buyers would stop that too.

## Rules that must always hold
1. My piece is as long as I asked, and meets my width and flaw limits along its whole length.
2. Pieces, saw cuts and leftovers add up exactly to the slab's length, and no wood is sold twice.
3. Nothing is sold for less than the yard's reserve for that stretch.
4. I'm billed once for each piece that I won, at the price that I bid, and for nothing else. My sales
   and bills have my id, so they can't be taken for someone else's.
5. Nobody else sees my bid before closing, not even staff. Afterward staff see it only if it won.
   A full slab tells how many bids it has, but not whose they are or what they offer.
6. No bid is made, changed or withdrawn after closing, and a cutting list never changes.
7. The yard gets the cuts that earn the most, or is told how much better any others could be.

## Other rules that a user would notice
- A buyer's bids on one slab are independent, so any or all of them may win.
- A piece's reserve adds up what it takes of each stretch, and leaves out the saw cuts beside it.
- Cracks that run side by side each count toward a bid's `max_crack_mm`.
- Once bidding has ended, a bid gets `bidding_ended`, even if it's too low or doesn't fit.
- To change a bid, withdraw it and bid again.
- Accounts can't be deleted, since bids and bills name them.
- A piece never goes to a lower bid, or an equal but later one, while a losing bid of the same length
  could have had it. Other ties between plans are settled arbitrarily, but the same way every time.
- If selling earns exactly as much as keeping the slab whole, it's kept.
- A slab's terms and closing time never change. Staff mend a mistake by canceling it before closing,
  and listing it again. Its bids are then never opened.
