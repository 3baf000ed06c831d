// Each table's rules, which `State.rules` runs on every change to the stored data.
part of state

// ## Lots

fn rules_for_lots(before: State, after: State, edit tx: Tx) {
  State { lots, .. } = after

  lots_in_order = lots.all_changes(before.lots, (_, old_lot, new_lot) => {
    may_become(old_lot, new_lot, tx.role >= staff_role, tx.now)
  })

  kept_lots_in_order = tx.keeps_rule(
    "staff list a slab, its terms never change, and it closes once, on time",
    lots_in_order,
  )
  proved require kept_lots_in_order

  sources_are_real = lots.all_changes(before.lots, (_, old_lot, new_lot) => {
    old_lot is not none
      or new_lot?.is_retyped == true
      or new_lot?.source is not some(key)
      or before.leftover(key) == new_lot?.slab
  })

  kept_sources_are_real =
    tx.keeps_rule("a relisted slab is a leftover, as it was measured", sources_are_real)
  proved require kept_sources_are_real

  sources_suffice = lots.all_changes(before.lots, (_, old_lot, new_lot) => {
    old_lot is not none
      or new_lot is not some(lot)
      or lot.source is not some(key)
      or (before.leftover(key) is some(wood) and lot.slab.length_mm <= wood.length_mm)
  })

  kept_sources_suffice =
    tx.keeps_rule("a slab is no longer than the leftover that it holds", sources_suffice)
  proved require kept_sources_suffice
}

fn may_become(old_lot: Lot?, new_lot: Lot?, is_staff: Bool, now: Moment) -> Bool {
  lot = new_lot else return false
  was = old_lot else return is_staff and lot.status is :open
  lot == Lot { ..was, status: lot.status } and match (was.status, lot.status) {
    (:open, :closing) => now >= lot.closes_at
    (:open, :canceled) => is_staff and now < lot.closes_at
    (:closing, :closed) => true
    (from, to) => from == to
  }
}

fn State.leftover(self, key: LeftoverKey) -> Slab? {
  (lot_id, from_mm) = key
  outcome = try open_outcome(try @outcomes.get(lot_id))
  to_mm = try leftover_end(outcome.parts, from_mm)
  (try @lots.get(lot_id)).slab.section(from_mm, to_mm)
}

// ## Outcomes

fn rules_for_outcomes(before: State, after: State, edit tx: Tx) {
  State { lots, outcomes, .. } = after

  outcomes_are_final = outcomes.all_changes(before.outcomes, (id, old_outcome, _) => {
    old_outcome is none
      and before.lots.get(id)?.status == :closing
      and lots.get(id)?.status == :closed
  }) and lots.all_changes(before.lots, (id, _, lot) => lot?.status != :closed or outcomes.has(id))

  kept_outcomes_are_final =
    tx.keeps_rule("a slab gets one cutting list as it closes, for good", outcomes_are_final)
  proved require kept_outcomes_are_final

  sales_are_real = outcomes.all_changes(before.outcomes, (id, _, stored) => {
    stored is some(row) and open_outcome(row) is some(outcome) and after.bears_out(id, outcome)
  })

  tx.guard_rule("a cutting list suits its slab, and sells only what was bid for", sales_are_real)

  groups_are_kept = outcomes.all_changes(before.outcomes, (id, _, stored) => {
    stored is some(row) and open_outcome(row) is some(outcome) and after.keeps_groups(id, outcome)
  })

  tx.guard_rule("a cutting list breaks no group", groups_are_kept)
}

fn State.bears_out(self, id: Str, outcome: Outcome) -> Bool {
  lot = @lots.get(id) else return false
  sales = outcome.parts.filter_map(part => part.sale())
  cutting_list(lot.slab, sales) == outcome.parts and sales.all(sale => {
    offer = sale.offer
    @bids.get((id, offer.buyer_id, offer.id)) == Private(offer.buyer_id, offer.bid)
  })
}

fn State.keeps_groups(self, id: Str, outcome: Outcome) -> Bool {
  sales = outcome.parts.filter_map(part => part.sale())
  @groups.all().under(id).values().all(stored => open_group(stored).allows(sales))
}

// ## Bids

fn rules_for_bids(before: State, after: State, edit tx: Tx) {
  State { bids, .. } = after

  only_own_bids = bids.all_changes(before.bids, ((_, buyer, _), _, new_bid) => {
    buyer == tx.user_id and (new_bid is none or new_bid?.owner == buyer)
  })

  kept_only_own_bids = tx.keeps_rule("only its buyer makes or withdraws a bid", only_own_bids)
  proved require kept_only_own_bids

  bidders_approved = bids.all_changes(before.bids, ((_, buyer, _), _, new_bid) => {
    new_bid is none or before.may_bid(buyer, tx.role)
  })

  kept_bidders_approved = tx.keeps_rule("only an approved buyer bids", bidders_approved)
  proved require kept_bidders_approved

  bids_in_time = bids.all_changes(before.bids, ((id, _, _), _, _) => {
    before.lots.get(id) is some(lot) and lot.takes_bids(tx.now)
  })

  kept_bids_in_time = tx.keeps_rule("bids don't change after closing", bids_in_time)
  proved require kept_bids_in_time

  // The search can't take more, so the slab would never close.
  bids_within_limit = bids.all_changes(before.bids, ((id, _, _), _, new_bid) => {
    new_bid is none or bids.count_under(id) <= max_bids_per_slab
  })

  kept_bids_within_limit = tx.keeps_rule("a slab's bids are within the limit", bids_within_limit)
  proved require kept_bids_within_limit
}

// ## Groups

fn rules_for_groups(before: State, after: State, edit tx: Tx) {
  State { bids, groups, .. } = after

  only_own_groups = groups.all_changes(before.groups, ((id, buyer, _), _, new_group) => {
    buyer == tx.user_id
      and (new_group is none or new_group?.owner == buyer)
      and before.lots.get(id) is some(lot)
      and lot.takes_bids(tx.now)
  })

  kept_only_own_groups =
    tx.keeps_rule("only its buyer makes or withdraws a group, before closing", only_own_groups)
  proved require kept_only_own_groups

  groups_are_whole = groups.all_changes(before.groups, ((id, buyer, _), old_group, new_group) => {
    match (old_group, new_group) {
      (none, some(made)) => open_group(made).bid_ids.all(bid_id => {
        not before.bids.has((id, buyer, bid_id))
          and bids.has((id, buyer, bid_id))
          and after.times_grouped(id, buyer, bid_id) == 1
      })
      (some(gone), none) =>
        open_group(gone).bid_ids.all(bid_id => not bids.has((id, buyer, bid_id)))
      else => false
    }
  })
    and bids.all_changes(before.bids, ((id, buyer, bid_id), old_bid, _) => {
      old_bid is none or after.times_grouped(id, buyer, bid_id) == 0
    })

  tx.guard_rule("a group is stored whole and withdrawn whole", groups_are_whole)
}

fn State.times_grouped(self, lot_id: Str, buyer_id: Str, bid_id: Str) -> Int {
  own = @groups.all().under((lot_id, buyer_id)).values()
  own.sum(stored => open_group(stored).bid_ids.count(id => id == bid_id))
}

// ## Standings

fn rules_for_standings(before: State, after: State, edit tx: Tx) {
  State { standings, .. } = after

  only_staff_decide = standings.all_changes(before.standings, (_, _, _) => tx.role >= staff_role)
  kept_only_staff_decide = tx.keeps_rule("only staff change a standing", only_staff_decide)
  proved require kept_only_staff_decide
}

// ## Opening private rows

// Only the rules may use these two, as main.stet claims.
fn open_outcome(stored: Private<Outcome>) -> read Outcome? {
  stored.read(private_rows.read_as(yard))
}

fn open_group(stored: Private<Group>) -> Group {
  stored.read(private_rows.read_as(stored.owner)) else panic("its owner can read a row")
}
