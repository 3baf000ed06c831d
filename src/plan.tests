import random
import ./bid { Bid, max_bids_per_slab }
import ./cutting { cutting_list }
import ./group { Kind }
import ./model {
  ModelGroup, Piece, breaks_no_group, knapsack_best, model_best, model_leftover, pieces_by_hand,
}
import ./samples {
  flawed_slab, knot, offers_of, plain_bid, plain_slab, standard_slab, tiny_bids, tiny_groups,
  tiny_slab,
}
import ./slab { Flaw, Stretch }

fn winners(slab: Slab, bids: [Bid]) -> List<Text> {
  choose(slab, offers_of(bids)).sales.map(sale => sale.offer.id).sorted()
}

test "two lower bids beat a higher one, if there's room for the saw between them" {
  high = plain_bid(1500, 40_000)
  expect winners(plain_slab(2000), [high, plain_bid(998, 25_000), plain_bid(998, 24_000)])
    == ["1", "2"]
  expect winners(plain_slab(2000), [high, plain_bid(998, 25_000), plain_bid(999, 24_000)]) == ["0"]
}

test "a lower bid wins if it spares a leftover that's worth more than the difference" {
  expect winners(plain_slab(2000), [plain_bid(1497, 24_999), plain_bid(1496, 20_000)]) == ["1"]
  expect winners(plain_slab(2000), [plain_bid(1497, 25_001), plain_bid(1496, 20_000)]) == ["0"]
}

test "nothing is sold if the slab is worth more whole" {
  expect winners(plain_slab(2000), [plain_bid(1600, 19_999)]).is_empty()
  expect winners(plain_slab(2000), []).is_empty()
}

test "if selling earns exactly as much as keeping the slab whole, it's kept" {
  effort = each(0, full_effort)

  // Each of these earns the slab's 20,000 cents. The second leaves a leftover that's worth 5,000.
  var bids = each<List<Bid>>(
    [plain_bid(2000, 20_000)],
    [plain_bid(1496, 15_000)],
    [plain_bid(998, 10_000), plain_bid(998, 10_000)],
  )

  expect choose(plain_slab(2000), offers_of(bids), effort)
    == Plan { sales: [], max_missed_cents: 0 }
  bids[0].price_cents += 1
  expect winners(plain_slab(2000), bids).size == bids.size
}

test "of equal bids for the same piece, the earlier wins" {
  (fussy, easy) = (Bid { ..plain_bid(2000, 30_000), min_width_mm: 500 }, plain_bid(2000, 30_000))
  expect winners(plain_slab(2000), each([fussy, easy], [easy, fussy], [easy, easy])) == ["0"]
}

test "twenty bids for the same leg take little effort" {
  bids = List.filled(20, plain_bid(300, 9000))
  plan = choose(plain_slab(3000), offers_of(bids), effort: 1_000_000)
  expect plan.max_missed_cents == 0
  expect plan.sales.map(sale => sale.offer.id).sorted() == List.filled_by(9, i => "{i}")
}

test "a hundred bids on a real slab are settled exactly" {
  set_time_limit(120s)
  var rng = random.new(1), bids = List<Bid>()
  for _ in 0..100 {
    length_mm = 300 + rng.below(1500)
    bid = plain_bid(length_mm, length_mm * (35 + rng.below(30)))
    bids.push(Bid { ..bid, min_width_mm: 300 + rng.below(400), max_knots: u16(rng.below(2)) })
  }

  plan = choose(flawed_slab(), offers_of(bids))
  expect plan.max_missed_cents == 0 and cutting_list(flawed_slab(), plan.sales) is not none
}

test "if every bid wins, even a hasty plan can miss no more than the wood that it used" {
  bids = List.filled_by(40, i => plain_bid(1, 1_000_000_000 - i))
  plan = choose(plain_slab(5000), offers_of(bids), effort: 0)
  expect plan.sales.size == 40 and plan.max_missed_cents <= 40 * (1 + 4) * 10
}

test "slivers that could go almost anywhere are settled exactly" {
  set_time_limit(120s)
  var bids =
    List.filled_by(7, i => Bid { ..plain_bid(1, 50_000), max_knots: 1, max_crack_mm: 6 + i })
  bids.push(Bid { ..plain_bid(6, 50_000), max_knots: 2, max_crack_mm: 6 })
  bids.push(Bid { ..plain_bid(1000, 50_000), min_width_mm: 600 })
  plan = choose(flawed_slab(), offers_of(bids))
  expect plan.sales.size == 9 and plan.max_missed_cents == 0
}

// ## Against the exhaustive search

fn earnings(slab: Slab, plan: Plan) -> Int {
  parts = cutting_list(slab, plan.sales) else panic("the plan can't be sawn")
  parts.sum(part => match part.kind {
    :piece(offer) => offer.bid.price_cents * 1000
    :leftover => model_leftover(slab, part.from_mm, part.to_mm)
    :cut | :scrap => 0
  })
}

fn expect_best_plan(slab: Slab, bids: [Bid], most: Int) {
  plan = choose(slab, offers_of(bids))
  expect earnings(slab, plan) == most and plan.max_missed_cents == 0
}

// Expects plans that are cut short to own up to what they miss. Returns how many missed something.
fn try_hasty_plans(slab: Slab, bids: [Bid], most: Int, efforts: [Int] = [0, 100, 1000]) -> Int {
  var short_plans = 0
  for effort in efforts {
    hasty = choose(slab, offers_of(bids), effort)
    expect earnings(slab, hasty) <= most <= earnings(slab, hasty) + hasty.max_missed_cents * 1000
    if earnings(slab, hasty) < most { short_plans += 1 }
  }

  short_plans
}

test "the plan earns as much as the model's, and one that's cut short owns up to what it misses" {
  set_time_limit(120s)
  var short_plans = 0
  for seed in 0..3000 {
    var rng = random.new(u64(seed))
    slab = tiny_slab(edit rng)
    bids = tiny_bids(edit rng)
    most = model_best(slab, bids)
    expect_best_plan(slab, bids, most)
    short_plans += try_hasty_plans(slab, bids, most)
  }

  expect short_plans > 0
}

// The search keeps a set of bids as words of 64 bits. These bids are at the ends and the middles of
// words, so they'd be mistaken for each other if it mixed up a word or a bit.
test "the plan is as good wherever the bids come among a thousand" {
  set_time_limit(120s)
  positions = [0, 31, 32, 63, 64, 96, 127, 128, 256, 511, 512, 959, 960, max_bids_per_slab - 1]
  for seed in 0..200 {
    var rng = random.new(u64(seed)), shuffled = copy positions
    slab = tiny_slab(edit rng)
    bids = tiny_bids(edit rng)
    rng.shuffle(edit shuffled)
    var crowd = List.filled(max_bids_per_slab, plain_bid(slab.length_mm + 1, 1))
    for i, bid in bids { crowd[shuffled[i]] = bid }
    most = model_best(slab, bids)
    expect_best_plan(slab, crowd, most)
    _ = try_hasty_plans(slab, crowd, most)
  }
}

test "however little effort is spent, a slab is only cut if that earns more than keeping it" {
  for seed in 0..3000 {
    var rng = random.new(u64(seed))
    sample = tiny_slab(edit rng)

    // Leftovers that are worth whole cents make exact ties common.
    stretches = sample.stretches.map(each => Stretch { ..each, leftover_cents_per_m: 2000 })
    slab = Slab { ..sample, stretches }
    offers = offers_of(tiny_bids(edit rng))
    for effort in [0, full_effort] {
      plan = choose(slab, offers, effort)
      expect plan.sales.is_empty() or earnings(slab, plan) > model_leftover(slab, 0, slab.length_mm)
    }
  }
}

test "no bid loses to a lower or later one for a piece that it could have had" {
  for seed in 0..3000 {
    var rng = random.new(u64(seed))
    slab = tiny_slab(edit rng)
    offers = offers_of(tiny_bids(edit rng))
    sales = choose(slab, offers, effort: if seed % 2 == 0 { 0 } else { full_effort }).sales
    for loser in offers.filter(offer => not sales.any(sale => sale.offer == offer)) {
      for Sale { offer: winner, from_mm } in sales {
        if loser.bid.length_mm != winner.bid.length_mm or not loser.bid.fits(slab, from_mm) {
          continue
        }

        expect (-winner.bid.price_cents, winner.id) < (-loser.bid.price_cents, loser.id)
      }
    }
  }
}

test "a limit that rules out no place on the slab makes no difference to the plan" {
  set_time_limit(120s)
  for seed in 0..1000 {
    var rng = random.new(u64(seed))
    slab = tiny_slab(edit rng)
    alike = tiny_bids(edit rng).map(bid => Bid { ..bid, max_knots: 500 })
    unlike = List.filled_by(alike.size, i => Bid { ..alike[i], max_knots: u16(500 + i) })
    for effort in [0, 1000, full_effort] {
      expect outline(choose(slab, offers_of(alike), effort))
        == outline(choose(slab, offers_of(unlike), effort))
    }
  }
}

fn outline(plan: Plan) -> (List<(Text, Int)>, Int) {
  (plan.sales.map(sale => (sale.offer.id, Int(sale.from_mm))), plan.max_missed_cents)
}

// ## Against the knapsack, for too many bids to try in every place

// A short slab, and 65 to 1,000 bids that all fit it.
fn crowded_auction(seed: Int, shortest_mm: Int) -> (Slab, List<Bid>) {
  var rng = random.new(u64(seed)), bids = List<Bid>()
  slab = Slab { ..plain_slab(150 + rng.below(50)), min_leftover_mm: 1 + rng.below(60) }
  for _ in 0..[65, 129, 400, max_bids_per_slab][seed % 4] {
    length_mm = shortest_mm + rng.below(60)
    bids.push(plain_bid(length_mm, 10 * length_mm + rng.below(300)))
  }

  (slab, bids)
}

test "the plan earns as much as a knapsack, with up to a thousand bids that could win" {
  set_time_limit(120s)
  for seed in 0..40 {
    (slab, bids) = crowded_auction(seed, shortest_mm: 30)
    expect_best_plan(slab, bids, knapsack_best(slab, bids))
  }
}

test "rival bids for the same short pieces don't keep the search from the best plan" {
  set_time_limit(120s)
  (slab, bids) = crowded_auction(18, shortest_mm: 8)
  expect_best_plan(slab, bids, knapsack_best(slab, bids))
}

test "many bids for a few lengths take little effort, whatever their prices" {
  set_time_limit(120s)
  for seed in 0..40 {
    var rng = random.new(u64(seed)), bids = List<Bid>()
    slab = Slab { ..plain_slab(200 + rng.below(50)), min_leftover_mm: 1 + rng.below(60) }
    for _ in 0..60 {
      bids.push(plain_bid(10 + 3 * rng.below(3), 300 + rng.below(30)))
    }

    plan = choose(slab, offers_of(bids), effort: 2_000_000)
    expect earnings(slab, plan) == knapsack_best(slab, bids) and plan.max_missed_cents == 0
  }
}

// With a dozen pieces from one slab, even the full effort may not show that a plan is the best.
test "a plan for up to a thousand short pieces owns up to what it misses" {
  set_time_limit(120s)
  var short_plans = 0
  for seed in 0..40 {
    (slab, bids) = crowded_auction(seed, shortest_mm: 8)
    short_plans += try_hasty_plans(slab, bids, knapsack_best(slab, bids), [0, 1000, 100_000])
  }

  expect short_plans > 0
}

// ## Groups

fn as_stored(groups: [ModelGroup]) -> List<Group> {
  groups.map(group => Group { kind: group.kind, bid_ids: group.bids.map(i => "{i}") })
}

fn position(sale: Sale) -> Int { sale.offer.id.to_int() else panic("an id is a position") }

// The winners, as the model has them.
fn sold_bits(plan: Plan) -> Int { plan.sales.sum(sale => 1 << position(sale)) }

fn expect_no_piece_is_due(slab: Slab, bids: [Bid], groups: [ModelGroup], plan: Plan) {
  sold = sold_bits(plan)
  for i, loser in bids {
    if (sold & (1 << i)) != 0 { continue }
    for sale in plan.sales {
      if loser.length_mm == sale.offer.bid.length_mm
          and loser.fits(slab, sale.from_mm)
          and breaks_no_group(groups, sold - (1 << position(sale)) + (1 << i)) {
        expect (-sale.offer.bid.price_cents, position(sale)) < (-loser.price_cents, i)
      }
    }
  }
}

test "with groups, a plan breaks none, is fair, and earns the model's best or owns up to missing it" {
  set_time_limit(120s)
  var short_plans = 0, costly_groups = 0
  for seed in 0..4000 {
    var rng = random.new(u64(seed))
    (slab, bids) = (tiny_slab(edit rng), tiny_bids(edit rng))
    groups = tiny_groups(edit rng, bids.size)
    most = model_best(slab, bids, groups)
    if most < model_best(slab, bids) { costly_groups += 1 }
    for effort in [0, 100, 1000, full_effort] {
      plan = choose(slab, offers_of(bids), effort, as_stored(groups))
      earned = earnings(slab, plan)
      expect breaks_no_group(groups, sold_bits(plan))
      expect earned <= most <= earned + plan.max_missed_cents * 1000
      expect effort < full_effort or plan.max_missed_cents == 0
      expect plan.sales.is_empty() or earned > model_leftover(slab, 0, slab.length_mm)
      expect_no_piece_is_due(slab, bids, groups, plan)
      if earned < most { short_plans += 1 }
    }
  }

  expect short_plans > 0 and costly_groups > 500
}

// Forty bids for 0.4 to 2.4 m, of which twenty are in groups of both kinds.
fn grouped_auction(seed: Int) -> (List<Bid>, List<ModelGroup>) {
  var rng = random.new(u64(seed))
  var bids = List<Bid>()
  var groups = List<ModelGroup>()
  var order = List<Int>()
  for i in 0..40 {
    length_mm = 400 + rng.below(2001)
    bids.push(plain_bid(length_mm, 13 * length_mm + rng.below(10 * length_mm)))
    order.push(i)
  }

  for size in [2, 2, 2, 3, 3, 4, 4] {
    groups.push(ModelGroup {
      kind: Kind.all[rng.below(2)],
      bids: order.split_off(order.size - size),
    })
  }

  (bids, groups)
}

test "forty bids on a 6 m slab, half of them in groups, are settled exactly" {
  set_time_limit(120s)
  (slab, (bids, groups)) = (plain_slab(6000), grouped_auction(each(0..6)))
  plan = choose(slab, offers_of(bids), groups: as_stored(groups))
  expect plan.max_missed_cents == 0 and breaks_no_group(groups, sold_bits(plan))
  expect earnings(slab, plan) == knapsack_best(slab, bids, groups)
}

// Puts all but a few of `count` bids in groups of both kinds.
fn crowded_groups(seed: Int, count: Int) -> List<ModelGroup> {
  var rng = random.new(u64(seed))
  var order = List.filled_by(count, i => i)
  var groups = List<ModelGroup>()
  rng.shuffle(edit order)
  while order.size >= 8 {
    size = 2 + rng.below(7)
    groups.push(ModelGroup {
      kind: Kind.all[rng.below(2)],
      bids: order.split_off(order.size - size),
    })
  }

  groups
}

test "with up to a thousand bids in groups, a plan breaks none and owns up to what it misses" {
  set_time_limit(120s)
  for seed in 0..24 {
    (slab, bids) = crowded_auction(seed, shortest_mm: 8)
    groups = crowded_groups(seed, bids.size)
    (stored, most) = (as_stored(groups), knapsack_best(slab, bids, groups))
    for effort in [0, 1000, 100_000] {
      plan = choose(slab, offers_of(bids), effort, stored)
      expect stored.all(group => group.allows(plan.sales))
      expect earnings(slab, plan) <= most <= earnings(slab, plan) + plan.max_missed_cents * 1000
    }
  }
}

test "most of a slab is sold even if every piece needs seven others, and the search is cut short" {
  set_time_limit(120s)
  var rng = random.new(u64(each(0..3))), bids = List<Bid>()
  for _ in 0..200 {
    length_mm = 10 + rng.below(191)
    bids.push(plain_bid(length_mm, 13 * length_mm + rng.below(10 * length_mm)))
  }

  groups = as_stored(List.filled_by(25, i => ModelGroup {
    kind: :all_or_none,
    bids: List.filled_by(8, j => 8 * i + j),
  }))

  plan = choose(plain_slab(2000), offers_of(bids), each(1, 1_000_000), groups)
  expect groups.all(group => group.allows(plan.sales))
  expect plan.sales.sum(sale => sale.offer.bid.length_mm) > 1500
}

// ## The way by hand

// Two hundred `all_or_none` pairs, in which a short piece that pays well carries a longer one.
fn plan_for_pairs(slab: Slab, effort: Int) -> Plan {
  bids = List.filled_by(400, i => {
    if i % 2 == 0 { plain_bid(100, 20_000) } else { plain_bid(98 + 2 * i, 40 * (98 + 2 * i)) }
  })

  groups =
    as_stored(List.filled_by(200, i => ModelGroup { kind: :all_or_none, bids: [2 * i, 2 * i + 1] }))
  plan = choose(slab, offers_of(bids), effort, groups)
  expect groups.all(group => group.allows(plan.sales))
  plan
}

test "200 pairs on a 20 m slab earn what the first 60 do by hand" {
  set_time_limit(5m)
  slab = standard_slab(20_000)
  plan = plan_for_pairs(slab, each(1, full_effort))
  expect earnings(slab, plan) / 1000 >= 1_723_200
  expect earnings(slab, plan) / 1000 + plan.max_missed_cents >= 1_740_960
}

test "200 pairs on a 6 m slab with a knot earn what the first 23 do by hand" {
  set_time_limit(5m)
  slab = standard_slab(6000, [knot(3000, 3040)])
  expect earnings(slab, plan_for_pairs(slab, each(1, full_effort))) / 1000 >= 592_480
}

fn plan_by_hand(slab: Slab, bids: [Bid], groups: [ModelGroup]) -> Plan {
  offers = offers_of(bids)
  sales = pieces_by_hand(slab, bids, groups)
    .map(piece => { Sale { offer: offers[piece.bid], from_mm: piece.from_mm } })

  Plan { sales, max_missed_cents: 0 }
}

fn expect_as_much_as_by_hand(slab: Slab, bids: [Bid], groups: [ModelGroup]) {
  least = earnings(slab, plan_by_hand(slab, bids, groups))
  layout = by_hand.lay_out(Graph(slab, offers_of(bids), as_stored(groups)))
  expect layout.placements.map(each => Piece { bid: each.item, from_mm: each.from_mm })
    == pieces_by_hand(slab, bids, groups)
  for effort in [0, 1000, 100_000] {
    expect earnings(slab, choose(slab, offers_of(bids), effort, as_stored(groups))) >= least
  }
}

test "however short the search is cut, no plan earns less than the way by hand" {
  set_time_limit(120s)
  for seed in 0..4000 {
    var rng = random.new(u64(seed))
    (slab, bids) = (tiny_slab(edit rng), tiny_bids(edit rng))
    expect_as_much_as_by_hand(slab, bids, tiny_groups(edit rng, bids.size))
  }
}

test "nor does one for up to a thousand bids, with or without groups and a knot" {
  set_time_limit(120s)
  for seed in 0..24 {
    (clear, bids) = crowded_auction(seed, shortest_mm: 8)
    knots: List<Flaw> = [knot(40 + 3 * seed, 42 + 3 * seed)]
    slab = if seed < 12 { clear } else { Slab { ..clear, flaws: knots } }
    expect_as_much_as_by_hand(
      slab,
      bids,
      if seed % 3 == 0 { [] } else { crowded_groups(seed, bids.size) },
    )
  }
}

// ## Plans that mustn't change by accident

// The figure is from the planner of 2027-01-09. Only take a new one if plans are meant to change.
test "each auction gets the plan and the `max_missed_cents` that it has had, with or without groups" {
  set_time_limit(120s)
  var digest: u64 = 0
  for seed in 0..1040 {
    var rng = random.new(u64(seed))
    is_crowded = seed < 40
    (slab, bids) = if is_crowded {
      crowded_auction(seed, shortest_mm: 8)
    } else {
      (tiny_slab(edit rng), tiny_bids(edit rng))
    }

    groups = if is_crowded {
      crowded_groups(seed, bids.size)
    } else {
      tiny_groups(edit rng, bids.size)
    }

    for effort in [0, 1000, 100_000] {
      for stored in [List<Group>(), as_stored(groups)] {
        plan = choose(slab, offers_of(bids), effort, stored)
        for byte in "{outline(plan)}".bytes { digest = digest *% 31 +% u64(byte) }
      }
    }
  }

  expect digest == 3761274669797588492
}
