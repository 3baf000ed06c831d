// Slow models of the best plan and of the way by hand. They share only the proved `Bid.fits` with
// the planner. Worth is in thousandths of a cent.
import ./bid { Bid }
import ./group { Kind }
import ./slab { Slab }

pub fn model_leftover(slab: Slab, from_mm: Int, to_mm: Int) -> Int {
  if to_mm - from_mm < slab.min_leftover_mm { return 0 }
  var worth = 0
  for mm in from_mm..to_mm {
    for stretch in slab.stretches {
      if stretch.from_mm <= mm < stretch.to_mm { worth += stretch.leftover_cents_per_m }
    }
  }

  worth
}

// A group, which names its bids by their positions in a list of bids.
pub data ModelGroup { kind: Kind, bids: List<Int> }

// Bit `i` of `sold` is set if bid number `i` wins.
pub fn breaks_no_group(groups: [ModelGroup], sold: Int) -> Bool {
  groups.all(group => {
    won = group.bids.count(i => (sold & (1 << i)) != 0)
    if group.kind is :all_or_none { won == 0 or won == group.bids.size } else { won < 2 }
  })
}

// The most that a slab can earn, by trying every piece in every place.
pub fn model_best(slab: Slab, bids: [Bid], groups: [ModelGroup] = []) -> Int {
  var known = Map<(Int, Int), Int?>()
  best_from(slab, bids, groups, 0, 0, edit known) else panic("selling nothing breaks no group")
}

// The most that the wood from `start` on can earn, without the bids whose bits are set in `sold`.
// It's none if every way to go on breaks a group.
fn best_from(
  slab: Slab,
  bids: [Bid],
  groups: [ModelGroup],
  start: Int,
  sold: Int,
  edit known: Map<(Int, Int), Int?>,
) -> Int? {
  if known.get((start, sold)) is some(worth) { return worth }
  var best: Int? = none
  if breaks_no_group(groups, sold) { best = model_leftover(slab, start, slab.length_mm) }
  for i, bid in bids {
    if (sold & (1 << i)) != 0 { continue }
    for from_mm in start..slab.length_mm {
      if not bid.fits(slab, from_mm) { continue }
      next_mm = from_mm + bid.length_mm + slab.kerf_mm
      rest = best_from(slab, bids, groups, next_mm, sold | (1 << i), edit known) else continue
      worth = model_leftover(slab, start, from_mm - slab.kerf_mm) + bid.price_cents * 1000 + rest
      best = max(best else worth, worth)
    }
  }

  known[(start, sold)] = best
  best
}

// The most that a slab can earn if it's the same all along, for too many bids to try in every
// place. It's then best to put the pieces side by side and keep what's left. So this is a knapsack
// problem, where each piece takes its length and a kerf, and each group adds one of its choices, or
// nothing.
pub fn knapsack_best(slab: Slab, bids: [Bid], groups: [ModelGroup] = []) -> Int {
  lone = List.filled_by(bids.size, i => i).filter(i => not groups.any(group => group.bids.has(i)))
  room_mm = slab.length_mm + slab.kerf_mm
  var sales = List.filled(room_mm + 1, 0)  // the most that bids pay for up to each length
  for group in groups + lone.map(i => ModelGroup { kind: :all_or_none, bids: [i] }) {
    before = copy sales
    choices: List<List<Int>> = if group.kind is :all_or_none {
      [group.bids]
    } else {
      group.bids.map(i => [i])
    }

    for won in choices {
      if not won.all(i => bids[i].fits(slab, 0)) { continue }
      step_mm = won.sum(i => bids[i].length_mm + slab.kerf_mm)
      worth = won.sum(i => bids[i].price_cents * 1000)
      for used_mm in step_mm..=room_mm {
        sales[used_mm] = max(sales[used_mm], before[used_mm - step_mm] + worth)
      }
    }
  }

  var best = 0
  for used_mm, worth in sales {
    best = max(best, worth + model_leftover(slab, used_mm, slab.length_mm))
  }

  best
}

// Whether all of the bids in `subset` can be sold from `start` on, trying each in every place.
pub fn can_all_be_sold(slab: Slab, bids: [Bid], subset: Int, start: Int) -> Bool {
  if subset == 0 { return true }
  for i, bid in bids {
    if (subset & (1 << i)) == 0 { continue }
    for mm in start..slab.length_mm {
      if bid.fits(slab, mm)
          and can_all_be_sold(slab, bids, subset - (1 << i), mm + bid.length_mm + slab.kerf_mm) {
        return true
      }
    }
  }

  false
}

// Bid number `bid` gets the piece that begins at `from_mm`.
pub data Piece { bid: Int, from_mm: Int }

// The yard's way by hand, which no plan may earn less than. The pieces are in order along the slab.
pub fn pieces_by_hand(slab: Slab, bids: [Bid], groups: [ModelGroup]) -> List<Piece> {
  sets = groups.filter(group => group.kind is :all_or_none).map(group => group.bids)
  others = List.filled_by(bids.size, i => i).filter(i => not sets.any(set => set.has(i)))
  var waiting = sets + others.map(i => List.filled(1, i)), sold = List<Piece>()
  while not waiting.is_empty() {
    var best = 0
    for at, turn in waiting {
      if goes_before(slab, bids, turn, waiting[best]) { best = at }
    }

    trial = with_pieces_for(slab, bids, waiting.remove(best), sold) else continue
    has_rivals = groups.any(group => {
      group.kind is :at_most_one and trial.count(piece => group.bids.has(piece.bid)) > 1
    })

    if not has_rivals { sold = trial }
  }

  sold.sorted_by(piece => piece.from_mm)
}

fn goes_before(slab: Slab, bids: [Bid], one: [Int], other: [Int]) -> Bool {
  lead = one.sum(i => bids[i].price_cents) * other.sum(i => bids[i].length_mm + slab.kerf_mm)
    - other.sum(i => bids[i].price_cents) * one.sum(i => bids[i].length_mm + slab.kerf_mm)
  lead > 0 or (lead == 0 and one[0] < other[0])
}

fn with_pieces_for(slab: Slab, bids: [Bid], turn: [Int], take pieces: List<Piece>) -> List<Piece>? {
  for bid in turn {
    from_mm = try List.filled_by(slab.length_mm, mm => mm).find_where(mm => {
      pieces.all(other => {
        mm + bids[bid].length_mm + slab.kerf_mm <= other.from_mm
          or other.from_mm + bids[other.bid].length_mm + slab.kerf_mm <= mm
      }) and bids[bid].fits(slab, mm)
    })

    pieces.push(Piece { bid, from_mm })
  }

  pieces
}
