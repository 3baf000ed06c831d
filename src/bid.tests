import ./samples { flawed_slab, plain_bid }

fn easygoing(length_mm: Int) -> Bid {
  Bid { ..plain_bid(length_mm, 1_000_000), max_knots: 9, max_crack_mm: 999 }
}

test "a piece has to be on the slab" {
  expect easygoing(3000).fits(flawed_slab(), 0) and not easygoing(3000).fits(flawed_slab(), 1)
}

test "one millimetre that's too narrow rules a piece out" {
  bid = Bid { ..easygoing(1000), min_width_mm: 700 }
  expect bid.fits(flawed_slab(), 800) and not bid.fits(flawed_slab(), 801)
  expect not Bid { ..bid, min_width_mm: 701 }.fits(flawed_slab(), 0)
}

test "a knot counts, at its whole size, if any of it is in the piece" {
  for bid in [Bid { ..easygoing(500), max_knots: 0 }, Bid { ..easygoing(500), max_knot_mm: 39 }] {
    expect bid.fits(flawed_slab(), 1000) and not bid.fits(flawed_slab(), 1001)
    expect bid.fits(flawed_slab(), 1540) and not bid.fits(flawed_slab(), 1539)
  }

  expect Bid { ..easygoing(500), max_knots: 1, max_knot_mm: 40 }.fits(flawed_slab(), 1200)
}

test "only the part of a crack that's in the piece counts" {
  bid = Bid { ..easygoing(500), max_crack_mm: 50 }
  expect bid.fits(flawed_slab(), 2400) and not bid.fits(flawed_slab(), 2401)
}

test "the reserve follows the stretches, and is rounded up" {
  expect reserve_cents(flawed_slab(), 1700, 1900) == 4000 + 2001
  expect Bid { ..easygoing(200), price_cents: 6001 }.fits(flawed_slab(), 1700)
  expect not Bid { ..easygoing(200), price_cents: 6000 }.fits(flawed_slab(), 1700)
}
