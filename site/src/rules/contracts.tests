import ./fixtures { contracts_of, share, slice }

fn cover(all_terms: [Terms]) -> Cover {
  Cover.of(1, contracts_of(all_terms.map(terms => (1, 2, terms))))
}

test "a slice pays nothing up to its start, and no more past its end" {
  layer = cover([slice(100, 250)])
  expect layer.owed(100) == [0]
  expect layer.owed(101) == [1]
  expect layer.owed(250) == [150]
  expect layer.owed(money.max_cents) == [150]
}

test "a percentage stops at its limit" {
  quota = cover([share(2500, limit: 300)])
  expect quota.owed(1000) == [250]
  expect quota.owed(2000) == [300]
}

test "percentages apply to what the slices leave, whichever was written first" {
  expect cover([share(5000), slice(100, 300), share(1000)]).owed(1000) == [400, 200, 80]
}

test "an odd cent stays with the buyer" {
  expect cover([share(5000), share(5000)]).owed(101) == [50, 50]
}

test "the largest loss is shared to the cent" {
  expect cover([share(9999)]).owed(money.max_cents - 1) == [99_989_999_999_999]
}

test "slices may touch, but not overlap" {
  expect cover([slice(200, 300), slice(100, 200)]).owed(260) == [60, 100]
  expect cover([slice(199, 300), slice(100, 200)]) fails Overlap { .. }
  expect cover([slice(0, 900), share(1), slice(100, 200)]) fails Overlap { .. }
}

test "percentages may not add up to more than everything" {
  expect cover([share(6000), share(4001)]) fails TooMuchShared { buyer: 1, rate: 10_001 }
}
