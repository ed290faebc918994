import ./fixtures { contracts_of, percentage, slice }

fn cover(all_terms: [Terms]) -> Cover {
  Cover.of(1, contracts_of(all_terms.map(terms => (1, 2, terms))))
}

test "a slice pays nothing up to its start, and no more past its end" {
  layer = cover([slice(100, 250)])
  expect layer.owed(100) == [0]
  expect layer.owed(101) == [1]
  expect layer.owed(250) == [150]
  expect layer.owed(money.max_cents) == [150]
}

test "a percentage stops at its limit" {
  quota = cover([percentage(2500, limit: 300)])
  expect quota.owed(1000) == [250]
  expect quota.owed(2000) == [300]
}

test "percentages apply to what the slices leave, whichever was written first" {
  expect cover([percentage(5000), slice(100, 300), percentage(1000)]).owed(1000) == [400, 200, 80]
}

test "an odd cent stays with the buyer" {
  expect cover([percentage(5000), percentage(5000)]).owed(101) == [50, 50]
}

test "the largest loss is shared to the cent" {
  expect cover([percentage(9999)]).owed(money.max_cents - 1) == [99_989_999_999_999]
}

test "slices may touch, but not overlap" {
  expect cover([slice(200, 300), slice(100, 200)]).owed(260) == [60, 100]
  expect cover([slice(199, 300), slice(100, 200)]) fails ExcessCover {
    step: 1,
    from: 199,
    rate: 20_000,
  }

  expect cover([slice(0, 900), percentage(1), slice(100, 200)]) fails ExcessCover {
    step: 1,
    from: 100,
    rate: 20_000,
  }
}

test "percentages may not add up to more than everything" {
  expect cover([percentage(6000), percentage(4001)]) fails ExcessCover {
    step: 2,
    from: 0,
    rate: 10_001,
  }
}

fn in_steps(lines: [(Step, Terms)]) -> Cover {
  Cover.of(1, lines.map(((step, terms)) => Contract { id: 0, buyer: 1, seller: 2, terms, step }))
}

test "a share of a slice rounds down, and so does its limit" {
  thirds: List<Terms> = [3333, 3333, 3334].map(rate => slice(0, 1000, rate: rate))
  expect thirds.all(it => it.limit() == 333)
  expect cover(thirds).owed(100) == [33, 33, 33]
  expect cover(thirds + [percentage(10_000)]).owed(100) == [33, 33, 33, 1]
}

test "the widest slice is shared to the cent" {
  expect cover([slice(1, money.max_cents, rate: 9999)]).owed(money.max_cents)
    == [99_989_999_999_999]
}

test "each step sees what the earlier ones leave, and all of one step see the same" {
  program = in_steps([
    (9, slice(100, 500)),
    (4, slice(100, 300, rate: 5000)),
    (1, percentage(2500, limit: 80)),
    (4, percentage(2000)),
  ])
  expect program.owed(400) == [56, 100, 80, 64]
  expect program.owed(0) == [0, 0, 0, 0]
}

test "shares and percentages in one step may come to 100%, and no more" {
  layer: List<(Step, Terms)> = [(1, slice(50, 150, rate: 6000)), (1, slice(50, 150, rate: 3500))]
  expect in_steps(layer + [(1, slice(100, 200, rate: 500))]).owed(120) == [42, 24, 1]
  expect in_steps(layer + [(1, slice(100, 200, rate: 501))]) fails ExcessCover {
    step: 1,
    from: 100,
    rate: 10_001,
  }

  expect in_steps(layer + [(1, percentage(600, limit: 0))]) fails ExcessCover {
    step: 1,
    from: 50,
    rate: 10_100,
  }

  expect in_steps(layer + [(2, slice(50, 150))]).owed(120) == [42, 24, 4]
}

test "too much cover is reported where it starts, and not where it's worst or first written" {
  expect in_steps([
    (9, slice(30, 90)),
    (9, slice(20, 90, rate: 6000)),
    (9, slice(10, 90, rate: 5000)),
    (9, slice(20, 21, rate: 1)),
  ]) fails ExcessCover { step: 9, from: 20, rate: 11_001 }
}
