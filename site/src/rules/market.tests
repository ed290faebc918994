import ./contracts { Overlap }
import ./fixtures { market_of, share, slice }

test "buyers are listed before their sellers" {
  market = market_of([(2, 1, share(1)), (0, 5, share(1)), (5, 2, share(1))])
  expect market.companies.map(it => it.id) == [0, 3, 4, 5, 2, 1]
}

test "circular cover is refused" {
  expect market_of([(1, 2, share(1)), (2, 3, slice(5, 9)), (3, 1, share(1))]) fails Circle { .. }
}

test "slices only overlap if one company bought both" {
  expect market_of([(1, 3, slice(0, 9)), (2, 3, slice(0, 9))]).contracts.size == 2
  expect market_of([(1, 2, slice(0, 9)), (1, 3, slice(0, 9))]) fails Overlap { .. }
}

test "the parties have to make sense" {
  twin = Company { id: 0, name: "Twin" }
  expect Market.of([], []) fails Malformed.no_policyholders
  expect Market.of([twin, twin], []) fails Malformed.repeated_id
  expect market_of([(1, 9, share(1))]) fails Malformed.unknown_company
  expect market_of([(9, 9, share(1)), (9, 1, share(1))]) fails Malformed.unknown_company
  expect market_of([(9, 1, share(1))]) fails Malformed.unknown_company
  expect market_of([(1, 0, share(1))]) fails Malformed.policyholders_sell
}
