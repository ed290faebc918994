import ./fixtures { Deal, contracts_of, market_of, percentage, slice }

test "buyers are listed before their sellers" {
  market = market_of([(2, 1, percentage(1)), (0, 5, percentage(1)), (5, 2, percentage(1))])
  expect market.companies.map(it => it.id) == [0, 3, 4, 5, 2, 1]
}

test "circular cover is refused" {
  expect market_of([
    (1, 2, percentage(1)), (2, 3, slice(5, 9)), (3, 1, percentage(1)),
  ]) fails Circle { .. }
}

test "slices only overlap if one company bought both" {
  expect market_of([(1, 3, slice(0, 9)), (2, 3, slice(0, 9))]).contracts.size == 2
  expect market_of([(1, 2, slice(0, 9)), (1, 3, slice(0, 9))]) fails TooMuchCover { .. }
}

test "two contracts can't share an id" {
  twins = contracts_of([(0, 1, percentage(1))]) + contracts_of([(1, 2, percentage(1))])
  expect Market.of(market_of([]).companies, twins) fails Malformed.repeated_id
}

test "the parties have to make sense" {
  twin = Company { id: 0, name: "Twin" }
  expect Market.of([], []) fails Malformed.no_policyholders
  expect Market.of([twin, twin], []) fails Malformed.repeated_id
  expect market_of([(1, 9, percentage(1))]) fails Malformed.unknown_company
  expect market_of([(9, 9, percentage(1)), (9, 1, percentage(1))]) fails Malformed.unknown_company
  expect market_of([(9, 1, percentage(1))]) fails Malformed.unknown_company
  expect market_of([(1, 0, percentage(1))]) fails Malformed.policyholders_sell
}

// There are 543 ways to join four points with arrows so that none lead round in a circle.
test "of all the ways to link four companies, just those with no circle are accepted" {
  var accepted = 0
  for links in 0..4096 {
    var deals = List<Deal>()
    for link in 0..12 {
      buyer = link / 3 + 1
      if (links >> link) % 2 == 1 {
        deals.push((buyer, (buyer + link % 3) % 4 + 1, percentage(1)))
      }
    }

    _ = market_of(deals) catch Circle(_) { continue }
    accepted += 1
  }

  expect accepted == 543
}

test "a chain of 300 companies is accepted, until its ends are joined" {
  companies = List.filled_by(301, at => Company { id: 300 - at, name: "" })
  var deals: List<Deal> = List.filled_by(300, id => (id, id + 1, percentage(10_000)))
  expect Market.of(companies, contracts_of(deals)).companies == companies.reversed()
  deals.push((300, 1, percentage(1)))
  expect Market.of(companies, contracts_of(deals)) fails Circle { .. }
}
