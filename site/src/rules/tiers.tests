import ./contracts { Percentage }

// Each pair is a buyer and its seller.
fn tiers_of(pairs: [(Int, Int)]) -> List<Int> {
  all = pairs.map(((buyer, seller)) => Contract {
    id: 0,
    buyer,
    seller,
    terms: :percentage(Percentage { rate: 1 }),
  })

  tiers = rank([4, 3, 2, 1, 0], all, 0)
  List.filled_by(5, id => tiers[id])
}

test "a company is one tier above its highest buyer" {
  expect tiers_of([(3, 1), (0, 1), (2, 3), (0, 2)]) == [0, 3, 1, 2, 1]
}

test "two routes to one company aren't a circle" {
  expect tiers_of([(0, 1), (1, 2), (1, 3), (2, 4), (3, 4)]) == [0, 1, 2, 2, 3]
}

test "a company can't cover itself" { expect tiers_of([(2, 2)]) fails Circle { companies: [2, 2] } }

test "a circle is reported without the companies that only lead to it" {
  expect tiers_of([(0, 1), (1, 2), (2, 3), (3, 1), (3, 4)]) fails Circle { companies: [3, 2, 1, 3] }
}
