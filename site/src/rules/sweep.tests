import ./fixtures { contracts_of, percentage }

test "floods are sampled at each hundredth, even of a scale that doesn't divide evenly" {
  market = Market.of(
    [
      Company { id: 0, name: "P" },
      Company { id: 1, name: "A", capital: 99 },
      Company { id: 2, name: "B", capital: 0 },
    ],
    contracts_of([(0, 1, percentage(10_000)), (1, 2, percentage(5000))]),
  )
  curves = sweep(market, 199, [2])
  samples = curves[1].samples
  expect samples.size == 101
  expect samples[0] == Sample { flood: 0, kept: 0, fell_back: 0 }
  expect samples[50] == Sample { flood: 99, kept: 99, fell_back: 49 }
  expect samples[100] == Sample { flood: 199, kept: 199, fell_back: 99 }
  expect curves.map(it => it.breaking_flood) == [none, some(101), none]
}
