import ./fixtures { crowded_market }
import ./market { Market }

fn scale_after(flood: Cents) -> Cents {
  var scenario = Scenario { flood: 500_000, scale: 1_000_000, companies: [] }
  scenario.set_flood(flood)
  scenario.scale
}

test "the scale follows a flood only when that leaves its range" {
  expect scale_after(each(0, 50_000, 1_000_000)) == 1_000_000
  expect scale_after(1_000_001) == 5_000_000
  expect scale_after(9_000) == 20_000
  expect scale_after(1) == 1000
  expect scale_after(max_cents) == max_cents
}

test "swapping two steps never makes too much cover" (seed: u32, one: Step, other: Step) {
  before = crowded_market(seed)
  var scenario = Scenario {
    flood: 0,
    scale: 1,
    companies: before.companies,
    contracts: before.contracts,
  }

  scenario.swap_steps(0, one, other)
  expect Market.of(scenario.companies, scenario.contracts).contracts == scenario.contracts
}
