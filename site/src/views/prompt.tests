import test_tabs { css, open_tab }
import ../rules/fixtures { disaster_from, scenario_of }
import ../testing/driving { enter_flood, start_from }
import ../testing/storing { store_scenario }

with test_tabs

test "each press fails one more company, until no insurer is short of capital" {
  disaster = disaster_from(u32(each(0..8)))
  var scenario = scenario_of(disaster.market, flood: disaster.flood)
  for edit company in scenario.companies { company.capital = disaster.flood / 10 }

  tab = open_tab("/")
  store_scenario(tab, scenario)
  var presses = 0
  while tab.is_visible("Let it fail") {
    tab.click("Let it fail")
    presses += 1
    expect tab.count(css(".tank.failed")) == presses
  }

  expect tab.count(css(".tank:not([data-company='0']) .warning-flag")) == 0
}

test "nobody is offered until a cent of the flood reaches an insurer" {
  tab = open_tab("/")
  start_from(tab, "A tower of slices")
  enter_flood(tab, "25m")
  expect tab.texts(css(".prompt p")) == ["None of this flood reaches an insurer. Try a larger one."]
  expect tab.count(css(".prompt button")) == 0
  enter_flood(tab, "25,000,000.01")
  expect tab.texts(css(".prompt p")) == ["Everyone pays, and Delta Mutual is left holding $0.01."]
  expect tab.texts(css(".prompt button")) == ["What if it can't pay?"]
}
