import json
import test_tabs { css, open_tab }
import ../rules/fixtures { disaster_from }
import ../rules/market { Company }
import ../rules/scenario { Scenario }

test "each press fails one more company, until no insurer is short of capital" with test_tabs {
  disaster = disaster_from(u32(each(0..8)))
  scenario = Scenario {
    flood: disaster.flood,
    scale: max(disaster.flood, 1),
    companies: disaster.market.companies.map(it => Company { ..it, capital: disaster.flood / 10 }),
    contracts: disaster.market.contracts,
  }

  tab = open_tab("/")
  tab.store(:unsent, "scenario", json.encode(scenario))
  var presses = 0
  while tab.is_visible("Let it fail") {
    tab.click("Let it fail")
    presses += 1
    expect tab.count(css(".tank.failed")) == presses
  }

  expect tab.count(css(".tank:not([data-company='0']) .warning-flag")) == 0
}
