// What a page test puts in the browser's storage, and finds there.
import json
import test_tabs { BrowserTab }
import ../rules/checked { Checked }
import ../rules/contracts { Contract, Step, Terms }
import ../rules/fixtures { contracts_of, percentage, slice }
import ../rules/market { Company }
import ../rules/money { Cents, million }
import ../rules/scenario { Scenario }

// This isn't taken from saving.stet, so that the tests would notice if the page's key changed.
pub const scenario_key = "scenario"

pub fn stored_text(tab: BrowserTab) -> Text? { tab.stored(:unsent, scenario_key) }

pub fn stored_scenario(tab: BrowserTab) -> Scenario {
  Checked.read(stored_text(tab) else panic("nothing has been saved")).scenario
}

// The page takes this for another tab's save. If it isn't heard, the page has slept through it.
pub fn store_text(tab: BrowserTab, text: Str?, is_heard: Bool = true) {
  tab.store(:unsent, scenario_key, text, is_heard: is_heard)
}

pub fn store_scenario(tab: BrowserTab, scenario: Scenario, is_heard: Bool = true) {
  store_text(tab, json.encode(scenario), is_heard: is_heard)
}

pub const small_town = `{"flood":700,"scale":900,"companies":[{"id":0,"name":"Town"}]}`

pub data Purchase { seller: Text, terms: Terms, step: Step? = none }

// The policyholders pass everything to Cedant, which makes these purchases.
pub fn store_program(tab: BrowserTab, flood: Cents, purchases: [Purchase]) {
  var scenario = Scenario {
    flood,
    scale: max(flood, 1),
    companies: [Company { id: 0, name: "Policyholders" }, Company { id: 1, name: "Cedant" }],
    contracts: contracts_of([(0, 1, percentage(10_000))]),
  }

  for it in purchases {
    id = scenario.companies.size
    scenario.companies.push(Company { id, name: it.seller })
    scenario.contracts.push(Contract { id, buyer: 1, seller: id, terms: it.terms, step: it.step })
  }

  store_scenario(tab, scenario)
}

pub const shared_layer: List<Purchase> = [
  Purchase { seller: "Lead", terms: slice(50 * million, 150 * million, rate: 6000) },
  Purchase { seller: "Follow", terms: slice(50 * million, 150 * million, rate: 3500) },
]

pub const quota_and_layer: List<Purchase> = [
  Purchase { seller: "Quota", terms: percentage(5000) },
  Purchase { seller: "Layer", terms: slice(50 * million, 150 * million) },
]
