// Ways for the page tests to read the page.
import json
import test_tabs { BrowserTab, css }
import ../rules/contracts { Contract, Step, Terms }
import ../rules/fixtures { contracts_of, share, slice }
import ../rules/market { Company }
import ../rules/money { Cents, million }
import ../rules/scenario { Scenario }

// Each line of "Where it finally rests", such as "Atlas Fund $160,000,000.00".
pub fn resting(tab: BrowserTab) -> List<Text> {
  amounts = tab.texts(css(".resting .amount"))
  names = tab.texts(css(".resting .name"))
  List.filled_by(names.size, at => "{names[at]} {amounts[at]}")
}

pub fn total_kept(tab: BrowserTab) -> Text { tab.texts(css(".total output")).join("") }

pub fn enter_flood(tab: BrowserTab, typed: Str) {
  tab.type("Flood loss", typed)
  tab.press("enter")
}

pub fn inspect(tab: BrowserTab, name: Str) { tab.click("Inspect {name}") }

// What the inspected company receives, passes on and keeps.
pub fn figures(tab: BrowserTab) -> List<Text> { tab.texts(css(".account .figure")) }

pub fn add_company(tab: BrowserTab, name: Str) {
  tab.click("Add company")
  tab.type("Name", name)
  tab.click("Save")
}

pub fn begin_contract(tab: BrowserTab, buyer: Str, seller: Str) {
  tab.click("Add contract")
  tab.type("Who buys the cover", buyer)
  tab.type("Who sells it", seller)
}

pub fn start_from(tab: BrowserTab, title: Str) {
  tab.click("Start from")
  tab.click(title)
}

pub data Purchase { seller: Text, terms: Terms, step: Step? = none }

// The policyholders pass everything to Cedant, which makes these purchases.
pub fn store_program(tab: BrowserTab, flood: Cents, purchases: [Purchase]) {
  var scenario = Scenario {
    flood,
    scale: max(flood, 1),
    companies: [Company { id: 0, name: "Policyholders" }, Company { id: 1, name: "Cedant" }],
    contracts: contracts_of([(0, 1, share(10_000))]),
  }

  for it in purchases {
    id = scenario.companies.size
    scenario.companies.push(Company { id, name: it.seller })
    scenario.contracts.push(Contract { id, buyer: 1, seller: id, terms: it.terms, step: it.step })
  }

  tab.store(:unsent, "scenario", json.encode(scenario))
}

pub const shared_layer: List<Purchase> = [
  Purchase { seller: "Lead", terms: slice(50 * million, 150 * million, rate: 6000) },
  Purchase { seller: "Follow", terms: slice(50 * million, 150 * million, rate: 3500) },
]

pub fn choose_file(tab: BrowserTab, text: Str) {
  tab.add_file("chosen.json", "application/json", text.bytes)
  tab.type(css("input[type=file]"), "chosen.json")
}
