import test_tabs { BrowserTab, css, open_tab }
import ../rules/fixtures { share, slice }
import ../rules/money { million }
import ./reading { Purchase, figures, inspect, shared_layer, store_program }

with test_tabs

const three_steps: List<Purchase> = [
  Purchase { seller: "Top", terms: slice(100 * million, 500 * million), step: 9 },
  Purchase { seller: "Half", terms: slice(100 * million, 300 * million, rate: 5000), step: 4 },
  Purchase { seller: "Capped", terms: share(2500, limit: 80 * million), step: 1 },
  Purchase { seller: "Fifth", terms: share(2000), step: 4 },
]

fn open_program(millions: Int, purchases: [Purchase]) -> BrowserTab {
  tab = open_tab("/")
  store_program(tab, millions * million, purchases)
  inspect(tab, "Cedant")
  tab
}

// Each step, and then what goes into it, what it owes and what it leaves.
fn steps(tab: BrowserTab) -> List<Text> {
  tab.texts(css(".stage :is(h3, dd)")).chunks(4).map(it => it.join(" | "))
}

fn debts(tab: BrowserTab) -> List<Text> {
  tab.texts(css(".sellers li > span")).chunks(2).map(it => it.join(" "))
}

test "a program gives what goes into each step, what it owes and what it leaves" {
  tab = open_program(400, three_steps)
  expect steps(tab) == [
    "Step 1 | $400,000,000.00 | $80,000,000.00 | $320,000,000.00",
    "Step 4 | $320,000,000.00 | $164,000,000.00 | $156,000,000.00",
    "Step 9 | $156,000,000.00 | $56,000,000.00 | $100,000,000.00",
  ]
  expect debts(tab) == [
    "Capped $80,000,000.00",
    "Half $100,000,000.00",
    "Fifth $64,000,000.00",
    "Top $56,000,000.00",
  ]
  expect tab.is_visible("That leaves Cedant with $100,000,000.00.")
  tab.click("See its program")
  expect tab.is_focused(css("#program"))
}

test "only those who have bought cover have a program" {
  tab = open_program(120, shared_layer)
  inspect(tab, "Policyholders")
  expect steps(tab) == ["Step 2 | $120,000,000.00 | $120,000,000.00 | $0.00"]
  inspect(tab, "Lead")
  expect tab.count(css(".program")) == 0 and not tab.is_visible("See its program")
}

test "nothing goes into a failed company's program" {
  tab = open_program(120, shared_layer)
  tab.click("Mark as failed")
  expect steps(tab) == ["Step 1 | $0.00 | $0.00 | $0.00"]
  expect tab.is_visible("Cedant has failed, so it claims nothing.")
}

test "a program goes when its buyer is removed" {
  tab = open_program(120, shared_layer)
  tab.store(:unsent, "scenario", `{"flood":7,"scale":9,"companies":[{"id":0,"name":"Town"}]}`)
  expect tab.count(css(".program")) == 0 and tab.count(css(".tank")) == 1
}
