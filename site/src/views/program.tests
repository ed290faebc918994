import test_tabs { BrowserTab, css, open_tab }
import ../rules/fixtures { share, slice }
import ../rules/money { million }
import ./reading { Purchase, choose_file, figures, inspect, shared_layer, store_program }

with test_tabs

const three_steps: List<Purchase> = [
  Purchase { seller: "Top", terms: slice(100 * million, 500 * million), step: 9 },
  Purchase { seller: "Half", terms: slice(100 * million, 300 * million, rate: 5000), step: 4 },
  Purchase { seller: "Capped", terms: share(2500, limit: 80 * million), step: 1 },
  Purchase { seller: "Fifth", terms: share(2000), step: 4 },
]

fn open_program(millions: Int, purchases: [Purchase]) -> BrowserTab {
  tab = open_tab("/")
  store_program(tab, millions * million, purchases)
  inspect(tab, "Cedant")
  tab
}

// Each step, and then what goes into it, what it owes and what it leaves.
fn steps(tab: BrowserTab) -> List<Text> {
  tab.texts(css(".stage :is(h3, dd)")).chunks(4).map(it => it.join(" | "))
}

fn debts(tab: BrowserTab) -> List<Text> {
  tab.texts(css(".sellers li > span")).chunks(2).map(it => it.join(" "))
}

test "a program gives what goes into each step, what it owes and what it leaves" {
  tab = open_program(400, three_steps)
  expect steps(tab) == [
    "Step 1 | $400,000,000.00 | $80,000,000.00 | $320,000,000.00",
    "Step 4 | $320,000,000.00 | $164,000,000.00 | $156,000,000.00",
    "Step 9 | $156,000,000.00 | $56,000,000.00 | $100,000,000.00",
  ]
  expect debts(tab) == [
    "Capped $80,000,000.00",
    "Half $100,000,000.00",
    "Fifth $64,000,000.00",
    "Top $56,000,000.00",
  ]
  expect tab.is_visible("That leaves Cedant with $100,000,000.00.")
  tab.click("See its program")
  expect tab.is_focused(css("#program"))
}

test "only those who have bought cover have a program" {
  tab = open_program(120, shared_layer)
  inspect(tab, "Policyholders")
  expect steps(tab) == ["Step 2 | $120,000,000.00 | $120,000,000.00 | $0.00"]
  inspect(tab, "Lead")
  expect tab.count(css(".program")) == 0 and not tab.is_visible("See its program")
}

test "nothing goes into a failed company's program" {
  tab = open_program(120, shared_layer)
  tab.click("Mark as failed")
  expect steps(tab) == ["Step 1 | $0.00 | $0.00 | $0.00"]
  expect tab.is_visible("Cedant has failed, so it claims nothing.")
}

test "a program goes when its buyer is removed" {
  tab = open_program(120, shared_layer)
  tab.store(:unsent, "scenario", `{"flood":7,"scale":9,"companies":[{"id":0,"name":"Town"}]}`)
  expect tab.count(css(".program")) == 0 and tab.count(css(".tank")) == 1
}

const quota_and_layer: List<Purchase> = [
  Purchase { seller: "Quota", terms: share(5000) },
  Purchase { seller: "Layer", terms: slice(50 * million, 150 * million) },
]

test "a swap is one change to undo, and outlasts a reload and a download" {
  tab = open_program(200, quota_and_layer)
  layer_first: List<Text> = ["Layer $100,000,000.00", "Quota $50,000,000.00"]
  quota_first: List<Text> = ["Quota $100,000,000.00", "Layer $50,000,000.00"]
  expect debts(tab) == layer_first
  tab.click(each("Move step 2 earlier", "Move step 1 later"))
  expect debts(tab) == quota_first and figures(tab)[2] == "$50,000,000.00"
  expect steps(tab) == [
    "Step 1 | $200,000,000.00 | $100,000,000.00 | $100,000,000.00",
    "Step 2 | $100,000,000.00 | $50,000,000.00 | $50,000,000.00",
  ]
  tab.click("Undo")
  expect debts(tab) == layer_first and tab.is_disabled("Undo")
  tab.click("Redo")
  expect debts(tab) == quota_first

  tab.reload()
  tab.click("Download")
  friend = open_tab("/", browser: "friend")
  choose_file(friend, tab.downloads()[0].text())
  for reader in [tab, friend] {
    inspect(reader, "Cedant")
    expect debts(reader) == quota_first
  }
}

test "a later step doesn't pick up what an earlier one fails to pay" {
  tab = open_program(200, quota_and_layer)
  tab.click("Move step 2 earlier")
  tab.click("Quota has failed")
  inspect(tab, "Cedant")
  expect steps(tab)[1] == "Step 2 | $100,000,000.00 | $50,000,000.00 | $50,000,000.00"
  expect debts(tab) == ["Quota Failed $100,000,000.00", "Layer $50,000,000.00"]
  expect tab.is_visible(
    "That leaves Cedant with $150,000,000.00, of which $100,000,000.00 fell back."
  )
}

test "a whole step swaps with its neighbor in use, if it has one" {
  tab = open_program(400, three_steps)
  expect tab.is_disabled("Move step 1 earlier") and tab.is_disabled("Move step 9 later")
  expect tab.count(css(".stage button:disabled")) == 2
  tab.click("Move step 4 later")
  expect tab.texts(css(".stage h3")) == ["Step 1", "Step 4", "Step 9"]
  expect debts(tab)
    == ["Capped $80,000,000.00", "Top $220,000,000.00", "Half $0.00", "Fifth $20,000,000.00"]
  expect tab.is_focused(css("#step-9"))
}

test "a tab that missed another's swap doesn't swap it back" {
  tab = open_program(200, quota_and_layer)
  tab.click("Move step 2 earlier")
  swapped = tab.stored(:unsent, "scenario") else panic("the swap was saved")
  tab.click("Undo")
  tab.store(:unsent, "scenario", swapped, is_heard: false)
  tab.click("Move step 2 earlier")
  expect tab.has_text(css(".toasts"), "Another tab has just changed this market.")
  expect tab.stored(:unsent, "scenario") == swapped
}
