import json
import test_tabs { BrowserTab, css, open_tab }
import ../examples
import ../rules/money { million }
import ../testing/driving { add_company, choose_file, inspect, start_from }
import ../testing/reading { figures, resting, total_kept }
import ../testing/storing { store_program, store_text, stored_text }

with test_tabs

fn open_form(tab: BrowserTab, seller: Str) {
  inspect(tab, seller)
  tab.click("Hand over its book")
}

fn hand_over(tab: BrowserTab, seller: Str, successor: Str) {
  open_form(tab, seller)
  tab.type("Who takes over", successor)
  tab.click("Hand over")
}

fn keeps(tab: BrowserTab, name: Str, millions: Int) -> Bool {
  resting(tab).has("{name} ${millions},000,000.00")
}

test "a new company takes over a failed one's book, and nothing falls back" {
  tab = open_tab("/")
  add_company(tab, "Rescue Re")
  tab.click("Atlas Fund has failed")
  expect tab.has_text(css(".failures"), "Northgate Re ($30M) and Alpine Retro ($130M)")
  hand_over(tab, "Atlas Fund", "Rescue Re")
  expect tab.is_visible("Handed 2 contracts from Atlas Fund to Rescue Re. You can undo that.")
  expect tab.texts(css("#inspector")) == ["Rescue Re"] and tab.is_focused(css("#inspector"))
  expect figures(tab) == ["$160,000,000.00", "$0.00", "$160,000,000.00"]
  expect tab.count(css(".dependents h3 + ul li")) == 7
  expect tab.texts(css(".dependents li > span"))[..2] == ["Policyholders", "$160,000,000.00"]
  expect tab.is_visible("Hand over its book") and not tab.is_checked("Mark as failed")
  expect tab.texts(css(".prompt b")) == ["$0"]

  inspect(tab, "Atlas Fund")
  expect tab.is_checked("Mark as failed") and tab.count(css(".dependents")) == 0
  expect not tab.is_visible("Hand over its book")
  tab.click("Back to the overview")
  expect keeps(tab, "Rescue Re", 160) and keeps(tab, "Alpine Retro", 70)
  expect keeps(tab, "Northgate Re", 50) and total_kept(tab) == "$500,000,000.00"
}

test "the old seller keeps the cover that it bought, and the diagram and charts follow" {
  tab = open_tab("/")
  hand_over(tab, "Northgate Re", "Meridian Re")
  expect figures(tab) == ["$340,000,000.00", "$200,000,000.00", "$140,000,000.00"]
  expect tab.texts(css(".capital")) == ["That's within its capital of $150M."]
  expect tab.texts(css("[data-company='4'] .summary")) == ["keeps $140M of $340M"]
  expect tab.texts(css("[data-chart='4'] figcaption")) == ["Capital gone by a flood of $520M"]
  expect tab.count(css(".stream")) == 11

  inspect(tab, "Northgate Re")
  expect figures(tab) == ["$0.00", "$0.00", "$0.00"]
  expect tab.texts(css(".outgoing .name")) == ["Alpine Retro", "Atlas Fund"]
  tab.click("Back to the overview")
  expect keeps(tab, "Alpine Retro", 70) and keeps(tab, "Atlas Fund", 130)
}

test "a handover is one change to undo, and outlasts a reload and a download" {
  tab = open_tab("/")
  hand_over(tab, "Northgate Re", "Meridian Re")
  tab.click("Back to the overview")
  tab.click("Undo")
  expect keeps(tab, "Meridian Re", 60) and keeps(tab, "Northgate Re", 50)
  expect stored_text(tab) == json.encode(examples.river_valley())
  expect tab.is_disabled("Undo")
  tab.click("Redo")
  expect keeps(tab, "Meridian Re", 140)

  tab.reload()
  tab.click("Download")
  friend = open_tab("/", browser: "friend")
  choose_file(friend, tab.downloads()[0].text())
  expect keeps(tab, "Meridian Re", 140) and keeps(friend, "Meridian Re", 140)

  // Contracts 5 and 6 are the two that Northgate Re sold, and Meridian Re is company 4.
  var expected = examples.river_valley()
  for at in [5, 6] { expected.contracts[at].seller = 4 }
  expect tab.downloads()[0].text() == json.encode(expected)
}

test "a failed company that takes over a book stays failed" {
  tab = open_tab("/")
  tab.click("Meridian Re has failed")
  hand_over(tab, "Northgate Re", "Meridian Re")
  expect tab.is_checked("Mark as failed")
  expect tab.texts(css(".account .unpaid"))[..4]
    == [160, 50, 60, 70].map(it => "${it},000,000.00 unpaid")
  tab.click("Back to the overview")
  expect keeps(tab, "Riverside Mutual", 200) and keeps(tab, "Levee & County", 150)
  expect keeps(tab, "Harbor Home", 100) and keeps(tab, "Policyholders", 50)
}

test "the form lists the other companies by name, and leaving it changes nothing" {
  tab = open_tab("/")
  before = resting(tab)
  open_form(tab, "Northgate Re")
  expect tab.texts(css("form option")) == [
    "Choose…", "Alpine Retro", "Atlas Fund", "Harbor Home", "Levee & County", "Meridian Re",
    "Riverside Mutual",
  ]
  tab.type("Who takes over", "Meridian Re")
  if each(true, false) { tab.press("escape") } else { tab.click("Cancel") }
  expect tab.count(css("form")) == 0 and tab.is_disabled("Undo")
  tab.click("Back to the overview")
  expect resting(tab) == before
  inspect(tab, "Policyholders")
  expect not tab.is_visible("Hand over its book")
}

test "a name's place in the list doesn't depend on its case or its accents" {
  tab = open_tab("/")
  for name in ["Öresund Re", "eFlood"] { add_company(tab, name) }
  open_form(tab, "Northgate Re")
  expect tab.texts(css("form option"))[2..] == [
    "Atlas Fund", "eFlood", "Harbor Home", "Levee & County", "Meridian Re", "Öresund Re",
    "Riverside Mutual",
  ]
}

test "contracts in one layer aren't merged when they come to have one seller" {
  tab = open_tab("/")
  start_from(tab, "A percentage, then shared layers")
  hand_over(tab, "Ferry Re", "Lighthouse Re")
  expect tab.is_visible("Handed 1 contract from Ferry Re to Lighthouse Re. You can undo that.")
  expect figures(tab)[2] == "$161,000,000.00"
  inspect(tab, "Estuary Mutual")
  expect tab.texts(css("[data-step='2'] .sellers li > span"))[..6] == [
    "Lighthouse Re", "$60,000,000.00",
    "Lighthouse Re", "$35,000,000.00",
    "Lighthouse Re", "$66,000,000.00",
  ]
  expect figures(tab)[2] == "$55,000,000.00"
  expect tab.texts(css("[data-step='2'] .uncovered"))
    == ["Uncovered: all below $50M; 5% from $50M to $150M; all above $400M."]
}

test "the only insurer has nobody to hand its book to" {
  tab = open_tab("/")
  store_program(tab, 500 * million, [])
  inspect(tab, "Cedant")
  expect tab.is_disabled("Hand over its book")
  add_company(tab, "Rescue Re")
  inspect(tab, "Cedant")
  expect tab.is_enabled("Hand over its book")
}

test "a handover to nobody, or one that would make a circle, is refused and can be tried again" {
  tab = open_tab("/")
  open_form(tab, "Alpine Retro")
  tab.click("Hand over")
  expect tab.texts(css("form .alert")) == ["Choose the company that takes over."]
  for (successor, circle) in [
    ("Meridian Re", "Meridian Re can't cover itself"),
    ("Harbor Home", "Harbor Home covers Northgate Re, which covers Harbor Home"),
  ] {
    tab.type("Who takes over", successor)
    expect tab.count(css("form .alert")) == 0
    tab.click("Hand over")
    expect tab.texts(css("form .alert")) == ["That's circular cover: {circle}."]
    expect stored_text(tab) is none and tab.is_disabled("Undo")
  }

  // Atlas Fund covers Alpine Retro, which is no circle once nobody buys from Alpine Retro.
  tab.type("Who takes over", "Atlas Fund")
  tab.click("Hand over")
  expect figures(tab) == ["$230,000,000.00", "$0.00", "$230,000,000.00"]
}

test "a long name fits the form and the message on a phone" {
  tab = open_tab("/")
  tab.resize(360, 740)
  long = "Hochwasserrückversicherungsaktiengesellschaftsverband"
  store_text(tab, json.encode(examples.river_valley()).replace("Atlas Fund", long))
  tab.press_in("Inspect {long}", "enter")
  tab.click("Hand over its book")
  expect not tab.overflows_horizontally(css("dialog"))
  tab.click("Cancel")
  tab.press_in("Inspect Alpine Retro", "enter")
  tab.click("Hand over its book")
  tab.type("Who takes over", long)
  tab.click("Hand over")
  expect tab.has_text(css(".toasts"), long) and not tab.overflows_horizontally(css(".toasts *"))
}
