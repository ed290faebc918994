import test_tabs { css, open_tab, role }
import ./rules/fixtures { Deal, market_of, percentage, scenario_of, slice }
import ./rules/money { million }
import ./rules/scenario { Scenario }
import ./testing/driving { add_company, enter_flood }
import ./testing/reading { total_kept }
import ./testing/storing { store_scenario }

with test_tabs

test "long names and large amounts fit a phone" {
  tab = open_tab("/")
  tab.resize(360, 740)
  enter_flood(tab, "999,999,999,999.99")
  add_company(tab, "Hochwasserrückversicherungsaktiengesellschaftsverband")
  tab.click("Mark as failed")
  for book in ["Contracts", "Weak links", "Companies"] {
    tab.click(role(:tab, book))
    expect not tab.overflows_horizontally(css("html"))
  }
}

test "whatever is clicked and typed, what's kept adds up to the flood" {
  set_time_limit(120s)
  tab = open_tab("/")
  tab.run_random_steps(60)
  tab.reload()
  expect total_kept(tab).replace(".00", "") == tab.value("Flood loss")
  expect tab.count(css(".masthead .alert")) == 0
}

// Sixty companies in six tiers, with 150 contracts, some of which skip a tier.
fn large_market() -> Scenario {
  var deals = List<Deal>()
  for id in 1..=50 {
    if id <= 10 { deals.push((0, id, percentage(999))) }
    if id <= 40 { deals.push((id, id + 20, percentage(1111))) }
    deals.push((id, id + 10, percentage(3333)))
    deals.push((id, (id + 9) / 10 * 10 + id * 7 % 10 + 1, slice(3 * million, 30 * million)))
  }

  scenario_of(market_of(deals, insurers: 60), flood: 500 * million, scale: 1000 * million)
}

test "a large market can be explored, and adds up" {
  set_time_limit(120s)
  tab = open_tab("/")
  store_scenario(tab, large_market())
  tab.press_in("Inspect Company 55", "enter")
  tab.click("Mark as failed")
  for position in 101..=120 { tab.type("Size of the flood", "{position}") }
  tab.click("Back to the overview")
  expect total_kept(tab) == "$600,000,000.00" and tab.count(css(".stream")) == 150
}

test "every row of a large market's tables can be reached" {
  set_time_limit(120s)
  tab = open_tab("/")
  store_scenario(tab, large_market())
  for (book, rows) in [("Companies", 61), ("Contracts", 150), ("Weak links", 60)] {
    tab.click(role(:tab, book))
    var seen: Int = tab.count(css("tbody tr"))
    for _ in 1..rows.ceil_div(25) {
      tab.click("Next page")
      seen += tab.count(css("tbody tr"))
    }

    expect seen == rows
  }
}
