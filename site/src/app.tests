import test_tabs { css, open_tab, role }
import ./views/reading { add_company, enter_flood, total_kept }

with test_tabs

test "long names and large amounts fit a phone" {
  tab = open_tab("/")
  tab.resize(360, 740)
  enter_flood(tab, "999,999,999,999.99")
  add_company(tab, "Hochwasserrückversicherungsaktiengesellschaftsverband")
  tab.click("Mark as failed")
  for book in ["Contracts", "Weak links", "Companies"] {
    tab.click(role(:tab, book))
    expect not tab.overflows_horizontally(css("html"))
  }
}

test "whatever is clicked and typed, what's kept adds up to the flood" {
  set_time_limit(120s)
  tab = open_tab("/")
  tab.run_random_steps(60)
  tab.reload()
  expect total_kept(tab).replace(".00", "") == tab.value("Flood loss")
  expect tab.count(css(".masthead .alert")) == 0
}
