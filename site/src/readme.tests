// Follows "A first market" in README.md, so change the two together.
import test_tabs { css, open_tab }
import ./testing/driving { add_company, begin_contract, enter_flood, start_from }
import ./testing/reading { resting, total_kept }

test "the README's example gives the amounts that it says" with test_tabs {
  tab = open_tab("/")
  start_from(tab, "An empty market")
  tab.click("Add company")
  tab.type("Name", "Home Mutual")
  tab.type("Capital (optional)", "45m")
  tab.click("Save")
  add_company(tab, "Backstop Re")

  begin_contract(tab, "Policyholders", "Home Mutual")
  tab.type("Percentage", "80")
  tab.click("Save")
  begin_contract(tab, "Home Mutual", "Backstop Re")
  tab.click("A slice")
  tab.type("From", "30m")
  tab.type("To", "100m")
  tab.click("Save")

  enter_flood(tab, "100m")
  tab.click("Back to the overview")
  expect resting(tab)
    == ["Backstop Re $50,000,000.00", "Home Mutual $30,000,000.00", "Policyholders $20,000,000.00"]
  expect tab.texts(css(".prompt p")) == ["Everyone pays, and Backstop Re is left holding $50M."]

  tab.click("What if it can't pay?")
  expect tab.texts(css(".prompt p")) == ["Home Mutual is left with $35M more than its capital."]
  expect tab.texts(css(".dependents li > *")) == [
    "Home Mutual", "$50,000,000.00", "directly",
    "Policyholders", "$50,000,000.00", "through Home Mutual",
  ]
  tab.click("Back to the overview")
  expect resting(tab)
    == ["Home Mutual $80,000,000.00", "Policyholders $20,000,000.00", "Backstop Re $0.00"]

  tab.click("Let it fail")
  tab.click("Back to the overview")
  expect resting(tab)[0] == "Policyholders $100,000,000.00" and total_kept(tab) == "$100,000,000.00"
  tab.click("Restore all")
  expect resting(tab)[0] == "Backstop Re $50,000,000.00"
}
