import test_tabs { css, open_tab }
import ../testing/driving { add_company, inspect, start_from }
import ../testing/reading { figures, resting, total_kept }

with test_tabs

test "a new company appears with nothing on its account" {
  tab = open_tab("/")
  add_company(tab, " Delta Re ")
  expect tab.texts(css(".tank.chosen .name")) == ["Delta Re"]
  expect figures(tab) == ["$0.00", "$0.00", "$0.00"]
}

test "mistakes are explained, and a canceled form is forgotten" {
  tab = open_tab("/")
  tab.click("Add company")
  for (name, capital, problem) in [
    (" ", "", "Give the company a name."),
    ("atlas FUND", "", "There's already a company called “atlas FUND”."),
    ("Atlas  Fund", "", "There's already a company called “Atlas Fund”."),
    ("Atlas\u{a0}Fund", "", "There's already a company called “Atlas Fund”."),
    ("Atlas\tFund", "", "There's already a company called “Atlas Fund”."),
    ("Delta Re", "plenty", "Give the capital as an amount, such as 80m, or leave it blank."),
  ] {
    tab.type("Name", name)
    tab.type("Capital (optional)", capital)
    tab.click("Save")
    expect tab.texts(css("form .alert")) == [problem]
  }

  tab.click("Cancel")
  expect tab.is_disabled("Undo")
  tab.click("Add company")
  expect tab.value("Name") == ""
}

test "a company that's renamed keeps its contracts" {
  tab = open_tab("/")
  inspect(tab, "Atlas Fund")
  tab.click("Edit Atlas Fund")
  expect tab.value("Capital (optional)") == "$200M"
  tab.type("Name", "Titan")
  tab.type("Capital (optional)", "150m")
  tab.click("Save")
  expect tab.texts(css(".prompt p")) == ["Titan is left with $10M more than its capital."]
}

test "removing a company takes its contracts and its failure too, until that's undone" {
  tab = open_tab("/")
  inspect(tab, "Alpine Retro")
  tab.click("Mark as failed")
  tab.click("Edit Alpine Retro")
  tab.click("Remove")
  expect tab.has_text(css(".toasts"), "Removed Alpine Retro and 3 contracts.")
  expect resting(tab)[..2] == ["Meridian Re $210,000,000.00", "Northgate Re $100,000,000.00"]
  expect total_kept(tab) == "$500,000,000.00" and tab.count(css(".failures li")) == 0
  tab.click("Undo")
  expect tab.count(css(".stream")) == 11 and tab.count(css(".failures li")) == 1
}

test "a company that has no contracts says so, and is removed alone" {
  tab = open_tab("/")
  add_company(tab, "Newco")
  expect tab.texts(css(".incoming li")) == ["Nobody has bought its cover."]
  tab.click("Edit Newco")
  tab.click("Remove")
  expect tab.is_visible("Removed Newco and 0 contracts. You can undo that.")
}

test "removing a seller leaves its slice with the buyer" {
  tab = open_tab("/")
  start_from(tab, "A tower of slices")
  inspect(tab, "Second Floor Re")
  tab.click("Edit Second Floor Re")
  tab.click("Remove")
  expect tab.is_visible("Removed Second Floor Re and 1 contract. You can undo that.")
  expect resting(tab)[0] == "Delta Mutual $225,000,000.00"
  expect tab.texts(css(".prompt p")) == ["Delta Mutual is left with $25M more than its capital."]
}

test "opening a company and saving it doesn't round its capital" {
  tab = open_tab("/")
  inspect(tab, "Atlas Fund")
  tab.click("Edit Atlas Fund")
  tab.type("Capital (optional)", "234,567,890.12")
  tab.click("Save")
  tab.click("Edit Atlas Fund")
  tab.click("Save")
  expect tab.texts(css(".capital")) == ["That's within its capital of $234,567,890.12."]
}

test "a company can be added after another is removed, and inherits nothing" {
  tab = open_tab("/")
  inspect(tab, "Harbor Home")
  tab.click("Edit Harbor Home")
  tab.click("Remove")
  add_company(tab, "Delta Re")
  expect tab.texts(css("#inspector")) == ["Delta Re"]
  expect figures(tab) == ["$0.00", "$0.00", "$0.00"]
}
