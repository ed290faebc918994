import test_tabs { css, open_tab }
import ../examples
import ../testing/driving { begin_contract, enter_flood, inspect }
import ../testing/reading { figures, resting, total_kept }
import ../testing/storing { store_scenario }

with test_tabs

test "a failed company's share falls back on those who bought its cover" {
  tab = open_tab("/")
  tab.click("What if it can't pay?")
  expect tab.texts(css(".failures p")) == [
    "Atlas Fund can't pay. Its share falls back on Northgate Re ($30M) and Alpine Retro ($130M).",
  ]
  expect figures(tab) == ["$0.00", "$0.00", "$0.00"]
  expect tab.texts(css(".incoming .unpaid")) == ["$30,000,000.00 unpaid", "$130,000,000.00 unpaid"]
  expect tab.texts(css(".tank.failed .summary")) == ["can't pay $160M"]
  expect tab.texts(css("[data-company='6'] .returned .sum")) == ["$130M"]
  expect tab.texts(css("[data-company='6'] .kept .sum")) == ["$70M"]
  expect tab.count(css(".stream.broken")) == 2
  expect tab.texts(css(".tank:has(.warning-flag) .name")) == ["Alpine Retro"]

  tab.click("Back to the overview")
  expect resting(tab)[..2] == ["Alpine Retro $200,000,000.00", "Northgate Re $80,000,000.00"]
  expect tab.texts(css(".resting .note"))
    == ["$130M fell back", "$80M over its capital", "$30M fell back", "Failed"]
  expect tab.attribute(css(".resting li:nth-child(2) .kept"), "style") == "width: 25%;"
  expect tab.attribute(css(".resting li:nth-child(2) .returned"), "style") == "width: 15%;"
  expect total_kept(tab) == "$500,000,000.00"
}

test "failures can be followed all the way back to the policyholders" {
  tab = open_tab("/")
  tab.click("What if it can't pay?")
  for (name, over_capital) in [
    ("Alpine Retro", 80), ("Meridian Re", 60), ("Riverside Mutual", 110), ("Northgate Re", 20),
    ("Levee & County", 70), ("Harbor Home", 40),
  ] {
    expect tab.texts(css(".prompt p"))
      == ["{name} is left with ${over_capital}M more than its capital."]
    tab.click("Let it fail")
  }

  expect tab.texts(css(".prompt b")) == ["$450M"]
  inspect(tab, "Policyholders")
  expect figures(tab) == ["$500,000,000.00", "$0.00", "$500,000,000.00"]
  expect not tab.is_visible("Mark as failed")
  tab.click("Restore all")
  expect figures(tab) == ["$500,000,000.00", "$450,000,000.00", "$50,000,000.00"]
}

test "the switch fails a company, and either control restores it" {
  tab = open_tab("/")
  inspect(tab, "Meridian Re")
  for way_back in ["Mark as failed", "Restore Meridian Re"] {
    tab.click("Mark as failed")
    expect tab.texts(css("[data-company='6'] .summary")) == ["keeps $50M of $50M"]
    tab.click(way_back)
    expect not tab.is_checked("Mark as failed")
    expect tab.texts(css("[data-company='6'] .summary")) == ["keeps $70M of $200M"]
  }
}

test "keeping exactly its capital isn't too much, but a cent more is" {
  tab = open_tab("/")
  inspect(tab, "Meridian Re")
  tab.click("Mark as failed")
  inspect(tab, "Riverside Mutual")
  enter_flood(tab, "225m")
  expect tab.texts(css(".capital")) == ["That's within its capital of $90M."]
  enter_flood(tab, "225,000,000.03")
  expect tab.texts(css(".capital")) == ["That's $0.01 more than its capital of $90M."]
  expect tab.is_visible("$50,000,000.01 of this fell back.")
}

test "a failure that the flood doesn't reach costs nothing" {
  tab = open_tab("/")
  tab.click("What if it can't pay?")
  enter_flood(tab, "10m")
  expect tab.has_text(css(".failures"), "No loss reaches it, so nothing falls back.")
}

test "a buyer with two contracts from a failed seller is told of both" {
  tab = open_tab("/")
  begin_contract(tab, "Alpine Retro", "Atlas Fund")
  tab.type("Percentage", "10")
  tab.click("Save")
  tab.click("Atlas Fund has failed")

  // Alpine's slice is owed $130M, and its percentage a tenth of the $70M that's left.
  expect tab.texts(css(".failures p")) == [
    "Atlas Fund can't pay. Its share falls back on Northgate Re ($30M) and Alpine Retro ($137M).",
  ]
  expect tab.texts(css(".tank.failed .summary")) == ["can't pay $167M"]
  inspect(tab, "Alpine Retro")
  expect tab.is_visible("$137,000,000.00 of this fell back.")
}

test "“Restore all” clears every mark, as one change to undo" {
  tab = open_tab("/")
  enter_flood(tab, "100m")
  for name in ["Atlas Fund", "Harbor Home"] { tab.click("{name} has failed") }
  expect tab.has_text(css(".account"), "It pays nothing, so it has nothing to claim.")
  expect tab.texts(css(".legend li")).has("Bound for Harbor Home")
  tab.click("Restore all")
  expect tab.texts(css(".prompt p"))
    == ["Everyone pays, and Riverside Mutual is left holding $40M."]
  tab.click("Undo")
  expect tab.texts(css(".failures .name")) == ["Atlas Fund", "Harbor Home"]
  expect tab.texts(css(".prompt p"))
    == ["$20M falls back in all, and no insurer is known to be short of capital."]
}

test "two failed sellers each answer for their own part of what falls back on one buyer" {
  tab = open_tab("/")
  for name in ["Meridian Re", "Northgate Re"] { tab.click("{name} has failed") }
  expect tab.texts(css(".failures p")) == [
    "Meridian Re can't pay. Its share falls back on Riverside Mutual ($160M) and Levee & County ($50M).",
    "Northgate Re can't pay. Its share falls back on Levee & County ($60M) and Harbor Home ($70M).",
  ]
  inspect(tab, "Levee & County")
  expect tab.is_visible("$110,000,000.00 of this fell back.")
}

test "the policyholders aren't offered as the next to fail, though a file gives them capital" {
  tab = open_tab("/")
  var scenario = examples.river_valley()
  scenario.companies[0].capital = 0
  store_scenario(tab, scenario)
  enter_flood(tab, "600m")
  tab.click("Let it fail")
  expect tab.texts(css(".tank.failed .name")) == ["Atlas Fund"]
}
