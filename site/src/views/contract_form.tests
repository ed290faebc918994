import test_tabs { BrowserTab, css, open_tab }
import ../rules/money { million }
import ../testing/driving { add_company, begin_contract, enter_flood, inspect }
import ../testing/reading { figures, form_notice, resting }
import ../testing/storing { shared_layer, store_program }

with test_tabs

fn enter_slice(tab: BrowserTab, from: Str, to: Str) {
  tab.click("A slice")
  tab.type("From", from)
  tab.type("To", to)
}

test "a percentage is previewed, and then pays up to its limit" {
  tab = open_tab("/")
  begin_contract(tab, "Harbor Home", "Atlas Fund")
  tab.type("Percentage", "50")
  expect form_notice(tab)
    == "In this flood $100M reaches Harbor Home, and Atlas Fund would owe $15M of it."
  tab.type("Limit (optional)", "12m")
  tab.click("Save")
  expect resting(tab)[0] == "Atlas Fund $172,000,000.00"
  expect resting(tab)[7] == "Harbor Home $18,000,000.00"
}

test "the preview says what a failed seller would owe, though it would pay nothing" {
  tab = open_tab("/")
  tab.click("Atlas Fund has failed")
  begin_contract(tab, "Harbor Home", "Atlas Fund")
  tab.type("Percentage", "50")
  expect form_notice(tab)
    == "In this flood $100M reaches Harbor Home, and Atlas Fund would owe $15M of it."
}

test "the preview allows for a failure upstream of the buyer" {
  tab = open_tab("/")
  tab.click("Harbor Home has failed")
  begin_contract(tab, "Northgate Re", "Meridian Re")
  tab.type("Percentage", "25")

  // Northgate gets Levee's $60M, but not Harbor's $70M.
  expect form_notice(tab)
    == "In this flood $60M reaches Northgate Re, and Meridian Re would owe $15M of it."
}

test "the preview of a change leaves out the old terms, and the pair's other contracts" {
  tab = open_tab("/")
  begin_contract(tab, "Harbor Home", "Northgate Re")
  tab.type("Percentage", "50")
  tab.click("Save")
  inspect(tab, "Harbor Home")
  tab.click("Edit: Slice from $30M to $130M, with Northgate Re")
  tab.type("To", "70m")
  expect form_notice(tab)
    == "In this flood $100M reaches Harbor Home, and Northgate Re would owe $40M of it."
}

test "circular cover is refused, and the circle is named" {
  tab = open_tab("/")
  begin_contract(tab, "Alpine Retro", "Riverside Mutual")
  tab.type("Percentage", "10")
  tab.click("Save")
  expect form_notice(tab)
    == "That's circular cover: Riverside Mutual covers Alpine Retro, which covers Meridian Re, which covers Riverside Mutual."
  tab.type("Who sells it", "Alpine Retro")
  tab.click("Save")
  expect form_notice(tab) == "That's circular cover: Alpine Retro can't cover itself."
  tab.press("escape")
  expect tab.count(css(".stream")) == 11 and tab.is_disabled("Undo")
}

test "a dollar can't be covered twice" {
  tab = open_tab("/")
  begin_contract(tab, "Levee & County", "Atlas Fund")
  tab.type("Percentage", "40.01")
  tab.click("Save")
  expect form_notice(tab)
    == "Levee & County would have more than 100% cover in step 2: 100.01% from $0."
  enter_slice(tab, "150m", "300m")
  tab.click("Save")
  expect form_notice(tab)
    == "Levee & County would have more than 100% cover in step 1: 200% from $150M."
  tab.type("From", "200m")
  tab.click("Save")
  expect tab.count(css(".stream")) == 12
}

test "a half-filled form says what it lacks, and keeps what it has" {
  tab = open_tab("/")
  inspect(tab, "Harbor Home")
  tab.click("Buy cover")
  expect tab.count(css("form [role=alert]")) == 0
  tab.click("Save")
  expect tab.texts(css("form [role=alert]")) == ["Choose who sells the cover."]
  tab.type("Who sells it", "Atlas Fund")
  expect form_notice(tab).starts_with("Give a percentage")
  tab.type("Percentage", "5")
  tab.type("Limit (optional)", "none")
  expect form_notice(tab).starts_with("Give the limit")
  enter_slice(tab, "5m", "5m")
  expect form_notice(tab) == "The slice has to end above where it starts."
  tab.click("A percentage")
  expect tab.value("Percentage") == "5"
  tab.click("Cancel")
  tab.click("Sell cover")
  expect form_notice(tab) == "Choose who buys the cover." and tab.value("Percentage") == ""
}

test "a slice can be changed without overlapping its old self, and removed" {
  tab = open_tab("/")
  inspect(tab, "Harbor Home")
  tab.click("Edit: Slice from $30M to $130M, with Northgate Re")
  tab.type("To", "80m")
  tab.click("Save")
  expect figures(tab) == ["$100,000,000.00", "$50,000,000.00", "$50,000,000.00"]
  tab.click("Edit: Slice from $30M to $80M, with Northgate Re")
  tab.click("Remove")
  expect figures(tab) == ["$100,000,000.00", "$0.00", "$100,000,000.00"]
}

// Begins a contract between Cedant and a new company.
fn begin_purchase(tab: BrowserTab, seller: Str) {
  add_company(tab, seller)
  begin_contract(tab, "Cedant", seller)
}

fn kept_after_saving(tab: BrowserTab) -> List<Text> {
  tab.click("Save")
  tab.click("Back to the overview")
  resting(tab)
}

test "two reinsurers share a layer" {
  tab = open_tab("/")
  store_program(tab, 120 * million, shared_layer[..1])
  begin_purchase(tab, "Follow")
  enter_slice(tab, "50m", "150m")
  tab.type("Share (optional)", "35")
  expect form_notice(tab)
    == "In this flood $120M reaches Cedant, and Follow would owe $24.5M of it."
  expect kept_after_saving(tab)[..3]
    == ["Cedant $53,500,000.00", "Lead $42,000,000.00", "Follow $24,500,000.00"]
  enter_flood(tab, "300m")
  expect resting(tab)[..3]
    == ["Cedant $205,000,000.00", "Lead $60,000,000.00", "Follow $35,000,000.00"]
}

test "a third contract can't take a shared layer past 100%" {
  tab = open_tab("/")
  store_program(tab, 120 * million, shared_layer)
  begin_purchase(tab, "Third")
  enter_slice(tab, "100m", "200m")
  tab.type("Share (optional)", "10%")
  tab.click("Save")
  expect form_notice(tab) == "Cedant would have more than 100% cover in step 1: 105% from $100M."
  tab.click("A percentage")
  tab.type("Percentage", "6")
  tab.type("Limit (optional)", "1m")
  tab.type("Step (optional)", "1")
  tab.click("Save")
  expect form_notice(tab) == "Cedant would have more than 100% cover in step 1: 101% from $50M."
  expect tab.count(css(".stream")) == 3
}

test "a third contract may fill a shared layer, or sit on top of it" {
  tab = open_tab("/")
  store_program(tab, 120 * million, shared_layer)
  begin_purchase(tab, "Third")
  (from, rate, owed) = each(("100m", "5", "$1,000,000.00"), ("150m", "", "$0.00"))
  enter_slice(tab, from, "200m")
  tab.type("Share (optional)", rate)
  expect kept_after_saving(tab).has("Third {owed}")
}

test "the odd cent of a shared layer goes on to the next step" {
  tab = open_tab("/")
  store_program(tab, 100, [])
  for (seller, rate) in [("A", "33.33"), ("B", "33.33"), ("C", "33.34")] {
    begin_purchase(tab, seller)
    enter_slice(tab, "0", "10")
    tab.type("Share (optional)", rate)
    expect kept_after_saving(tab).has("{seller} $0.33")
  }

  expect resting(tab).has("Cedant $0.01")
  begin_purchase(tab, "D")
  tab.type("Percentage", "100")
  expect kept_after_saving(tab).has("D $0.01") and resting(tab).has("Cedant $0.00")
}

test "a share or a step that's out of range isn't saved" {
  tab = open_tab("/")
  begin_contract(tab, "Harbor Home", "Atlas Fund")
  enter_slice(tab, "0", "1m")
  for typed in ["0", "10", "1.5", "-1", "first"] {
    tab.type("Step (optional)", typed)
    tab.click("Save")
    expect form_notice(tab) == "Give the step as a whole number from 1 to 9, or leave it blank."
  }

  tab.type("Step (optional)", " 9 ")
  for typed in ["0", "100.01", "0.001", "half"] {
    tab.type("Share (optional)", typed)
    tab.click("Save")
    expect form_notice(tab) == "Give a share from 0.01 to 100, with up to two decimals."
  }

  expect tab.is_disabled("Undo")
  tab.type("Share (optional)", "0.01")
  tab.click("Save")
  expect resting(tab)[0] == "Atlas Fund $160,000,100.00"
}
