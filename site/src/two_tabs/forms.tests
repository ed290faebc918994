// A form that's open while another tab makes a change. elsewhere.tests lists the clashes.
import json
import test_tabs { BrowserTab, css, open_tab }
import ../rules/checked { Checked }
import ../rules/market { Company }
import ../testing/driving {
  add_company, begin_contract, choose_file, enter_flood, inspect, start_from,
}
import ../testing/reading { figures, form_notice, resting }
import ../testing/storing {
  shared_layer, store_program, store_scenario, store_text, stored_scenario, stored_text,
}
import ./elsewhere { Elsewhere }

with test_tabs

const outdated = "This has been changed in another tab. Cancel, and open it again."

type Edit =
  | add_company
  | change_company
  | remove_company
  | add_contract
  | change_contract
  | remove_contract

// Fills in the form, and returns the button that's left to press.
fn Edit.begin(self, tab: BrowserTab) -> Text {
  inspect(tab, "Harbor Home")
  match self {
    :add_company => tab.click("Add company")
    :change_company | :remove_company => tab.click("Edit Harbor Home")
    :add_contract => begin_contract(tab, "Harbor Home", "Northgate Re")
    else => tab.click("Edit: Slice from $30M to $130M, with Northgate Re")
  }

  (field, typed, button) = match self {
    :add_company | :change_company => ("Name", "Hers", "Save")
    :remove_company => ("Name", "", "Remove")
    :add_contract => ("Percentage", "5", "Save")
    :change_contract => ("To", "80m", "Save")
    :remove_contract => ("To", "", "Remove")
  }

  tab.type(field, typed)
  button
}

test "a form either saves and closes, or changes nothing and says why" {
  tab = open_tab("/")
  button = each(Edit.all).begin(tab)
  (elsewhere, is_heard) = (each(Elsewhere.all), each(true, false))
  store_text(tab, elsewhere.saved(), is_heard: is_heard)
  tab.click(button)
  is_refused = stored_text(tab) == elsewhere.saved()
  if is_refused {
    expect tab.count(css("form [role=alert]")) == 1
  } else {
    expect tab.count(css("form")) == 0
  }

  // It never edits a market that she hasn't been shown.
  if not is_heard { expect is_refused == (elsewhere != :new_flood) }

  // A contract is only saved between the companies that she named.
  market = Checked.of(stored_scenario(tab)).market
  theirs = Checked.read(elsewhere.saved()).market.contracts
  for hers in market.contracts.filter(it => not theirs.has(it)) {
    expect market.name(hers.buyer) == "Harbor Home" and market.name(hers.seller) == "Northgate Re"
  }
}

// A company's form.

test "a form can't touch a company that another tab has changed since" {
  (first, second) = (open_tab("/"), open_tab("/"))
  for tab in [first, second] {
    inspect(tab, "Atlas Fund")
    tab.click("Edit Atlas Fund")
  }

  second.type("Name", "Titan")
  second.click("Save")
  first.click(each("Save", "Remove"))
  expect first.has_text(css("form .alert"), "another tab")
  expect first.texts(css("[data-company='7'] .name")) == ["Titan"]
}

test "a tab that missed another's new company says so, and then keeps both" {
  tab = open_tab("/")
  add_company(tab, "Delta Re")
  with_delta = stored_text(tab) else panic("the company was saved")
  tab.click("Undo")
  store_text(tab, with_delta, is_heard: false)
  add_company(tab, "Estuary Re")
  expect tab.texts(css("form .alert"))
    == ["Another tab has just changed this market. Check, and try again."]
  tab.click("Save")
  expect tab.texts(css(":is([data-company='8'], [data-company='9']) .name"))
    == ["Delta Re", "Estuary Re"]
}

// A contract's form.

test "two tabs can't each add half of a circle" {
  (first, second) = (open_tab("/"), open_tab("/"))
  begin_contract(first, "Meridian Re", "Northgate Re")
  begin_contract(second, "Northgate Re", "Meridian Re")
  for tab in [first, second] { tab.type("Percentage", "10") }
  for tab in [first, second] { tab.click("Save") }
  expect form_notice(second).starts_with("That's circular cover")
  expect first.count(css(".stream")) == 12
}

test "a form can't touch a contract that another tab has changed since" {
  (first, second) = (open_tab("/"), open_tab("/"))
  for tab in [first, second] {
    inspect(tab, "Harbor Home")
    tab.click("Edit: Slice from $30M to $130M, with Northgate Re")
  }

  second.type("To", "80m")
  second.click("Save")
  first.click(each("Save", "Remove"))
  expect form_notice(first) == outdated
  expect figures(second) == ["$100,000,000.00", "$50,000,000.00", "$50,000,000.00"]
}

test "a tab that missed another's new contract says so, and then keeps both" {
  tab = open_tab("/")
  begin_contract(tab, "Harbor Home", "Atlas Fund")
  tab.type("Percentage", "5")
  tab.click("Save")
  with_atlas = stored_text(tab) else panic("the contract was saved")
  tab.click("Undo")
  store_text(tab, with_atlas, is_heard: false)
  begin_contract(tab, "Harbor Home", "Alpine Retro")
  tab.type("Percentage", "5")
  tab.click("Save")
  expect form_notice(tab) == "Another tab has just changed this market. Check, and try again."
  tab.type("Percentage", "10")
  expect form_notice(tab).ends_with("Alpine Retro would owe $3M of it.")
  tab.click("Save")
  expect tab.count(css(".stream")) == 13
}

test "a half-filled form says why its contract wasn't removed" {
  (first, second) = (open_tab("/"), open_tab("/"))
  for tab in [first, second] {
    inspect(tab, "Harbor Home")
    tab.click("Edit: Slice from $30M to $130M, with Northgate Re")
  }

  second.type("To", "80m")
  second.click("Save")
  first.type("To", "")
  first.click("Remove")
  expect form_notice(first) == outdated
}

test "the companies that she chose don't turn into others when another tab opens a new market" {
  (first, second) = (open_tab("/"), open_tab("/"))
  begin_contract(first, "Harbor Home", "Northgate Re")
  first.type("Percentage", "5")
  start_from(second, "A tower of slices")
  first.click("Save")
  expect second.count(css(".stream")) == 5
  expect form_notice(first) == "Choose who buys the cover." and first.value("Percentage") == "5"
  expect first.value("Who buys the cover") == "" and first.value("Who sells it") == ""
}

// Its one contract has the same id, parties' ids and terms as Prudent Mutual's.
const lookalike_file = `{"flood":50000000000,"scale":100000000000,`
  + `"companies":[{"id":0,"name":"Policyholders"},{"id":1,"name":"Mine"}],`
  + `"contracts":[{"id":0,"buyer":0,"seller":1,"terms":{"kind":"share","rate":10000}}]}`

fn open_prudents_contract() -> BrowserTab {
  tab = open_tab("/")
  start_from(tab, "All eggs in one basket")
  inspect(tab, "Prudent Mutual")
  tab.click("Edit: 100% of the loss, with Policyholders")
  tab
}

test "a form that was left open can't remove or change another market's contract" {
  (tab, other) = (open_prudents_contract(), open_tab("/"))
  choose_file(other, lookalike_file)
  tab.click("Remove")
  expect tab.texts(css("form [role=alert]")) == [outdated]
  tab.type("Who sells it", "Mine")
  tab.type("Percentage", "50%")
  tab.click("Save")
  expect tab.texts(css("form [role=alert]")) == [outdated]
  for it in [tab, other] {
    expect it.texts(css("[data-company='1'] p")) == ["Mine", "keeps $500M of $500M"]
  }
}

test "another tab's flood doesn't stop Remove" {
  (tab, other) = (open_prudents_contract(), open_tab("/"))
  enter_flood(other, "600m")
  tab.click("Remove")
  expect tab.count(css("form")) == 0 and resting(other)[0] == "Policyholders $600,000,000.00"
}

test "a contract's form is refused just when its buyer or seller has another name" {
  tab = open_tab("/")
  store_program(tab, 0, shared_layer)
  inspect(tab, "Cedant")
  tab.click("Edit: 60% of the slice from $50M to $150M, with Lead")

  // The contract is between companies 1 and 2, and every contract stays just as it is.
  var theirs = stored_scenario(tab)
  (buyer, seller, bystander) = each(
    ("Theirs", "Lead", "Follow"),
    ("Cedant", "Theirs", "Follow"),
    ("Lead", "Cedant", "Follow"),
    ("Cedant", "Follow", "Lead"),
    ("Cedant", "Lead", "Theirs"),
  )
  for at, name in [buyer, seller, bystander] {
    theirs.companies[at + 1] = Company { id: at + 1, name, capital: 5 }
  }

  is_heard = each(true, false)
  store_scenario(tab, theirs, is_heard: is_heard)
  tab.type("To", "160m")
  button = each("Remove", "Save")
  tab.click(button)

  // A tab that slept has now caught up, and may try again.
  is_renamed = (buyer, seller) != ("Cedant", "Lead")
  if not is_heard and not is_renamed { tab.click(button) }
  expect tab.texts(css("form [role=alert]")) == if is_renamed { [outdated] } else { [] }
  expect (stored_text(tab) == json.encode(theirs)) == is_renamed
}

// The form for a handover.

test "a handover moves only the book that she was shown, and keeps another tab's work" {
  tab = open_tab("/")
  inspect(tab, "Harbor Home")
  tab.click("Hand over its book")
  tab.type("Who takes over", "Meridian Re")
  (elsewhere, is_heard) = (each(Elsewhere.all), each(true, false))
  store_text(tab, elsewhere.saved(), is_heard: is_heard)
  tab.click("Hand over")

  is_harbor_gone = elsewhere is :harbor_removed | :harbor_replaced | :new_market
  is_refused = is_harbor_gone or (not is_heard and elsewhere != :new_flood)
  expect tab.count(css("form [role=alert]")) == if is_refused { 1 } else { 0 }
  theirs = elsewhere.saved()
  expect stored_text(tab)
    == if is_refused { theirs } else { theirs.replace(`"seller":3`, `"seller":4`) }
}

test "two tabs can't both hand over the same book" {
  (first, second) = (open_tab("/"), open_tab("/"))
  for (tab, successor) in [(first, "Meridian Re"), (second, "Atlas Fund")] {
    inspect(tab, "Northgate Re")
    tab.click("Hand over its book")
    tab.type("Who takes over", successor)
  }

  first.click("Hand over")
  saved = stored_text(first)
  second.click("Hand over")
  expect second.texts(css("form .alert")) == [outdated]
  expect stored_text(second) == saved
}

test "a book doesn't go to a company that has taken the place of her choice" {
  tab = open_tab("/")
  inspect(tab, "Riverside Mutual")
  tab.click("Hand over its book")
  tab.type("Who takes over", "Harbor Home")
  theirs = Elsewhere.harbor_replaced.saved()
  store_text(tab, theirs, is_heard: each(true, false))
  tab.click("Hand over")
  expect tab.value("Who takes over") == "" and tab.count(css("form [role=alert]")) == 1
  expect stored_text(tab) == theirs
}
