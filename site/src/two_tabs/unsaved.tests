// A tab that couldn't save, beside one that could. elsewhere.tests lists the clashes.
import json
import random
import test_tabs { BrowserTab, becomes_true, css, open_tab, wait }
import ../examples
import ../rules/checked { Checked }
import ../rules/money
import ../rules/scenario { Scenario }
import ../testing/driving { add_company, choose_file, enter_flood, start_from }
import ../testing/reading { resting }
import ../testing/storing { store_text, stored_scenario, stored_text }
import ./elsewhere { open_tab_with_mine }

with test_tabs

// It has Atlas Fund marked as failed, and there's room in the storage again.
fn open_unsaved_tab() -> BrowserTab {
  tab = open_tab("/")
  tab.set_storage_full(true)
  tab.click("What if it can't pay?")
  tab.set_storage_full(false)
  tab
}

const resting_with_mine: List<Text> = ["Policyholders $500,000,000.00", "Mine $0.00"]

fn decline(tab: BrowserTab) {
  if tab.is_visible("Cancel") { tab.click("Cancel") }
}

fn download(tab: BrowserTab) -> Text {
  earlier = tab.downloads().size
  tab.click("Download")
  expect becomes_true(5s, () => tab.downloads().size > earlier)
  tab.downloads()[earlier].text()
}

test "a tab that couldn't save keeps its own market, and another tab's stays saved" {
  tab = open_unsaved_tab()
  _ = open_tab_with_mine()
  attempt = each("flood", "slider", "example", "file", "undo")
  match attempt {
    "flood" => enter_flood(tab, "600m")
    "slider" => tab.type("Size of the flood", "120")
    "example" => start_from(tab, "A tower of slices")
    "file" => choose_file(tab, json.encode(examples.river_valley()))
    else => tab.click("Undo")
  }

  decline(tab)
  expect resting(open_tab("/")) == resting_with_mine
  if attempt == "undo" { tab.click("Redo") }
  hers = Checked.read(download(tab))
  expect hers.scenario.failed.map(id => hers.market.name(id)) == ["Atlas Fund"]
}

test "with no other tab, the next change is saved without a question" {
  tab = open_unsaved_tab()
  enter_flood(tab, "600m")
  expect tab.count(css("dialog, .masthead .alert")) == 0
  tab.reload()
  expect tab.value("Flood loss") == "$600,000,000"
  expect tab.texts(css(".tank.failed .name")) == ["Atlas Fund"]
}

test "she's told of the other tab's save at once, and it's only replaced if she agrees" {
  tab = open_unsaved_tab()
  other = open_tab_with_mine()
  expect tab.has_text(css(".masthead"), "another tab has saved since")
  enter_flood(tab, "600m")
  tab.click("Save this one instead")
  tab.click("Cancel")
  expect in_storage(tab) == ("$500,000,000", 2)

  tab.click("Save this one instead")
  tab.click("Replace")
  expect tab.count(css(".masthead .alert")) == 0 and on_screen(other) == ("$600,000,000", 8)
  expect other.texts(css(".tank.failed .name")) == ["Atlas Fund"]
  enter_flood(other, "700m")
  expect on_screen(tab) == ("$700,000,000", 8)
}

test "a yes only replaces the save that she was asked about" {
  tab = open_unsaved_tab()
  other = open_tab_with_mine()
  tab.click("Save this one instead")
  add_company(other, "Later")
  tab.click("Replace")
  expect in_storage(tab) == ("$500,000,000", 3) and on_screen(tab) == ("$500,000,000", 8)
  expect tab.has_text(css(".toasts"), "Another tab has just changed this market.")
}

// She has agreed to replace the other tab's save, but there was no room. Now there is.
fn fail_to_replace() -> (BrowserTab, BrowserTab) {
  (tab, other) = (open_unsaved_tab(), open_tab_with_mine())
  tab.set_storage_full(true)
  tab.click("Save this one instead")
  tab.click("Replace")
  tab.set_storage_full(false)
  (tab, other)
}

test "a yes that found no room still holds for the next change" {
  (tab, _) = fail_to_replace()
  expect resting(open_tab("/")) == resting_with_mine
  expect tab.texts(css(".masthead .alert"))
    == ["Your latest changes couldn't be saved in this browser. Download them before you leave."]
  enter_flood(tab, "600m")
  expect tab.count(css("dialog, .masthead .alert")) == 0 and in_storage(tab) == ("$600,000,000", 8)
}

test "a yes that found no room doesn't hold once the other tab has saved again" {
  (tab, other) = fail_to_replace()
  enter_flood(other, "700m")
  enter_flood(tab, "600m")
  expect resting(open_tab("/")) == ["Policyholders $700,000,000.00", "Mine $0.00"]
  expect tab.is_visible("Save this one instead")
}

test "replacing this tab's market, or leaving it, doesn't replace the other's" {
  tab = open_unsaved_tab()
  _ = open_tab_with_mine()
  start_from(tab, "A tower of slices")
  tab.click("Replace")
  expect on_screen(tab) == ("$450,000,000", 6)
  tab.hide()
  wait(1m)
  tab.show()
  tab.reload()
  expect resting(tab) == resting_with_mine and tab.count(css(".masthead .alert")) == 0
}

type Change = type_flood | slide | add | start | open | undo | redo

// `turn` makes each change unlike any before it. She agrees to nothing.
fn Change.make(self, tab: BrowserTab, turn: Int) {
  match self {
    :type_flood => enter_flood(tab, "{600 + turn}m")
    :slide => tab.type("Size of the flood", "{10 + turn}")
    :add => add_company(tab, "Company {turn}")
    :start => start_from(tab, "An empty market")
    :open => choose_file(tab, json.encode(Scenario { ..examples.river_valley(), flood: turn }))
    :undo => if tab.is_enabled("Undo") { tab.click("Undo") }
    :redo => if tab.is_enabled("Redo") { tab.click("Redo") }
  }

  decline(tab)
}

// The flood and the number of companies are enough to tell these tests' scenarios apart.
fn on_screen(tab: BrowserTab) -> (Text, Int) { (tab.value("Flood loss"), tab.count(css(".tank"))) }

fn in_storage(tab: BrowserTab) -> (Text, Int) {
  saved = stored_scenario(tab)
  (money.plain(saved.flood), saved.companies.size)
}

test "no tab saves over what it hasn't shown, or loses what it couldn't save" {
  set_time_limit(120s)
  var dice = random.new(each(0..10))
  tabs = [open_tab("/"), open_tab("/")]
  start_from(tabs[0], "An empty market")
  var shown = Set<(Int, (Text, Int))>()
  for turn in 0..12 {
    at = dice.below(2)
    (tab, other) = (tabs[at], tabs[1 - at])
    (saved, others) = (in_storage(tab), on_screen(other))
    shown.add((at, on_screen(tab)))

    tab.set_storage_full(dice.below(3) == 0)
    Change.all[dice.below(Change.all.size)].make(tab, turn)
    tab.set_storage_full(false)

    expect in_storage(tab) == saved or shown.has((at, saved))
    if others != saved { expect on_screen(other) == others }
    expect on_screen(tab) == in_storage(tab) or tab.has_text(css(".masthead"), "couldn't be saved")
  }
}

test "no change undoes what another tab saved while this one slept, even a mark on an example" {
  tab = open_tab("/")
  tab.set_storage_full(each(false, true))
  for flood in ["400m", "300m"] { enter_flood(tab, flood) }
  tab.click("Undo")
  tab.set_storage_full(false)

  theirs = json.encode(Scenario { ..examples.river_valley(), failed: [3] })
  store_text(tab, theirs, is_heard: false)
  each(Change.all).make(tab, 0)
  expect stored_text(tab)?.contains(`"failed":[3]`) == true
}
