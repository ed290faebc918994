// The controls outside any form, just after another tab's change. See elsewhere.tests for a list.
import json
import test_tabs { css, open_tab }
import ../examples
import ../testing/controls { Control }
import ../testing/driving {
  begin_contract, choose_file, enter_flood, inspect, open_program, open_touch_screen, start_from,
}
import ../testing/reading { resting }
import ../testing/storing { quota_and_layer, shared_layer, small_town, store_text, stored_text }
import ./elsewhere { Elsewhere, open_tab_with_mine }

with test_tabs

// The flood, Undo and Redo.

test "two tabs share the scenario, and neither can undo the other's work" {
  (first, second) = (open_tab("/"), open_tab("/"))
  enter_flood(first, "600m")
  second.click("Let it fail")
  expect second.value("Flood loss") == "$600,000,000"
  expect first.count(css(".tank.failed")) == 1 and first.is_disabled("Undo")
}

test "a tab that missed another's change doesn't overwrite it" {
  tab = open_tab("/")
  enter_flood(tab, "400m")
  text = stored_text(tab) else panic("the flood was saved")
  store_text(tab, text.replace("Atlas Fund", "Titan"), is_heard: false)
  if each(true, false) { enter_flood(tab, "500m") } else { tab.type("Size of the flood", "100") }
  tab.reload()
  expect resting(tab)[0] == "Titan $160,000,000.00"
}

test "a tab that missed another's change can't undo or redo over it" {
  tab = open_tab("/")
  for flood in ["400m", "300m"] { enter_flood(tab, flood) }
  tab.click("Undo")
  store_text(tab, small_town, is_heard: false)
  tab.click(each("Undo", "Redo"))
  tab.reload()
  expect resting(tab) == ["Town $7.00"]
}

test "a typed flood doesn't let a press through to a market that she wasn't shown" {
  tab = open_touch_screen()
  target = each(Control.offer, Control.switch, Control.row, Control.later).reach(tab)
  tab.type("Flood loss", "90m")

  // It has the same ids, and they're other companies.
  theirs = json.encode(examples.river_valley()).replace(`"name":"`, `"name":"New `)
  store_text(tab, theirs, is_heard: false)
  tab.click(target)
  expect stored_text(tab) == theirs.replace("50000000000", "9000000000")
  expect tab.has_text(css(".toasts"), "Another tab has just changed this market.")
}

// Marks of failure.

test "a mark is changed only in the market that she was shown" {
  tab = open_tab("/")
  tab.click("Harbor Home has failed")
  control = each(
    "Mark as failed",
    "Harbor Home has failed",
    "Restore Harbor Home",
    "Restore all",
    "Let it fail",
  )
  if control == "Let it fail" { tab.click("Atlas Fund has failed") }
  inspect(tab, "Meridian Re")

  elsewhere = each(Elsewhere.all)
  theirs = elsewhere.saved().replace(`"failed":[]`, `"failed":[1]`)
  store_text(tab, theirs, is_heard: false)
  tab.click(control)
  is_refused = tab.has_text(css("body"), "Another tab has just changed this market.")
  expect is_refused == (elsewhere != :new_flood)
  if is_refused { expect stored_text(tab) == theirs }
}

test "failing a company that another tab has just removed doesn't spoil what's saved" {
  tab = open_tab("/")
  store_text(tab, small_town, is_heard: false)
  tab.click("Atlas Fund has failed")
  expect resting(tab) == ["Town $7.00"]
  tab.reload()
  expect resting(tab) == ["Town $7.00"]
}

test "a tab that missed a change of market doesn't act on a company that she didn't choose" {
  tab = open_tab("/")
  tower = json.encode(examples.Example.tower.checked().scenario)
  store_text(tab, tower, is_heard: false)
  if each(true, false) {
    tab.click("Harbor Home has failed")
  } else {
    begin_contract(tab, "Harbor Home", "Northgate Re")
    tab.type("Percentage", "5")
    tab.click("Save")
  }

  expect tab.count(css(".tank.failed")) == 0 and tab.count(css(".stream")) == 5
}

// A program.

test "a program goes when its buyer is removed" {
  tab = open_program(120, shared_layer)
  store_text(tab, small_town)
  expect tab.count(css(".program")) == 0 and tab.count(css(".tank")) == 1
}

test "a tab that missed another's swap doesn't swap it back" {
  tab = open_program(200, quota_and_layer)
  tab.click("Move step 2 earlier")
  swapped = stored_text(tab) else panic("the swap was saved")
  tab.click("Undo")
  store_text(tab, swapped, is_heard: false)
  tab.click("Move step 2 earlier")
  expect tab.has_text(css(".toasts"), "Another tab has just changed this market.")
  expect stored_text(tab) == swapped
}

// "Start from" and Open.

test "a tab that missed her work in another still asks before replacing it" {
  tab = open_tab("/")
  her_work = json.encode(examples.river_valley()).replace("Atlas Fund", "Titan")
  store_text(tab, her_work, is_heard: false)
  if each(true, false) {
    start_from(tab, "An empty market")
  } else {
    choose_file(tab, json.encode(examples.river_valley()))
  }

  expect stored_text(tab) == her_work
  tab.click("Cancel")
  tab.click("Download")
  expect tab.downloads()[0].text() == her_work
}

test "a yes doesn't replace a market that was saved, unseen, after the question" {
  tab = open_tab_with_mine()
  start_from(tab, "A tower of slices")
  theirs = json.encode(examples.river_valley()).replace("Atlas Fund", "Titan")
  store_text(tab, theirs, is_heard: false)
  tab.click("Replace")
  expect stored_text(tab) == theirs
}
