import json
import test_tabs { BrowserTab, css, open_tab, role }
import ./examples
import ./testing/driving { add_company, begin_contract, enter_flood, start_from }
import ./testing/reading { resting, total_kept }
import ./testing/storing { scenario_key, small_town, store_text, stored_text }

with test_tabs

test "the flood and its failures outlast a reload" {
  tab = open_tab("/")
  tab.click("What if it can't pay?")
  enter_flood(tab, "750m")
  tab.reload()
  expect tab.value("Flood loss") == "$750,000,000"
  expect tab.texts(css(".tank.failed .name")) == ["Atlas Fund"]
}

test "what an earlier version saved is read, and saved again in the same form" {
  text =
    `{"flood":500,"scale":900,"companies":[{"id":0,"name":"P"},{"id":1,"name":"A","capital":3}],`
      + `"contracts":[{"id":7,"buyer":0,"seller":1,"terms":{"kind":"slice","from":1,"to":4}},`
      + `{"id":8,"buyer":0,"seller":1,"terms":{"kind":"share","rate":50,"limit":2}}],"failed":[1]}`
  tab = open_tab("/")
  tab.store(:local, scenario_key, text)
  tab.reload()
  enter_flood(tab, "6")
  expect stored_text(tab) == text.replace("500", "600")
  expect tab.stored(:local, scenario_key) == text
  tab.reload()
  expect tab.value("Flood loss") == "$6"
}

test "what an earlier version left unreadable is reported until her first change, and kept" {
  tab = open_tab("/")
  tab.store(:local, scenario_key, "Dear diary")
  tab.reload()
  expect tab.has_text(role(:alert), "couldn't be read")
  enter_flood(tab, "600m")
  expect tab.count(css(".masthead .alert")) == 0
    and tab.stored(:local, scenario_key) == "Dear diary"
}

test "what a later version saved is still read" {
  tab = open_tab("/")
  store_text(tab, small_town.replace(`"flood"`, `"river":"Avon","flood"`))
  expect resting(tab) == ["Town $7.00"]
}

test "changes are undone and redone, by button or by key" {
  tab = open_tab("/")
  expect tab.is_disabled("Undo") and tab.is_disabled("Redo")
  enter_flood(tab, "600m")
  tab.click("Let it fail")
  tab.press("ctrl+z")
  expect tab.count(css(".tank.failed")) == 0
  tab.click("Undo")
  expect tab.value("Flood loss") == "$500,000,000" and tab.is_disabled("Undo")
  tab.click("Redo")
  tab.press("ctrl+shift+z")
  expect tab.value("Flood loss") == "$600,000,000" and tab.count(css(".tank.failed")) == 1
}

test "just the last 200 changes can be undone" {
  set_time_limit(120s)
  tab = open_tab("/")
  start_from(tab, "An empty market")
  for dollars in 1000..=1200 { enter_flood(tab, "{dollars}") }
  for _ in 0..200 { tab.click("Undo") }
  expect tab.value("Flood loss") == "$1,000" and tab.is_disabled("Undo")
}

test "each drag of the slider is one step" {
  tab = open_tab("/")
  width = tab.bounding_box("Size of the flood").width
  for end in [width - 1.0, 1.0] {
    tab.point_at("Size of the flood", width / 3.0, 8.0)
    tab.pointer_down()
    tab.point_at("Size of the flood", end, 8.0)
    tab.pointer_up()
  }

  expect tab.value("Flood loss") == "$0"
  for flood in ["$1,000,000,000", "$500,000,000"] {
    tab.click("Undo")
    expect tab.value("Flood loss") == flood
  }
}

test "a replaced market can still be brought back after sweeping the slider with a held key" {
  set_time_limit(120s)
  tab = open_tab("/")
  start_from(tab, "An empty market")
  tab.focus("Size of the flood")
  for key in ["left", "right"] { hold(tab, key, 100) }
  for _ in 0..3 { tab.click("Undo") }
  expect tab.count(css(".tank")) == 8
}

fn hold(tab: BrowserTab, key: Str, steps: Int) {
  tab.key_down(key)
  for _ in 1..steps { tab.key_repeat(key) }
  tab.key_up(key)
}

type Gesture = key_press | held_key | drag | drag_and_return

fn Gesture.make(self, tab: BrowserTab) {
  slider = "Size of the flood"
  width = tab.bounding_box(slider).width
  thumb = 8.0 + (width - 16.0) * (tab.value(slider).to_float() else panic("it's a number")) / 200.0
  tab.focus(slider)
  match self {
    :key_press => tab.press("right")
    :held_key => hold(tab, "right", 3)
    :drag | :drag_and_return => {
      tab.point_at(slider, thumb, 8.0)
      tab.pointer_down()
      tab.point_at(slider, thumb + 50.0, 8.0)
      if self == :drag_and_return { tab.point_at(slider, thumb, 8.0) }
      tab.pointer_up()
    }
  }
}

test "however the slider is moved, each gesture is one step" {
  tab = open_tab("/")
  enter_flood(tab, "501m")
  each(Gesture.all).make(tab)
  between = tab.value("Flood loss")
  each(Gesture.all).make(tab)
  for flood in [between, "$501,000,000"] {
    tab.click("Undo")
    expect tab.value("Flood loss") == flood
  }
}

test "two tabs share the scenario, and neither can undo the other's work" {
  (first, second) = (open_tab("/"), open_tab("/"))
  enter_flood(first, "600m")
  second.click("Let it fail")
  expect second.value("Flood loss") == "$600,000,000"
  expect first.count(css(".tank.failed")) == 1 and first.is_disabled("Undo")
}

test "a tab that missed another's change doesn't overwrite it" {
  tab = open_tab("/")
  enter_flood(tab, "400m")
  text = stored_text(tab) else panic("the flood was saved")
  store_text(tab, text.replace("Atlas Fund", "Titan"), is_heard: false)
  if each(true, false) { enter_flood(tab, "500m") } else { tab.type("Size of the flood", "100") }
  tab.reload()
  expect resting(tab)[0] == "Titan $160,000,000.00"
}

test "a tab that missed another's change can't undo or redo over it" {
  tab = open_tab("/")
  for flood in ["400m", "300m"] { enter_flood(tab, flood) }
  tab.click("Undo")
  store_text(tab, small_town, is_heard: false)
  tab.click(each("Undo", "Redo"))
  tab.reload()
  expect resting(tab) == ["Town $7.00"]
}

test "failing a company that another tab has just removed doesn't spoil what's saved" {
  tab = open_tab("/")
  store_text(tab, small_town, is_heard: false)
  tab.click("Atlas Fund has failed")
  expect resting(tab) == ["Town $7.00"]
  tab.reload()
  expect resting(tab) == ["Town $7.00"]
}

test "a tab that missed a change of market doesn't act on a company that she didn't choose" {
  tab = open_tab("/")
  tower = json.encode(examples.Example.tower.checked().scenario)
  store_text(tab, tower, is_heard: false)
  if each(true, false) {
    tab.click("Harbor Home has failed")
  } else {
    begin_contract(tab, "Harbor Home", "Northgate Re")
    tab.type("Percentage", "5")
    tab.click("Save")
  }

  expect tab.count(css(".tank.failed")) == 0 and tab.count(css(".stream")) == 5
}

test "a saved scenario that breaks the rules isn't used" {
  tab = open_tab("/")
  store_text(tab, `{"flood":1,"scale":9,"companies":[]}`)
  tab.reload()
  expect tab.has_text(role(:alert), "couldn't be read")
  expect total_kept(tab) == "$500,000,000.00"

  // The next save sets it aside, and doesn't erase it.
  enter_flood(tab, "600m")
  expect tab.stored(:unsent, "{scenario_key}.unread") == `{"flood":1,"scale":9,"companies":[]}`
}

test "the page still works when nothing can be saved" {
  tab = open_tab("/")
  tab.set_storage_full(true)
  enter_flood(tab, "600m")
  expect total_kept(tab) == "$600,000,000.00"
}

test "she's still told that her work isn't saved, after dismissing the first notice" {
  tab = open_tab("/")
  tab.set_storage_full(true)
  enter_flood(tab, "600m")
  tab.click("Dismiss")
  add_company(tab, "Delta Re")
  expect tab.has_text(css("body"), "couldn't be saved")
}

test "the page warns just while what it shows isn't what's saved" {
  tab = open_tab("/")
  for dollars in 1..=3 {
    tab.set_storage_full(each(false, true))
    enter_flood(tab, "{dollars}")
    tab.click("Download")
    is_saved = stored_text(tab) == tab.downloads().last()?.text()
    expect tab.has_text(css(".masthead"), "couldn't be saved") == not is_saved
  }
}
