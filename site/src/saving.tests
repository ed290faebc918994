// Saving in one tab. two_tabs/ has the tests of more.
import test_tabs { css, open_tab, role }
import ./testing/driving { add_company, enter_flood }
import ./testing/reading { resting, total_kept }
import ./testing/storing { scenario_key, small_town, store_text, stored_text }

with test_tabs

test "the flood and its failures outlast a reload" {
  tab = open_tab("/")
  tab.click("What if it can't pay?")
  enter_flood(tab, "750m")
  tab.reload()
  expect tab.value("Flood loss") == "$750,000,000"
  expect tab.texts(css(".tank.failed .name")) == ["Atlas Fund"]
}

test "what an earlier version saved is read, and saved again in the same form" {
  text =
    `{"flood":500,"scale":900,"companies":[{"id":0,"name":"P"},{"id":1,"name":"A","capital":3}],`
      + `"contracts":[{"id":7,"buyer":0,"seller":1,"terms":{"kind":"slice","from":1,"to":4}},`
      + `{"id":8,"buyer":0,"seller":1,"terms":{"kind":"share","rate":50,"limit":2}}],"failed":[1]}`
  tab = open_tab("/")
  tab.store(:local, scenario_key, text)
  tab.reload()
  enter_flood(tab, "6")
  expect stored_text(tab) == text.replace("500", "600")
  expect tab.stored(:local, scenario_key) == text
  tab.reload()
  expect tab.value("Flood loss") == "$6"
}

test "what an earlier version left unreadable is reported until her first change, and kept" {
  tab = open_tab("/")
  tab.store(:local, scenario_key, "Dear diary")
  tab.reload()
  expect tab.has_text(role(:alert), "couldn't be read")
  enter_flood(tab, "600m")
  expect tab.count(css(".masthead .alert")) == 0
    and tab.stored(:local, scenario_key) == "Dear diary"
}

test "what a later version saved is still read" {
  tab = open_tab("/")
  store_text(tab, small_town.replace(`"flood"`, `"river":"Avon","flood"`))
  expect resting(tab) == ["Town $7.00"]
}

test "a saved scenario that breaks the rules isn't used" {
  tab = open_tab("/")
  store_text(tab, `{"flood":1,"scale":9,"companies":[]}`)
  tab.reload()
  expect tab.has_text(role(:alert), "couldn't be read")
  expect total_kept(tab) == "$500,000,000.00"

  // The next save sets it aside, and doesn't erase it.
  enter_flood(tab, "600m")
  expect tab.stored(:unsent, "{scenario_key}.unread") == `{"flood":1,"scale":9,"companies":[]}`
}

test "the page still works when nothing can be saved" {
  tab = open_tab("/")
  tab.set_storage_full(true)
  enter_flood(tab, "600m")
  expect total_kept(tab) == "$600,000,000.00"
}

test "she's still told that her work isn't saved, after dismissing the first notice" {
  tab = open_tab("/")
  tab.set_storage_full(true)
  enter_flood(tab, "600m")
  tab.click("Dismiss")
  add_company(tab, "Delta Re")
  expect tab.has_text(css("body"), "couldn't be saved")
}

test "the page warns just while what it shows isn't what's saved" {
  tab = open_tab("/")
  for dollars in 1..=3 {
    tab.set_storage_full(each(false, true))
    enter_flood(tab, "{dollars}")
    tab.click("Download")
    is_saved = stored_text(tab) == tab.downloads().last()?.text()
    expect tab.has_text(css(".masthead"), "couldn't be saved") == not is_saved
  }
}
