// A tab that couldn't save, beside one that could.
import json
import test_tabs { BrowserTab, css, open_tab }
import ./examples
import ./rules/checked { Checked }
import ./views/reading { add_company, choose_file, enter_flood, resting, start_from }

with test_tabs

// It has Atlas Fund marked as failed, and there's room in the storage again.
fn open_unsaved_tab() -> BrowserTab {
  tab = open_tab("/")
  tab.set_storage_full(true)
  tab.click("What if it can't pay?")
  tab.set_storage_full(false)
  tab
}

fn open_mine() -> BrowserTab {
  tab = open_tab("/")
  start_from(tab, "An empty market")
  add_company(tab, "Mine")
  tab
}

const mine: List<Text> = ["Policyholders $500,000,000.00", "Mine $0.00"]

fn decline(tab: BrowserTab) {
  if tab.is_visible("Cancel") { tab.click("Cancel") }
}

fn download(tab: BrowserTab) -> Text {
  tab.click("Download")
  tab.downloads().last()?.text() else panic("it was downloaded")
}

test "a tab that couldn't save keeps its own market, and another tab's stays saved" {
  tab = open_unsaved_tab()
  _ = open_mine()
  attempt = each("flood", "slider", "example", "file", "undo")
  match attempt {
    "flood" => enter_flood(tab, "600m")
    "slider" => tab.type("Size of the flood", "120")
    "example" => start_from(tab, "A tower of slices")
    "file" => choose_file(tab, json.encode(examples.river_valley()))
    else => tab.click("Undo")
  }

  decline(tab)
  expect resting(open_tab("/")) == mine
  if attempt == "undo" { tab.click("Redo") }
  hers = Checked.read(download(tab))
  expect hers.scenario.failed.map(id => hers.market.name(id)) == ["Atlas Fund"]
}

test "with no other tab, the next change is saved without a question" {
  tab = open_unsaved_tab()
  enter_flood(tab, "600m")
  expect tab.count(css("dialog, .masthead .alert")) == 0
  tab.reload()
  expect tab.value("Flood loss") == "$600,000,000"
  expect tab.texts(css(".tank.failed .name")) == ["Atlas Fund"]
}
