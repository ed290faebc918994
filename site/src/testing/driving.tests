// What a page test does to the page, as a person would.
import test_tabs { BrowserTab, css, open_blank_tab, open_tab }
import ../rules/money { million }
import ./storing { Purchase, store_program }

// A touch screen also moves the test to Chromium, where a control can slide from under a press.
pub fn open_touch_screen(size: (Int, Int)? = none) -> BrowserTab {
  tab = open_blank_tab()
  if size is some((width, height)) { tab.resize(width, height) }
  tab.add_touch_screen()
  tab.visit("/")
  tab
}

pub fn enter_flood(tab: BrowserTab, typed: Str) {
  tab.type("Flood loss", typed)
  tab.press("enter")
}

pub fn inspect(tab: BrowserTab, name: Str) { tab.click("Inspect {name}") }

pub fn add_company(tab: BrowserTab, name: Str) {
  tab.click("Add company")
  tab.type("Name", name)
  tab.click("Save")
}

pub fn begin_contract(tab: BrowserTab, buyer: Str, seller: Str) {
  tab.click("Add contract")
  tab.type("Who buys the cover", buyer)
  tab.type("Who sells it", seller)
}

pub fn start_from(tab: BrowserTab, title: Str) {
  tab.click("Start from")
  tab.click(title)
}

pub fn choose_file(tab: BrowserTab, text: Str) {
  tab.add_file("chosen.json", "application/json", text.bytes)
  tab.type(css("input[type=file]"), "chosen.json")
}

// Opens a tab on Cedant's program, in a flood of this many millions.
pub fn open_program(millions: Int, purchases: [Purchase]) -> BrowserTab {
  tab = open_tab("/")
  store_program(tab, millions * million, purchases)
  inspect(tab, "Cedant")
  tab
}
