// Ways for the page tests to read the page.
import test_tabs { BrowserTab, css }

// Each line of "Where it finally rests", such as "Atlas Fund $160,000,000.00".
pub fn resting(tab: BrowserTab) -> List<Text> {
  amounts = tab.texts(css(".resting .amount"))
  names = tab.texts(css(".resting .name"))
  List.filled_by(names.size, at => "{names[at]} {amounts[at]}")
}

pub fn total_kept(tab: BrowserTab) -> Text { tab.texts(css(".total output")).join("") }

pub fn enter_flood(tab: BrowserTab, typed: Str) {
  tab.type("Flood loss", typed)
  tab.press("enter")
}

pub fn inspect(tab: BrowserTab, name: Str) { tab.click("Inspect {name}") }

// What the inspected company receives, passes on and keeps.
pub fn figures(tab: BrowserTab) -> List<Text> { tab.texts(css(".account .figure")) }

pub fn add_company(tab: BrowserTab, name: Str) {
  tab.click("Add company")
  tab.type("Name", name)
  tab.click("Save")
}

pub fn begin_contract(tab: BrowserTab, buyer: Str, seller: Str) {
  tab.click("Add contract")
  tab.type("Who buys the cover", buyer)
  tab.type("Who sells it", seller)
}

pub fn start_from(tab: BrowserTab, title: Str) {
  tab.click("Start from")
  tab.click(title)
}
