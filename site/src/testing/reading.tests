// What a page test reads back from the page.
import test_tabs { BrowserTab, css }

// Each line of "Where it finally rests", such as "Atlas Fund $160,000,000.00".
pub fn resting(tab: BrowserTab) -> List<Text> {
  amounts = tab.texts(css(".resting .amount"))
  names = tab.texts(css(".resting .name"))
  List.filled_by(names.size, at => "{names[at]} {amounts[at]}")
}

pub fn total_kept(tab: BrowserTab) -> Text { tab.texts(css(".total output")).join("") }

// What the inspected company receives, passes on and keeps.
pub fn figures(tab: BrowserTab) -> List<Text> { tab.texts(css(".account .figure")) }

// What the open form says above its buttons.
pub fn form_notice(tab: BrowserTab) -> Text { tab.texts(css("form .alert")).join("") }
