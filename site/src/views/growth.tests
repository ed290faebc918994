import test_tabs { BrowserTab, css, open_tab }
import ./reading { enter_flood, start_from }

with test_tabs

test "each chart says where its company's capital runs out" {
  tab = open_tab("/")
  expect tab.has_text(css(".axes"), "floods of $0 to $1B. Every chart is $260M tall.")
  expect tab.texts(css("figcaption")) == [
    "Keeps up to $100M",
    "Capital gone by a flood of $680M",
    "Keeps up to $80M",
    "Capital gone by a flood of $810M",
    "Keeps up to $80M",
    "Keeps up to $80M",
    "Keeps up to $80M",
    "Capital gone by a flood of $550M",
  ]
}

fn on_first_chart(tab: BrowserTab, selector: Str, attribute: Str) -> Text {
  tab.attribute(css("[data-chart='1'] {selector}"), attribute) else panic("the chart has that")
}

// Prudent keeps a fifth of any flood, and the rest falls back, so its chart is $1B tall.
test "a chart draws what's kept, what fell back, the capital and this flood" {
  tab = open_tab("/")
  start_from(tab, "All eggs in one basket")
  for name in ["Ash Re", "Birch Re", "Cedar Re"] { tab.click("{name} has failed") }
  enter_flood(tab, "250m")
  expect on_first_chart(tab, ".kept", "points").ends_with("198.0,56.1 200.0,56.0 200.0,70.0")
  expect on_first_chart(tab, ".returned", "points").ends_with("198.0,0.7 200.0,0.0 200.0,70.0")
  expect on_first_chart(tab, ".level", "y1") == "57.4"
  expect on_first_chart(tab, "circle", "cx") == "50"
  expect on_first_chart(tab, "circle", "cy") == "52.5"
  expect tab.texts(css("[data-chart='2'] figcaption")) == ["Failed, so it keeps nothing"]
}
