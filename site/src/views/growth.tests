import test_tabs { BrowserTab, css, open_tab }
import ../rules/fixtures { slice }
import ../testing/driving { enter_flood, start_from }
import ../testing/storing { Purchase, store_program }

with test_tabs

test "each chart says where its company's capital runs out" {
  tab = open_tab("/")
  expect tab.has_text(css(".axes"), "floods of $0 to $1B.")
  expect tab.texts(css(".ceiling"))
    == [100, 220, 80, 100, 150, 110, 120, 260].map(it => "${it}M tall")
  expect tab.texts(css("figcaption")) == [
    "Keeps up to $100M",
    "Capital gone by a flood of $680M",
    "Keeps up to $80M",
    "Capital gone by a flood of $810M",
    "Keeps up to $80M",
    "Keeps up to $80M",
    "Keeps up to $80M",
    "Capital gone by a flood of $550M",
  ]
}

fn on_first_chart(tab: BrowserTab, selector: Str, attribute: Str) -> Text {
  tab.attribute(css("[data-chart='1'] {selector}"), attribute) else panic("the chart has that")
}

// Prudent keeps a fifth of any flood, and the rest falls back, so its chart is $1B tall.
test "a chart draws what's kept, what fell back, the capital and this flood" {
  tab = open_tab("/")
  start_from(tab, "All eggs in one basket")
  for name in ["Ash Re", "Birch Re", "Cedar Re"] { tab.click("{name} has failed") }
  enter_flood(tab, "250m")
  expect on_first_chart(tab, ".kept", "points").ends_with("198.0,56.1 200.0,56.0 200.0,70.0")
  expect on_first_chart(tab, ".returned", "points").ends_with("198.0,0.7 200.0,0.0 200.0,70.0")
  expect on_first_chart(tab, ".level", "y1") == "57.4"
  expect on_first_chart(tab, "circle", "cx") == "50"
  expect on_first_chart(tab, "circle", "cy") == "52.5"
  expect tab.texts(css("[data-chart='2'] figcaption")) == ["Failed, so it keeps nothing"]
}

test "a small burden fills its chart, however large its company's capital" {
  tab = open_tab("/")
  enter_flood(tab, "500")
  expect tab.texts(css(".ceiling"))[..5]
    == ["$100 tall", "$400 tall", "$120 tall", "$200 tall", "$0 tall"]
  expect on_first_chart(tab, ".kept", "points").ends_with("200.0,0.0 200.0,70.0")
  expect tab.count(css(".level")) == 0
  expect tab.attribute(css("[data-chart='4'] circle"), "cy") == "70"
}

test "an odd cent that no sampled flood leaves is still on its chart" {
  tab = open_tab("/")
  halves = ["A", "B"].map(seller => Purchase { seller, terms: slice(0, 1000, rate: 5000) })
  store_program(tab, 1000, halves)
  enter_flood(tab, "5.01")
  expect tab.texts(css("[data-chart='1'] .ceiling")) == ["$0.01 tall"]
  expect on_first_chart(tab, "circle", "cy") == "0"
}
