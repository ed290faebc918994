// A flood that's typed without Enter, and then a press on some other control.
import test_tabs { BrowserTab, css, open_blank_tab }
import ./views/reading { enter_flood, resting }

with test_tabs

type Pointer = mouse | finger

// A touch screen also moves the test to Chromium, where a control can slide from under a press.
fn open_page() -> BrowserTab {
  tab = open_blank_tab()
  tab.add_touch_screen()
  tab.visit("/")
  tab
}

fn Pointer.press(self, tab: BrowserTab, target: Str) {
  if self == :mouse { tab.click(target) } else { tab.tap(target) }
}

test "“What if it can't pay?” fails the company that it named, in the flood that was typed" {
  (typed, flood, unpaid, alpine) = each(
    ("300m", "$300,000,000", "$0", "$62M"),
    ("600m", "$600,000,000", "$230M", "$250M"),
    ("0", "$0", "$0", "$0"),
    ("oops", "$500,000,000", "$160M", "$200M"),
  )
  tab = open_page()
  tab.type("Flood loss", typed)
  each(Pointer.all).press(tab, "What if it can't pay?")
  expect tab.texts(css(".tank.failed p")) == ["Atlas Fund", "can't pay {unpaid}"]
  expect tab.texts(css("[data-company='6'] .summary"))[0].starts_with("keeps {alpine} of")
  expect tab.value("Flood loss") == flood
  expect tab.has_text(css(".flood"), "“oops” isn't an amount") == (typed == "oops")
}

test "so does “Let it fail”" {
  tab = open_page()
  enter_flood(tab, "600m")
  tab.type("Flood loss", "900m")
  each(Pointer.all).press(tab, "Let it fail")
  expect tab.texts(css(".tank.failed p")) == ["Atlas Fund", "can't pay $260M"]
  tab.click("Back to the overview")
  for kept in ["Alpine Retro $271", "Northgate Re $131", "Policyholders $90"] {
    expect resting(tab).has("{kept},000,000.00")
  }
}
