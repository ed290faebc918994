// A flood that's typed without Enter, and then a press on some other control.
import test_tabs { BrowserTab, css }
import ./rules/checked { Checked }
import ./testing/controls { Control }
import ./testing/driving { enter_flood, open_touch_screen }
import ./testing/reading { resting, total_kept }
import ./testing/storing { store_text, stored_text }

with test_tabs

type Pointer = mouse | finger

fn Pointer.press(self, tab: BrowserTab, target: Str) {
  if self == :mouse { tab.click(target) } else { tab.tap(target) }
}

test "“What if it can't pay?” fails the company that it named, in the flood that was typed" {
  (typed, flood, unpaid, alpine) = each(
    ("300m", "$300,000,000", "$0", "$62M"),
    ("600m", "$600,000,000", "$230M", "$250M"),
    ("0", "$0", "$0", "$0"),
    ("oops", "$500,000,000", "$160M", "$200M"),
  )
  tab = open_touch_screen()
  tab.type("Flood loss", typed)
  each(Pointer.all).press(tab, "What if it can't pay?")
  expect tab.texts(css(".tank.failed p")) == ["Atlas Fund", "can't pay {unpaid}"]
  expect tab.texts(css("[data-company='6'] .summary"))[0].starts_with("keeps {alpine} of")
  expect tab.value("Flood loss") == flood
  expect tab.has_text(css(".flood"), "“oops” isn't an amount") == (typed == "oops")
}

test "so does “Let it fail”" {
  tab = open_touch_screen()
  enter_flood(tab, "600m")
  tab.type("Flood loss", "900m")
  each(Pointer.all).press(tab, "Let it fail")
  expect tab.texts(css(".tank.failed p")) == ["Atlas Fund", "can't pay $260M"]
  tab.click("Back to the overview")
  for kept in ["Alpine Retro $271", "Northgate Re $131", "Policyholders $90"] {
    expect resting(tab).has("{kept},000,000.00")
  }
}

// All that's saved, whose account is open, and what any form holds.
fn upshot(tab: BrowserTab) -> (Text?, List<Text>, Text) {
  form = if tab.count(css("form")) > 0 { tab.value("Who buys the cover") } else { "" }
  (stored_text(tab), tab.texts(css("#inspector")), form)
}

test "a typed flood never changes what a press does, and still applies" {
  (control, pointer, typed) = (each(Control.all), each(Pointer.all), each("90m", "oops"))
  tab = open_touch_screen()
  enter_flood(tab, "501m")
  before = stored_text(tab)
  tab.click(control.reach(tab))
  (saved, account, form) = upshot(tab)
  flood = if typed == "oops" { "50100000000" } else { "9000000000" }

  store_text(tab, before)
  tab.reload()
  target = control.reach(tab)
  tab.type("Flood loss", typed)
  pointer.press(tab, target)
  expect upshot(tab) == (saved?.replace("50100000000", flood), account, form)
  expect tab.has_text(css(".flood"), "isn't an amount") == (typed == "oops")
}

test "a typed flood comes before whatever the press does" {
  tab = open_touch_screen()
  enter_flood(tab, "400m")
  tab.type("Flood loss", "300m")
  match each("Download", "Undo", "Size of the flood", "What if it can't pay?") {
    "Download" => {
      tab.click("Download")
      expect Checked.read(tab.downloads()[0].text()).scenario.flood == 30_000_000_000
    }
    "Undo" => {
      tab.click("Undo")
      expect tab.value("Flood loss") == "$400,000,000" and tab.is_enabled("Redo")
    }
    "Size of the flood" => {
      tab.hover("Size of the flood")
      tab.pointer_down()
      tab.point_at("Size of the flood", 1.0, 8.0)
      tab.pointer_up()
      expect tab.value("Flood loss") == "$0"
    }
    else => {
      tab.click("What if it can't pay?")
      tab.click("Undo")
      expect tab.value("Flood loss") == "$300,000,000" and tab.count(css(".tank.failed")) == 0
    }
  }
}

test "Enter doesn't wait for a press, and leaving the field does" {
  (key, total) = each(("enter", "$300,000,000.00"), ("tab", "$500,000,000.00"))
  tab = open_touch_screen()
  tab.hover("Flood loss")
  tab.pointer_down()
  tab.press("ctrl+a")
  for digit in ["3", "0", "0", "m", key] { tab.press(digit) }
  expect total_kept(tab) == total
  tab.pointer_up()
  expect total_kept(tab) == "$300,000,000.00"
}

// A browser moves the slider before it leaves the field.
test "one click on the slider leaves the typed flood" {
  tab = open_touch_screen()
  tab.type("Flood loss", "300m")
  tab.click("Size of the flood")
  expect tab.value("Flood loss") == "$300,000,000"
}
