import test_tabs { BrowserTab, css, open_tab }
import ./testing/driving { enter_flood, start_from }

with test_tabs

test "changes are undone and redone, by button or by key" {
  tab = open_tab("/")
  expect tab.is_disabled("Undo") and tab.is_disabled("Redo")
  enter_flood(tab, "600m")
  tab.click("Let it fail")
  tab.press("ctrl+z")
  expect tab.count(css(".tank.failed")) == 0
  tab.click("Undo")
  expect tab.value("Flood loss") == "$500,000,000" and tab.is_disabled("Undo")
  tab.click("Redo")
  tab.press("ctrl+shift+z")
  expect tab.value("Flood loss") == "$600,000,000" and tab.count(css(".tank.failed")) == 1
}

test "just the last 200 changes can be undone" {
  set_time_limit(120s)
  tab = open_tab("/")
  start_from(tab, "An empty market")
  for dollars in 1000..=1200 { enter_flood(tab, "{dollars}") }
  for _ in 0..200 { tab.click("Undo") }
  expect tab.value("Flood loss") == "$1,000" and tab.is_disabled("Undo")
}

test "each drag of the slider is one step" {
  tab = open_tab("/")
  width = tab.bounding_box("Size of the flood").width
  for end in [width - 1.0, 1.0] {
    tab.point_at("Size of the flood", width / 3.0, 8.0)
    tab.pointer_down()
    tab.point_at("Size of the flood", end, 8.0)
    tab.pointer_up()
  }

  expect tab.value("Flood loss") == "$0"
  for flood in ["$1,000,000,000", "$500,000,000"] {
    tab.click("Undo")
    expect tab.value("Flood loss") == flood
  }
}

test "a replaced market can still be brought back after sweeping the slider with a held key" {
  set_time_limit(120s)
  tab = open_tab("/")
  start_from(tab, "An empty market")
  tab.focus("Size of the flood")
  for key in ["left", "right"] { hold(tab, key, 100) }
  for _ in 0..3 { tab.click("Undo") }
  expect tab.count(css(".tank")) == 8
}

fn hold(tab: BrowserTab, key: Str, steps: Int) {
  tab.key_down(key)
  for _ in 1..steps { tab.key_repeat(key) }
  tab.key_up(key)
}

type Gesture = key_press | held_key | drag | drag_and_return

fn Gesture.make(self, tab: BrowserTab) {
  slider = "Size of the flood"
  width = tab.bounding_box(slider).width
  thumb = 8.0 + (width - 16.0) * (tab.value(slider).to_float() else panic("it's a number")) / 200.0
  tab.focus(slider)
  match self {
    :key_press => tab.press("right")
    :held_key => hold(tab, "right", 3)
    :drag | :drag_and_return => {
      tab.point_at(slider, thumb, 8.0)
      tab.pointer_down()
      tab.point_at(slider, thumb + 50.0, 8.0)
      if self == :drag_and_return { tab.point_at(slider, thumb, 8.0) }
      tab.pointer_up()
    }
  }
}

test "however the slider is moved, each gesture is one step" {
  tab = open_tab("/")
  enter_flood(tab, "501m")
  each(Gesture.all).make(tab)
  between = tab.value("Flood loss")
  each(Gesture.all).make(tab)
  for flood in [between, "$501,000,000"] {
    tab.click("Undo")
    expect tab.value("Flood loss") == flood
  }
}
