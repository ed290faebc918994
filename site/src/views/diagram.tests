import test_tabs { BrowserTab, css, open_tab, wait }
import ../rules/fixtures { slice }
import ../rules/money { million }
import ../testing/driving { enter_flood, open_touch_screen, start_from }
import ../testing/storing { Purchase, shared_layer, store_program }

with test_tabs

test "each tank is labeled with what it keeps and what it passes on" {
  tab = open_tab("/")
  expect tab.texts(css(".tank .summary")) == [
    "keeps $50M of $500M",
    "keeps $40M of $200M",
    "keeps $40M of $150M",
    "keeps $30M of $100M",
    "keeps $60M of $210M",
    "keeps $50M of $130M",
    "keeps $70M of $200M",
    "keeps $160M of $160M",
  ]
  expect tab.texts(css("[data-company='2'] .name")) == ["Levee & County"]
  expect tab.texts(css("[data-company='2'] .passed text")) == ["$100M–200M", "$50M", "60%", "$60M"]
  expect tab.texts(css("[data-company='2'] .kept text")) == ["$40M"]
}

test "bands are as deep as their part of the flood" {
  tab = open_tab("/")
  silt = css("[data-company='6'] .kept rect")
  expect (tab.attribute(silt, "y"), tab.attribute(silt, "height")) == (some("78"), some("42"))
  water = css("[data-company='6'] .passed rect")
  expect (tab.attribute(water, "y"), tab.attribute(water, "height")) == (some("0"), some("78"))
}

test "a contract that the flood doesn't reach is drawn dry" {
  tab = open_tab("/")
  expect (tab.count(css(".stream .bed")), tab.count(css(".stream .dry"))) == (11, 0)
  enter_flood(tab, "50m")
  expect (tab.count(css(".stream .bed")), tab.count(css(".stream .dry"))) == (5, 6)
}

test "a stream names its parties and its amount, and opens its contract" {
  tab = open_tab("/")
  tab.click("Atlas Fund has failed")
  stream = css("[data-contract='10']")
  expect tab.attribute(stream, "data-tip") == "Alpine Retro to Atlas Fund: $130,000,000.00 unpaid"
  tab.click(stream)
  expect tab.value("From") == "$70M" and tab.value("To") == "$270M"
}

test "a band gives its share of a slice, and the slice too if there's room" {
  tab = open_tab("/")
  store_program(tab, 500 * million, shared_layer)
  expect tab.texts(css("[data-company='1'] .passed text"))
    == ["60% of slice", "$50M–150M", "$60M", "35% of slice", "$35M"]
}

test "a band shows when its slice starts at dollars, and ends at thousands or more" {
  (from, to, label) = each(
    (50_00, 150 * million, "$50.00–$150M"),
    (0, 150 * million, "$0–150M"),
    (50_00, 150_00, "$50–150"),
    (50_000_00, 150 * million, "$50K–150M"),
    (50 * million, 150 * million, "$50M–150M"),
  )
  tab = open_tab("/")
  store_program(tab, to, [Purchase { seller: "Lead", terms: slice(from, to) }])
  expect tab.texts(css("[data-company='1'] .note")) == [label]
}

// Whether a company's label is inside the frame, once the picture has come to rest.
fn is_in_frame(tab: BrowserTab, name: Str) -> Bool {
  wait(1s)
  (frame, tank) = (tab.bounding_box(css(".picture")), tab.bounding_box("Inspect {name}"))
  frame.x <= tank.x <= frame.x + frame.width - tank.width
    and frame.y <= tank.y <= frame.y + frame.height - 44.0
}

test "a phone opens the diagram at full size, and can still show all of it" {
  tab = open_touch_screen(size: each((360, 740), (844, 390)))
  expect is_in_frame(tab, "Policyholders") and not is_in_frame(tab, "Atlas Fund")
  expect (tab.bounding_box("Inspect Policyholders").width - tank_width).abs() < 2.0
  tab.click("Show all")
  expect is_in_frame(tab, "Policyholders") and is_in_frame(tab, "Atlas Fund")
}

test "a finger or the Tab key moves along the diagram, and a new market starts over" {
  tab = open_touch_screen(size: (360, 740))
  if each(true, false) {
    for _ in 0..4 {
      tab.finger_down(css(".picture"), 280.0, 100.0)
      for x in [250.0, 20.0] { tab.finger_move(css(".picture"), x, 100.0) }
      tab.finger_up()
    }
  } else {
    tab.press_in("Inspect Alpine Retro", "tab")
  }

  expect is_in_frame(tab, "Atlas Fund") and tab.count(css("form, #inspector")) == 0
  enter_flood(tab, "600m")
  expect is_in_frame(tab, "Atlas Fund")
  start_from(tab, "An empty market")
  expect is_in_frame(tab, "Policyholders")
}
