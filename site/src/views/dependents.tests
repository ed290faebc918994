import json
import test_tabs { BrowserTab, css, open_tab }
import ../examples
import ./reading { enter_flood, inspect }

with test_tabs

test "a failure reveals who was relying on it, through several intermediaries" {
  tab = open_tab("/")
  tab.click("What if it can't pay?")
  expect tab.is_visible("Who was relying on it")
  expect tab.texts(css(".dependents li > *")).chunks(3).map(it => it.join(" ")) == [
    "Alpine Retro $130M directly",
    "Northgate Re $62.5M through Alpine Retro, among other routes",
    "Meridian Re $97.5M through Alpine Retro",
    "Harbor Home $33.7M through Northgate Re → Alpine Retro, among other routes",
    "Levee & County $52.1M through Northgate Re → Alpine Retro, among other routes",
    "Riverside Mutual $74.3M through Meridian Re → Alpine Retro",
    "Policyholders $160M through Riverside Mutual → Meridian Re → Alpine Retro, among other routes",
  ]
}

test "failing a company from the table reveals who was relying on it too" {
  tab = open_tab("/")
  tab.click("Meridian Re has failed")
  expect tab.texts(css("#inspector")) == ["Meridian Re"]
  expect tab.texts(css(".dependents .name"))
    == ["Levee & County", "Riverside Mutual", "Policyholders"]
  expect tab.is_focused("Meridian Re has failed")
}

test "a route follows its arrows, in whichever direction its names are written" {
  (meridian, alpine) = each(("מגדל", "הראל"), ("الوطنية", "الخليج"), ("מגדל", "2003"))
  text = json.encode(examples.river_valley())
  tab = open_tab("/")
  tab.store(
    :unsent,
    "scenario",
    text.replace("Meridian Re", meridian).replace("Alpine Retro", alpine),
  )
  tab.click("What if it can't pay?")

  // Riverside's route goes through Meridian, and then Alpine.
  route = ".dependents li:nth-child(6) small"
  expect tab.texts(css(route)) == ["through {meridian} → {alpine}"]
  expect tab.bounding_box(css("{route} > :first-child")).x
    < tab.bounding_box(css("{route} > :last-child")).x
}

test "the diagram picks out just the money that's bound for the chosen company" {
  tab = open_tab("/")
  inspect(tab, "Meridian Re")
  expect tab.count(css(".strand")) == 4
  expect tab.texts(css(".tank.aside .name")) == ["Harbor Home", "Northgate Re", "Atlas Fund"]

  // All of Levee's slice gets there, but only a third of what the policyholders send to Levee.
  expect path(tab, 4, "strand") == path(tab, 4, "bed")
  expect path(tab, 1, "strand") != path(tab, 1, "bed")
}

test "a company that a small flood doesn't reach is still relied on" {
  tab = open_tab("/")
  enter_flood(tab, "1m")
  inspect(tab, "Meridian Re")
  expect tab.texts(css(".dependents li > span"))
    == ["Levee & County", "$0", "Riverside Mutual", "$0", "Policyholders", "$0"]
}

test "reliance on a failed company still shows after its intermediary fails too" {
  tab = open_tab("/")
  tab.click("What if it can't pay?")
  tab.click("Let it fail")
  inspect(tab, "Atlas Fund")
  expect tab.has_text(css(".dependents"), "$74.3M")
}

fn path(tab: BrowserTab, contract: Int, part: Str) -> Text? {
  tab.attribute(css("[data-contract='{contract}'] .{part}"), "d")
}

test "strands to a failed company are red, and allow for failures further upstream" {
  tab = open_tab("/")
  for name in ["Alpine Retro", "Riverside Mutual"] { tab.click("{name} has failed") }
  enter_flood(tab, "1b")
  inspect(tab, "Alpine Retro")
  expect tab.count(css(".strand.doomed")) == 9

  // Without Riverside, Meridian claims $40M from Alpine and not $200M.
  expect path(tab, 7, "strand") == path(tab, 7, "bed")
}
