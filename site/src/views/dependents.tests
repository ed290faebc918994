import json
import test_tabs { BrowserTab, css, open_tab }
import ../examples
import ../testing/driving { enter_flood, inspect }
import ../testing/storing { store_text }

with test_tabs

test "a failure reveals who was relying on it, through several intermediaries" {
  tab = open_tab("/")
  tab.click("What if it can't pay?")
  expect tab.is_visible("Who was relying on it")

  // Riverside is 160/210 of Meridian's amount, and Harbor is 70/130 of Northgate's.
  expect lines(tab, "ul") == [
    "Policyholders $160,000,000.00 through Riverside Mutual → Meridian Re → Alpine Retro, among other routes",
    "Alpine Retro $130,000,000.00 directly",
    "Meridian Re $97,500,000.00 through Alpine Retro",
    "Riverside Mutual $74,285,714.29 through Meridian Re → Alpine Retro",
    "Northgate Re $62,500,000.00 through Alpine Retro, among other routes",
    "Levee & County $52,060,439.56 through Northgate Re → Alpine Retro, among other routes",
    "Harbor Home $33,653,846.15 through Northgate Re → Alpine Retro, among other routes",
  ]
  expect not tab.is_visible("Not in this flood")
}

fn lines(tab: BrowserTab, list: Str) -> List<Text> {
  tab.texts(css(".dependents {list} li > *")).chunks(3).map(it => it.join(" "))
}

test "ties go by name, and those that the flood spares are listed beneath" {
  tab = open_tab("/")
  enter_flood(tab, "100m")
  inspect(tab, "Alpine Retro")
  expect lines(tab, "h3 + ul") == [
    "Levee & County $9,000,000.00 through Northgate Re, among other routes",
    "Northgate Re $9,000,000.00 directly",
    "Policyholders $9,000,000.00 through Levee & County → Northgate Re, among other routes",
  ]
  expect tab.is_visible("Not in this flood")
  expect tab.texts(css(".dependents h4 + ul .name"))
    == ["Harbor Home", "Meridian Re", "Riverside Mutual"]
  expect lines(tab, "h4 + ul")[0] == "Harbor Home $0.00 through Northgate Re"
}

test "a name's place in a tie doesn't depend on its case" {
  tab = open_tab("/")
  store_text(tab, json.encode(examples.river_valley()).replace("Northgate", "eFlood"))
  enter_flood(tab, "100m")
  inspect(tab, "Alpine Retro")
  expect tab.texts(css(".dependents .name"))[..3]
    == ["eFlood Re", "Levee & County", "Policyholders"]
}

test "failing a company from the table reveals who was relying on it too" {
  tab = open_tab("/")
  tab.click("Meridian Re has failed")
  expect tab.texts(css("#inspector")) == ["Meridian Re"]
  expect tab.texts(css(".dependents .name"))
    == ["Policyholders", "Riverside Mutual", "Levee & County"]
  expect tab.is_focused("Meridian Re has failed")
}

test "a route follows its arrows, in whichever direction its names are written" {
  (meridian, alpine) = each(("מגדל", "הראל"), ("الوطنية", "الخليج"), ("מגדל", "2003"))
  text = json.encode(examples.river_valley())
  tab = open_tab("/")
  store_text(tab, text.replace("Meridian Re", meridian).replace("Alpine Retro", alpine))
  tab.click("What if it can't pay?")

  // Riverside's route goes through Meridian, and then Alpine.
  route = ".dependents li:nth-child(4) small"
  expect tab.texts(css(route)) == ["through {meridian} → {alpine}"]
  expect tab.bounding_box(css("{route} > :first-child")).x
    < tab.bounding_box(css("{route} > :last-child")).x
}

test "the diagram picks out just the money that's bound for the chosen company" {
  tab = open_tab("/")
  inspect(tab, "Meridian Re")
  expect tab.count(css(".strand")) == 4
  expect tab.texts(css(".tank.aside .name")) == ["Harbor Home", "Northgate Re", "Atlas Fund"]

  // All of Levee's slice gets there, but only a third of what the policyholders send to Levee.
  expect path(tab, 4, "strand") == path(tab, 4, "bed")
  expect path(tab, 1, "strand") != path(tab, 1, "bed")
}

test "a company that a small flood doesn't reach is still relied on" {
  tab = open_tab("/")
  enter_flood(tab, "1m")
  inspect(tab, "Meridian Re")
  expect tab.texts(css(".dependents h4 + ul li > span"))
    == ["Levee & County", "$0.00", "Policyholders", "$0.00", "Riverside Mutual", "$0.00"]
}

test "reliance on a failed company still shows after its intermediary fails too" {
  tab = open_tab("/")
  tab.click("What if it can't pay?")
  tab.click("Let it fail")
  inspect(tab, "Atlas Fund")
  expect tab.has_text(css(".dependents"), "$74,285,714.29")
}

fn path(tab: BrowserTab, contract: Int, part: Str) -> Text? {
  tab.attribute(css("[data-contract='{contract}'] .{part}"), "d")
}

test "strands to a failed company are red, and allow for failures further upstream" {
  tab = open_tab("/")
  for name in ["Alpine Retro", "Riverside Mutual"] { tab.click("{name} has failed") }
  enter_flood(tab, "1b")
  inspect(tab, "Alpine Retro")
  expect tab.count(css(".strand.doomed")) == 9

  // Without Riverside, Meridian claims $40M from Alpine and not $200M.
  expect path(tab, 7, "strand") == path(tab, 7, "bed")
}
