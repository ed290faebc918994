import test_tabs { css, open_tab }
import ../testing/driving {
  add_company, begin_contract, choose_file, enter_flood, inspect, start_from,
}
import ../testing/reading { figures, resting, total_kept }
import ../testing/storing { stored_text }

with test_tabs

test "a tower fills from the bottom" {
  tab = open_tab("/")
  start_from(tab, "A tower of slices")
  expect resting(tab) == [
    "Second Floor Re $150,000,000.00",
    "Third Floor Re $100,000,000.00",
    "First Floor Re $100,000,000.00",
    "Delta Mutual $75,000,000.00",
    "Policyholders $25,000,000.00",
    "Rooftop Re $0.00",
  ]
}

// Estuary gets $450M, and Quay's 30% leaves $315M for the layers.
test "a percentage pays ahead of shared layers" {
  tab = open_tab("/")
  start_from(tab, "A percentage, then shared layers")
  expect resting(tab) == [
    "Quay Re $135,000,000.00",
    "Lighthouse Re $126,000,000.00",
    "Summit Re $99,000,000.00",
    "Estuary Mutual $55,000,000.00",
    "Policyholders $50,000,000.00",
    "Ferry Re $35,000,000.00",
  ]
  inspect(tab, "Estuary Mutual")
  expect tab.texts(css(".block"))
    == ["Quay Re 30%", "Lighthouse Re 60%", "Ferry Re 35%", "Lighthouse Re 40%", "Summit Re 60%"]
}

test "three reinsurers turn out to be one" {
  tab = open_tab("/")
  start_from(tab, "All eggs in one basket")
  tab.click("What if it can't pay?")
  expect tab.texts(css(".failures p")) == [
    "Keystone Retro can't pay. Its share falls back on Ash Re ($120M), Birch Re ($120M) and Cedar Re ($80M).",
  ]
}

test "an empty market leads the way to a first contract" {
  tab = open_tab("/")
  start_from(tab, "An empty market")
  expect resting(tab) == ["Policyholders $500,000,000.00"] and tab.is_disabled("Add contract")
  tab.click("Add an insurer")
  tab.type("Name", "First Mutual")
  tab.press("enter")
  tab.click("Insure them")
  tab.type("Percentage", "70")
  tab.press("enter")
  expect figures(tab) == ["$350,000,000.00", "$0.00", "$350,000,000.00"]
}

test "her own work is only replaced if she agrees, and that can be undone" {
  tab = open_tab("/")
  add_company(tab, "Delta Re")
  for (answer, tanks) in [("Cancel", 9), ("Replace", 1)] {
    start_from(tab, "An empty market")
    tab.click(answer)
    expect tab.count(css(".tank")) == tanks
  }

  tab.click("Undo")
  expect tab.count(css(".tank")) == 9
}

test "a contract of her own counts as her work, even between an example's companies" {
  tab = open_tab("/")
  begin_contract(tab, "Harbor Home", "Atlas Fund")
  tab.type("Percentage", "5")
  tab.click("Save")
  start_from(tab, "An empty market")
  tab.click("Cancel")
  expect tab.count(css(".stream")) == 12
}

test "a download opens in another browser" {
  tab = open_tab("/")
  tab.click("What if it can't pay?")
  enter_flood(tab, "123,456,789.01")
  tab.click("Download")
  other = open_tab("/", browser: "friend")
  choose_file(other, tab.downloads()[0].text())
  expect total_kept(other) == "$123,456,789.01"
  expect other.texts(css(".tank.failed .name")) == ["Atlas Fund"]
}

test "a file can't get round the rules" {
  tab = open_tab("/")
  tab.click("Download")
  choose_file(
    tab,
    tab.downloads()[0].text().replace(`"buyer":6,"seller":7`, `"buyer":6,"seller":1`),
  )
  expect tab.has_text(css(".toasts"), "because its cover is circular.")
  choose_file(tab, "Dear diary")
  expect tab.has_text(css(".toasts"), "it isn't a flood scenario")
  expect tab.is_disabled("Undo")
}

test "a file that's refused is told which rule it breaks" {
  tab = open_tab("/")
  tab.click("Download")
  (sound, flawed, reason) = each(
    (
      `"buyer":2,"seller":4`,
      `"buyer":1,"seller":4`,
      "Riverside Mutual would have more than 100% cover in step 1: 200% from $100M",
    ),
    (
      `"rate":4000`,
      `"rate":5001`,
      "Policyholders would have more than 100% cover in step 2: 100.01% from $0",
    ),
    ("Atlas Fund", "harbor home", "two companies have the same name"),
  )
  choose_file(tab, tab.downloads()[0].text().replace(sound, flawed))
  expect tab.has_text(css(".toasts"), "because {reason}.") and tab.is_disabled("Undo")
}

test "a file isn't opened with part of it ignored" {
  tab = open_tab("/")
  (sound, flawed) = each(
    (`"limit"`, `"limt"`),
    (`"from":4000000000`, `"from":4000000000,"limit":5`),
    (`"seller":1,`, `"seller":1,"limit":5,`),
    (`"capital"`, `"Capital"`),
    (`"contracts"`, `"treaties"`),
    (`"failed":[]`, `"failures":[7]`),
  )
  choose_file(tab, json.encode(examples.river_valley()).replace(sound, flawed))
  expect stored_text(tab) is none
  expect tab.has_text(css(".toasts"), "wasn't opened")
    and tab.has_text(css(".toasts"), "isn't allowed here")
}

// "A river valley", as it was downloaded before there were shares and steps.
const old_valley = `{"flood":50000000000,"scale":100000000000,"companies":[`
  + `{"id":0,"name":"Policyholders"},`
  + `{"id":1,"name":"Riverside Mutual","capital":9000000000},`
  + `{"id":2,"name":"Levee & County","capital":8000000000},`
  + `{"id":3,"name":"Harbor Home","capital":6000000000},`
  + `{"id":4,"name":"Meridian Re","capital":15000000000},`
  + `{"id":5,"name":"Northgate Re","capital":11000000000},`
  + `{"id":6,"name":"Alpine Retro","capital":12000000000},`
  + `{"id":7,"name":"Atlas Fund","capital":20000000000}],"contracts":[`
  + `{"id":0,"buyer":0,"seller":1,"terms":{"kind":"share","rate":4000}},`
  + `{"id":1,"buyer":0,"seller":2,"terms":{"kind":"share","rate":3000}},`
  + `{"id":2,"buyer":0,"seller":3,"terms":{"kind":"share","rate":2000}},`
  + `{"id":3,"buyer":1,"seller":4,"terms":{"kind":"slice","from":4000000000,"to":22000000000}},`
  + `{"id":4,"buyer":2,"seller":4,"terms":{"kind":"slice","from":10000000000,"to":20000000000}},`
  + `{"id":5,"buyer":2,"seller":5,"terms":{"kind":"share","rate":6000}},`
  + `{"id":6,"buyer":3,"seller":5,"terms":{"kind":"slice","from":3000000000,"to":13000000000}},`
  + `{"id":7,"buyer":4,"seller":6,"terms":{"kind":"slice","from":6000000000,"to":26000000000}},`
  + `{"id":8,"buyer":5,"seller":6,"terms":{"kind":"share","rate":5000,"limit":8000000000}},`
  + `{"id":9,"buyer":5,"seller":7,"terms":{"kind":"slice","from":10000000000,"to":16000000000}},`
  + `{"id":10,"buyer":6,"seller":7,"terms":{"kind":"slice","from":7000000000,"to":27000000000}}`
  + `],"failed":[]}`

test "a file from before shares and steps opens with the same amounts" {
  tab = open_tab("/")
  start_from(tab, "An empty market")
  choose_file(tab, old_valley)
  expect total_kept(tab) == "$500,000,000.00"
  expect resting(tab) == [
    "Atlas Fund $160,000,000.00",
    "Alpine Retro $70,000,000.00",
    "Meridian Re $60,000,000.00",
    "Policyholders $50,000,000.00",
    "Northgate Re $50,000,000.00",
    "Riverside Mutual $40,000,000.00",
    "Levee & County $40,000,000.00",
    "Harbor Home $30,000,000.00",
  ]
}

test "a file's step or share that's out of range is refused, and her market stays" {
  tab = open_tab("/")
  add_company(tab, "Delta Re")
  hers = stored_text(tab)
  (place, field) = each(
    (`"id":10,`, `"step":0,`),
    (`"id":10,`, `"step":10,`),
    (`"id":10,`, `"step":1.5,`),
    (`"from":7000000000,`, `"rate":0,`),
    (`"from":7000000000,`, `"rate":10001,`),
  )
  choose_file(tab, old_valley.replace(place, "{place}{field}"))
  expect tab.has_text(css(".toasts"), "wasn't opened")
    and tab.has_text(css(".toasts"), "contracts[10]")
  expect stored_text(tab) == hers and tab.count(css(".tank")) == 9
}

test "a file may give steps and shares" {
  tab = open_tab("/")
  choose_file(
    tab,
    old_valley
      .replace(`"id":9,`, `"id":9,"step":9,`)
      .replace(`"from":7000000000,`, `"from":7000000000,"rate":7500,`),
  )

  // Northgate passes $65M to Alpine first, and so nothing to Atlas. Alpine gets $215M in all.
  expect resting(tab)[..2] == ["Atlas Fund $108,750,000.00", "Alpine Retro $106,250,000.00"]
}

test "too much cover in a file is put down to the file's company, and not one of hers" {
  tab = open_tab("/")
  start_from(tab, each("An empty market", "A tower of slices"))
  choose_file(tab, old_valley.replace(`"id":8,`, `"id":8,"step":1,`))
  expect tab.has_text(
    css(".toasts"),
    "Northgate Re would have more than 100% cover in step 1: 150% from $100M.",
  )
}
