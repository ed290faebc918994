import test_tabs { css, open_tab }
import ../rules/fixtures { percentage, slice }
import ../testing/driving { inspect }
import ../testing/reading { figures, total_kept }
import ../testing/storing { Purchase, store_program }

with test_tabs

test "a company's account shows what it receives, passes on and keeps" {
  tab = open_tab("/")
  inspect(tab, "Northgate Re")
  expect figures(tab) == ["$130,000,000.00", "$80,000,000.00", "$50,000,000.00"]
  expect tab.texts(css(".incoming li > *")) == [
    "from Levee & County", "$60,000,000.00", "60% of what step 1 leaves",
    "from Harbor Home", "$70,000,000.00", "Slice from $30M to $130M",
  ]
  expect tab.texts(css(".outgoing li > *")) == [
    "to Alpine Retro",
    "$50,000,000.00",
    "50% of what step 1 leaves, up to $80M",
    "to Atlas Fund",
    "$30,000,000.00",
    "Slice from $100M to $160M",
  ]
}

test "an account's lines show what's really paid, when one of its sellers has failed" {
  tab = open_tab("/")
  tab.click("Atlas Fund has failed")
  inspect(tab, "Northgate Re")
  expect figures(tab) == ["$130,000,000.00", "$50,000,000.00", "$80,000,000.00"]
  expect tab.texts(css(".outgoing :is(.amount, .unpaid)"))
    == ["$50,000,000.00", "$0.00", "$30,000,000.00 unpaid"]
}

test "the money can be followed from account to account" {
  tab = open_tab("/")
  tab.click(css(".resting .name", text: "Policyholders"))
  expect tab.is_visible("40% of the loss")
  for name in ["Riverside Mutual", "Meridian Re", "Alpine Retro", "Atlas Fund"] {
    tab.click(css(".outgoing .name", text: name))
    expect tab.texts(css("#inspector")) == [name] and tab.is_focused(css("#inspector"))
    expect tab.texts(css(".tank.chosen .name")) == [name]
  }

  expect tab.is_visible("No cover has been bought.")
  tab.click("Back to the overview")
  expect total_kept(tab) == "$500,000,000.00"
}

test "a tank opens from the keyboard" {
  tab = open_tab("/")
  tab.press_in("Inspect Harbor Home", "enter")
  expect tab.texts(css("#inspector")) == ["Harbor Home"]
}

test "a contract's wording gives a share below 100%, and the loss that it applies to" {
  tab = open_tab("/")
  store_program(tab, 1000, [
    Purchase { seller: "A", terms: percentage(1000) },
    Purchase { seller: "B", terms: slice(100, 200, rate: 1), step: 2 },
    Purchase { seller: "C", terms: slice(100, 200, rate: 9999), step: 5 },
    Purchase { seller: "D", terms: percentage(1, limit: 300), step: 5 },
    Purchase { seller: "E", terms: slice(100, 200, rate: 10_000), step: 8 },
  ])
  inspect(tab, "Cedant")
  expect tab.texts(css(".outgoing .terms")) == [
    "10% of the loss",
    "0.01% of the slice from $1 to $2",
    "99.99% of the slice from $1 to $2 of what step 2 leaves",
    "0.01% of what step 2 leaves, up to $3",
    "Slice from $1 to $2 of what step 5 leaves",
  ]
}
