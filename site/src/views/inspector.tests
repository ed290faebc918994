import test_tabs { css, open_tab }
import ./reading { figures, inspect, total_kept }

with test_tabs

test "a company's account shows what it receives, passes on and keeps" {
  tab = open_tab("/")
  inspect(tab, "Northgate Re")
  expect figures(tab) == ["$130,000,000.00", "$80,000,000.00", "$50,000,000.00"]
  expect tab.texts(css(".incoming li > *")) == [
    "from Levee & County", "$60,000,000.00", "60% of what the slices leave",
    "from Harbor Home", "$70,000,000.00", "Slice from $30M to $130M",
  ]
  expect tab.texts(css(".outgoing li > *")) == [
    "to Alpine Retro",
    "$50,000,000.00",
    "50% of what the slices leave, up to $80M",
    "to Atlas Fund",
    "$30,000,000.00",
    "Slice from $100M to $160M",
  ]
}

test "an account's lines show what's really paid, when one of its sellers has failed" {
  tab = open_tab("/")
  tab.click("Atlas Fund has failed")
  inspect(tab, "Northgate Re")
  expect figures(tab) == ["$130,000,000.00", "$50,000,000.00", "$80,000,000.00"]
  expect tab.texts(css(".outgoing :is(.amount, .unpaid)"))
    == ["$50,000,000.00", "$0.00", "$30,000,000.00 unpaid"]
}

test "the money can be followed from account to account" {
  tab = open_tab("/")
  tab.click(css(".resting .name", text: "Policyholders"))
  expect tab.is_visible("40% of the loss")
  for name in ["Riverside Mutual", "Meridian Re", "Alpine Retro", "Atlas Fund"] {
    tab.click(css(".outgoing .name", text: name))
    expect tab.texts(css("#inspector")) == [name] and tab.is_focused(css("#inspector"))
    expect tab.texts(css(".tank.chosen .name")) == [name]
  }

  expect tab.is_visible("No cover has been bought.")
  tab.click("Back to the overview")
  expect total_kept(tab) == "$500,000,000.00"
}

test "a tank opens from the keyboard" {
  tab = open_tab("/")
  tab.press_in("Inspect Harbor Home", "enter")
  expect tab.texts(css("#inspector")) == ["Harbor Home"]
}
