import test_tabs { css, open_tab, role }
import ../testing/driving { enter_flood }
import ../testing/reading { resting, total_kept }

with test_tabs

test "the first screen shows where the example's flood rests" {
  tab = open_tab("/")
  expect resting(tab) == [
    "Atlas Fund $160,000,000.00",
    "Alpine Retro $70,000,000.00",
    "Meridian Re $60,000,000.00",
    "Policyholders $50,000,000.00",
    "Northgate Re $50,000,000.00",
    "Riverside Mutual $40,000,000.00",
    "Levee & County $40,000,000.00",
    "Harbor Home $30,000,000.00",
  ]
  expect total_kept(tab) == "$500,000,000.00"
}

test "a flood that doesn't divide evenly still adds up to the cent" {
  tab = open_tab("/")
  enter_flood(tab, "100.07")
  expect resting(tab)[..6] == [
    "Riverside Mutual $40.02",
    "Harbor Home $20.01",
    "Levee & County $12.01",
    "Policyholders $10.02",
    "Northgate Re $9.01",
    "Alpine Retro $9.00",
  ]
  expect total_kept(tab) == "$100.07"
  expect tab.texts(css(".ticks span")) == ["$0", "$125", "$250", "$375", "$500"]
}

test "the smallest and largest floods add up" {
  tab = open_tab("/")
  for amount in ["$0.00", "$0.01", "$999,999,999,999.99", "$1,000,000,000,000.00"] {
    enter_flood(tab, amount)
    expect total_kept(tab) == amount
  }
}

// Its cents times a rate are more than a JavaScript number holds exactly.
test "nearly the largest flood is shared out to the cent in the browser too" {
  tab = open_tab("/")
  enter_flood(tab, "999,999,999,999.99")
  expect resting(tab)[..5] == [
    "Riverside Mutual $399,819,999,999.99",
    "Harbor Home $199,899,999,999.99",
    "Northgate Re $179,899,999,999.99",
    "Levee & County $119,960,000,000.00",
    "Policyholders $100,000,000,000.02",
  ]
}

test "the slider sets the flood, and its scale holds still" {
  tab = open_tab("/")
  tab.type("Size of the flood", "1")
  expect tab.value("Flood loss") == "$5,000,000"
  tab.type("Size of the flood", "200")
  expect total_kept(tab) == "$1,000,000,000.00"
}

test "leaving the field by Tab enters the flood, as one change to undo" {
  tab = open_tab("/")
  tab.type("Flood loss", "300m")
  tab.press("tab")
  expect tab.texts(css(".prompt p")) == ["Everyone pays, and Alpine Retro is left holding $62M."]
  tab.click("Undo")
  expect tab.value("Flood loss") == "$500,000,000" and tab.is_disabled("Undo")
}

test "a flood that can't be read is explained, and changes nothing" {
  tab = open_tab("/")
  enter_flood(tab, "lots")
  expect tab.has_text(role(:alert), "“lots” isn't an amount")
  expect tab.value("Flood loss") == "$500,000,000"
  tab.type("Size of the flood", "50")
  expect tab.count(css(".flood p")) == 0
}
