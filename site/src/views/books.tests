import test_tabs { BrowserTab, css, open_tab, role }
import ../rules/fixtures { market_of, percentage, scenario_of }
import ../rules/money { million }
import ../testing/driving { enter_flood, start_from }
import ../testing/storing { shared_layer, store_program, store_scenario }

with test_tabs

// Leaves out the cells that hold only a control.
fn rows(tab: BrowserTab) -> List<Text> {
  cells = tab.texts(css("tbody :is(td, th)"))
  cells.chunks(tab.count(css("thead th"))).map(row => row.filter(it => it != "").join(" | "))
}

test "the companies' table compares a failure with everyone paying" {
  tab = open_tab("/")
  tab.click("Alpine Retro has failed")
  expect tab.is_checked("Alpine Retro has failed")
  expect rows(tab)[4..] == [
    "Meridian Re | $210,000,000.00 | $0.00 | $210,000,000.00 | $60,000,000.00",
    "Northgate Re | $130,000,000.00 | $30,000,000.00 | $100,000,000.00 | $50,000,000.00",
    "Alpine Retro | $0.00 | $0.00 | $0.00 | $70,000,000.00",
    "Atlas Fund | $30,000,000.00 | $0.00 | $30,000,000.00 | $160,000,000.00",
  ]
  expect tab.texts(css("tbody b.danger")) == ["$210,000,000.00", "$100,000,000.00"]
}

test "the companies' table sorts by amount, and a second press reverses it" {
  tab = open_tab("/")
  enter_flood(tab, "300m")
  rising = [
    ("Atlas Fund", "$0.00"),
    ("Harbor Home", "$60,000,000.00"),
    ("Alpine Retro", "$62,000,000.00"),
    ("Meridian Re", "$80,000,000.00"),
    ("Northgate Re", "$84,000,000.00"),
    ("Levee & County", "$90,000,000.00"),
    ("Riverside Mutual", "$120,000,000.00"),
    ("Policyholders", "$300,000,000.00"),
  ].map(((name, received)) => "{name} | {received}")
  for order in [rising, rising.reversed()] {
    tab.click(role(:button, "Receives"))
    expect rows(tab).map(it => it.split_text(" | ").list()[..2].join(" | ")) == order
  }
}

test "the contracts' table shows each one stopping at its limit" {
  tab = open_tab("/")
  tab.click("Atlas Fund has failed")
  enter_flood(tab, "2b")
  tab.click(role(:tab, "Contracts"))
  expect rows(tab)[5..10] == [
    "Levee & County | Northgate Re | 2 | 60% of what step 1 leaves | None | $300,000,000.00 | $300,000,000.00 | Paying",
    "Harbor Home | Northgate Re | 1 | Slice from $30M to $130M | $100M | $100,000,000.00 | $100,000,000.00 | At its limit",
    "Meridian Re | Alpine Retro | 1 | Slice from $60M to $260M | $200M | $200,000,000.00 | $200,000,000.00 | At its limit",
    "Northgate Re | Alpine Retro | 2 | 50% of what step 1 leaves, up to $80M | $80M | $80,000,000.00 | $80,000,000.00 | At its limit",
    "Northgate Re | Atlas Fund | 1 | Slice from $100M to $160M | $60M | $60,000,000.00 | $0.00 | Seller failed",
  ]
  enter_flood(tab, "1m")
  expect rows(tab)[6].ends_with("$0.00 | $0.00 | Owes nothing")
  tab.click("Edit the contract from Harbor Home to Northgate Re")
  expect tab.value("From") == "$30M"
}

test "a contract's terms and limit are never rounded, and a cent short isn't at its limit" {
  tab = open_tab("/")
  tab.click(role(:tab, "Contracts"))
  tab.click("Edit the contract from Harbor Home to Northgate Re")
  tab.type("From", "30,000,000.02")
  tab.type("To", "100,000,000.01")
  tab.click("Save")
  tab.click("Edit the contract from Northgate Re to Alpine Retro")
  tab.type("Limit (optional)", "49,999,999.99")
  tab.click("Save")
  expect rows(tab)[6]
    == "Harbor Home | Northgate Re | 1 | Slice from $30,000,000.02 to $100,000,000.01 | $69,999,999.99 | $69,999,999.98 | $69,999,999.98 | Paying"
  expect rows(tab)[8]
    == "Northgate Re | Alpine Retro | 2 | 50% of what step 1 leaves, up to $49,999,999.99 | $49,999,999.99 | $49,999,999.99 | $49,999,999.99 | At its limit"
}

test "a share of a layer stops at that share of its width" {
  tab = open_tab("/")
  store_program(tab, 300 * million, shared_layer)
  tab.click(role(:tab, "Contracts"))
  expect rows(tab) == [
    "Policyholders | Cedant | 2 | 100% of the loss | None | $300,000,000.00 | $300,000,000.00 | Paying",
    "Cedant | Lead | 1 | 60% of the slice from $50M to $150M | $60M | $60,000,000.00 | $60,000,000.00 | At its limit",
    "Cedant | Follow | 1 | 35% of the slice from $50M to $150M | $35M | $35,000,000.00 | $35,000,000.00 | At its limit",
  ]
  tab.click(role(:tab, "Weak links"))
  expect rows(tab)[1..]
    == ["Lead | $60,000,000.00 | 2 | Nobody", "Follow | $35,000,000.00 | 2 | Nobody"]
}

test "the weak links are ranked one at a time, whoever is marked as failed" {
  tab = open_tab("/")
  tab.click("Harbor Home has failed")
  tab.click(role(:tab, "Weak links"))
  expect rows(tab) == [
    "Meridian Re | $210,000,000.00 | 3 | Riverside Mutual, Levee & County",
    "Riverside Mutual | $200,000,000.00 | 1 | Nobody",
    "Alpine Retro | $200,000,000.00 | 6 | Meridian Re",
    "Atlas Fund | $160,000,000.00 | 7 | Alpine Retro",
    "Levee & County | $150,000,000.00 | 1 | Nobody",
    "Northgate Re | $130,000,000.00 | 3 | Harbor Home, Levee & County",
    "Harbor Home | $100,000,000.00 | 1 | Nobody",
  ]

  // This flood puts Atlas past its capital even if everyone pays, so Harbor isn't the cause.
  enter_flood(tab, "2b")
  expect rows(tab).has("Harbor Home | $400,000,000.00 | 1 | Nobody")
}

// Who's named in one row of Weak links.
fn victims_of(tab: BrowserTab, name: Str) -> Text? {
  rows(tab).first_where(it => it.starts_with("{name} |"))?.split_text(" | ").list().last()
}

test "a weak link names those that it falls back on, even if they're past their capital already" {
  tab = open_tab("/")
  tab.click(role(:tab, "Weak links"))
  enter_flood(tab, "700m")
  expect victims_of(tab, "Meridian Re") == "Riverside Mutual (already past), Levee & County"
  expect victims_of(tab, "Northgate Re") == "Harbor Home, Levee & County"
  expect victims_of(tab, "Harbor Home") == "Nobody"
  enter_flood(tab, "900m")
  expect victims_of(tab, "Northgate Re") == "Harbor Home (already past), Levee & County"
}

test "a weak link isn't relied on by those that this flood spares" {
  tab = open_tab("/")
  enter_flood(tab, "100m")
  tab.click(role(:tab, "Weak links"))
  expect rows(tab).has("Alpine Retro | $9,000,000.00 | 3 | Nobody")
  expect rows(tab).has("Atlas Fund | $0.00 | 0 | Nobody")
}

// Every insurer has one contract, with the policyholders.
fn store_insurers(tab: BrowserTab, count: Int) {
  market = market_of(List.filled_by(count, at => (0, at + 1, percentage(100))), insurers: count)
  store_scenario(tab, scenario_of(market, flood: 1000))
}

test "short pages can still be turned once the market shrinks" {
  tab = open_tab("/")
  store_insurers(tab, 25)
  tab.type("Rows per page", "10")
  store_insurers(tab, 11)
  tab.click("Next page")
  expect tab.texts(css("tbody .name")) == ["Company 10", "Company 11"]
}

test "every row of each table can be reached, whatever the page size" {
  (book, page_size) = (each(Book.all), each("10", "25", "50"))
  tab = open_tab("/")
  tab.click(role(:tab, book.title))
  store_insurers(tab, 26)
  tab.type("Rows per page", page_size)
  for insurers in [26, 25, 24, 11, 10, 9] {
    store_insurers(tab, insurers)
    while can_press(tab, "Previous page") { tab.click("Previous page") }
    var seen = rows(tab)
    while can_press(tab, "Next page") {
      tab.click("Next page")
      seen.append(rows(tab))
    }

    expect Set.of(seen).size == insurers + if book == :companies { 1 } else { 0 }
  }
}

fn can_press(tab: BrowserTab, button: Str) -> Bool {
  tab.is_visible(button) and not tab.is_disabled(button)
}

test "the tables say when they're empty" {
  tab = open_tab("/")
  start_from(tab, "An empty market")
  tab.click(role(:tab, "Contracts"))
  expect tab.is_visible("There are no contracts yet.")
  tab.click(role(:tab, "Weak links"))
  expect tab.is_visible("There are no companies yet.")
}

test "the table holds still under her hand, though a failure lengthens what's above it" {
  tab = open_tab("/")
  tab.focus("Atlas Fund has failed")
  before = tab.bounding_box("Atlas Fund has failed").y
  tab.click("Atlas Fund has failed")
  expect (tab.bounding_box("Atlas Fund has failed").y - before).abs() < 1.0
}
