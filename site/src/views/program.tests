import test_tabs { BoundingBox, BrowserTab, css, open_tab }
import ../rules/fixtures { percentage, slice }
import ../rules/money { million }
import ../testing/driving {
  add_company, begin_contract, choose_file, inspect, open_program, start_from,
}
import ../testing/reading { figures }
import ../testing/storing { Purchase, quota_and_layer, shared_layer }

with test_tabs

const three_steps: List<Purchase> = [
  Purchase { seller: "Top", terms: slice(100 * million, 500 * million), step: 9 },
  Purchase { seller: "Half", terms: slice(100 * million, 300 * million, rate: 5000), step: 4 },
  Purchase { seller: "Capped", terms: percentage(2500, limit: 80 * million), step: 1 },
  Purchase { seller: "Fifth", terms: percentage(2000), step: 4 },
]

// Each step, and then what goes into it, what it owes and what it leaves.
fn steps(tab: BrowserTab) -> List<Text> {
  tab.texts(css(".stage :is(h3, dd)")).chunks(4).map(it => it.join(" | "))
}

fn debts(tab: BrowserTab) -> List<Text> {
  tab.texts(css(".sellers li > span")).chunks(2).map(it => it.join(" "))
}

test "a program gives what goes into each step, what it owes and what it leaves" {
  tab = open_program(400, three_steps)
  expect steps(tab) == [
    "Step 1 | $400,000,000.00 | $80,000,000.00 | $320,000,000.00",
    "Step 4 | $320,000,000.00 | $164,000,000.00 | $156,000,000.00",
    "Step 9 | $156,000,000.00 | $56,000,000.00 | $100,000,000.00",
  ]
  expect debts(tab) == [
    "Capped $80,000,000.00",
    "Half $100,000,000.00",
    "Fifth $64,000,000.00",
    "Top $56,000,000.00",
  ]
  expect tab.is_visible("That leaves Cedant with $100,000,000.00.")
  tab.click("See its program")
  expect tab.is_focused(css("#program"))
}

test "only those who have bought cover have a program" {
  tab = open_program(120, shared_layer)
  inspect(tab, "Policyholders")
  expect steps(tab) == ["Step 2 | $120,000,000.00 | $120,000,000.00 | $0.00"]
  inspect(tab, "Lead")
  expect tab.count(css(".program")) == 0 and not tab.is_visible("See its program")
}

test "the policyholders have an account and a program, as a company does" {
  tab = open_tab("/")
  inspect(tab, "Policyholders")
  expect tab.texts(css(".incoming li")) == ["The whole flood falls here first."]
  expect steps(tab) == ["Step 2 | $500,000,000.00 | $450,000,000.00 | $50,000,000.00"]
  expect tab.texts(css(".uncovered")) == ["Uncovered: 10% of any loss."]
  start_from(tab, "All eggs in one basket")
  inspect(tab, "Policyholders")
  expect tab.texts(css(".uncovered")) == ["Nothing is uncovered."]
}

test "nothing goes into a failed company's program" {
  tab = open_program(120, shared_layer)
  tab.click("Mark as failed")
  expect steps(tab) == ["Step 1 | $0.00 | $0.00 | $0.00"]
  expect tab.is_visible("Cedant has failed, so it claims nothing.")
}

test "a swap is one change to undo, and outlasts a reload and a download" {
  tab = open_program(200, quota_and_layer)
  layer_first: List<Text> = ["Layer $100,000,000.00", "Quota $50,000,000.00"]
  quota_first: List<Text> = ["Quota $100,000,000.00", "Layer $50,000,000.00"]
  expect debts(tab) == layer_first
  tab.click(each("Move step 2 earlier", "Move step 1 later"))
  expect debts(tab) == quota_first and figures(tab)[2] == "$50,000,000.00"
  expect steps(tab) == [
    "Step 1 | $200,000,000.00 | $100,000,000.00 | $100,000,000.00",
    "Step 2 | $100,000,000.00 | $50,000,000.00 | $50,000,000.00",
  ]
  tab.click("Undo")
  expect debts(tab) == layer_first and tab.is_disabled("Undo")
  tab.click("Redo")
  expect debts(tab) == quota_first

  tab.reload()
  tab.click("Download")
  friend = open_tab("/", browser: "friend")
  choose_file(friend, tab.downloads()[0].text())
  for reader in [tab, friend] {
    inspect(reader, "Cedant")
    expect debts(reader) == quota_first
  }
}

test "a later step doesn't pick up what an earlier one fails to pay" {
  tab = open_program(200, quota_and_layer)
  tab.click("Move step 2 earlier")
  tab.click("Quota has failed")
  inspect(tab, "Cedant")
  expect steps(tab)[1] == "Step 2 | $100,000,000.00 | $50,000,000.00 | $50,000,000.00"
  expect debts(tab) == ["Quota Failed $100,000,000.00", "Layer $50,000,000.00"]
  expect tab.is_visible(
    "That leaves Cedant with $150,000,000.00, of which $100,000,000.00 fell back."
  )
}

test "a whole step swaps with its neighbor in use, if it has one" {
  tab = open_program(400, three_steps)
  expect tab.is_disabled("Move step 1 earlier") and tab.is_disabled("Move step 9 later")
  expect tab.count(css(".stage button:disabled")) == 2
  tab.click("Move step 4 later")
  expect tab.texts(css(".stage h3")) == ["Step 1", "Step 4", "Step 9"]
  expect debts(tab)
    == ["Capped $80,000,000.00", "Top $220,000,000.00", "Half $0.00", "Fifth $20,000,000.00"]
  expect tab.is_focused(css("#step-9"))
}

fn is_near(drawn: F64, expected: F64) -> Bool { (drawn - expected).abs() < 2.0 }

test "a shared layer is drawn with its uncovered part empty, and a line at the loss" {
  tab = open_program(120, shared_layer)
  expect tab.texts(css(".block")) == ["Lead 60%", "Follow 35%"]
  expect tab.texts(css(".edge")) == ["$0", "$50M", "$150M"]
  expect tab.texts(css(".uncovered"))
    == ["Uncovered: all below $50M; 5% from $50M to $150M; all above $150M."]
  expect tab.texts(css(".waterline b")) == ["$120M"]

  plot = tab.bounding_box(css(".plot"))
  lead = tab.bounding_box("Lead: 60% of the slice from $50M to $150M")
  follow = tab.bounding_box("Follow: 35% of the slice from $50M to $150M")
  expect is_near(lead.x, plot.x) and is_near(lead.width, 0.6 * plot.width)
  expect is_near(follow.x, lead.x + lead.width) and is_near(follow.width, 0.35 * plot.width)
  expect is_near(lead.y + 1.5 * lead.height, plot.y + plot.height) and follow.y == lead.y
  expect is_near(tab.bounding_box(css(".waterline")).y, lead.y + 0.3 * lead.height)
}

test "each step is drawn with its own loss and gaps" {
  tab = open_program(400, three_steps)
  expect tab.texts(css(".waterline b")) == ["$400M", "$320M", "$156M"]
  expect tab.texts(css(".uncovered")) == [
    "Uncovered: 75% below $320M; all above $320M.",
    "Uncovered: 80% below $100M; 30% from $100M to $300M; 80% above $300M.",
    "Uncovered: all below $100M; all above $500M.",
  ]
}

test "what's uncovered above a percentage's limit can only be covered in another step" {
  tab = open_program(500, [
    Purchase { seller: "Capped", terms: percentage(10_000, limit: 100 * million), step: 1 },
  ])
  expect tab.texts(css(".uncovered")) == ["Uncovered: all above $100M."]
  add_company(tab, "Layer")
  begin_contract(tab, "Cedant", "Layer")
  tab.click("A slice")
  tab.type("From", "100m")
  tab.type("To", "200m")
  tab.click("Save")
  expect tab.texts(css("form [role=alert]"))
    == ["Cedant would have more than 100% cover in step 1: 200% from $100M."]

  tab.type("Step (optional)", "2")
  tab.click("Save")
  inspect(tab, "Cedant")
  expect steps(tab)[1] == "Step 2 | $400,000,000.00 | $100,000,000.00 | $300,000,000.00"
  expect figures(tab)[2] == "$300,000,000.00"
}

test "a block marks a failed seller, and opens its contract" {
  tab = open_program(120, shared_layer)
  tab.click("Follow has failed")
  inspect(tab, "Cedant")
  expect tab.texts(css(".block.failed")) == ["Follow 35%, failed"]
  tab.click(css(".block.failed"))
  expect tab.value("Who sells it") == "Follow" and tab.value("Share (optional)") == "35%"
  tab.type("Share (optional)", "40")
  tab.click("Save")
  expect tab.texts(css(".uncovered")) == ["Uncovered: all below $50M; all above $150M."]
}

// Six sellers share the lowest layer, whose top is `millions`, and the third of them has failed.
fn open_crowded_layer(millions: Int) -> BrowserTab {
  sharers = [
    ("Lead Re", 3000), ("Alpen Rück", 2000), ("Syndicate 2003", 1500), ("Bermuda Cat", 1500),
    ("Pacific Re", 1250), ("Nordic Re", 750),
  ].map(((seller, rate)) => Purchase {
    seller,
    terms: slice(25 * million, millions * million, rate: rate),
  })

  tab = open_program(
    500,
    sharers + [
      Purchase { seller: "Middle", terms: slice(millions * million, 200 * million) },
      Purchase { seller: "Top", terms: slice(200 * million, 600 * million) },
    ],
  )
  tab.resize(1280, 900)
  tab.click("Syndicate 2003 has failed")
  inspect(tab, "Cedant")
  tab
}

fn is_within(inner: BoundingBox, outer: BoundingBox) -> Bool {
  outer.x - 0.5 <= inner.x
    and inner.x + inner.width <= outer.x + outer.width + 0.5
    and outer.y - 0.5 <= inner.y
    and inner.y + inner.height <= outer.y + outer.height + 0.5
}

test "six sellers in a low layer each show a name, apart from its neighbors" {
  tab = open_crowded_layer(75)
  expect tab.texts(css(".block b"))[..6]
    == ["Lead Re", "Alpen Rück", "Syndicate 2003", "Bermuda Cat", "Pacific Re", "Nordic Re"]
  labels = tab.bounding_boxes(css(".block > span"))
  names = tab.bounding_boxes(css(".block b"))
  shares = tab.bounding_boxes(css(".block small"))
  for at in 0..6 {
    expect is_within(names[at], labels[at]) and names[at].width >= 20.0

    // A label hides what's outside it, so a share shows whole or not at all.
    is_hidden = shares[at].y >= labels[at].y + labels[at].height - 0.5
    expect is_hidden or is_within(shares[at], labels[at])
    if at > 0 {
      expect labels[at].x - (labels[at - 1].x + labels[at - 1].width) >= 5.0
    }
  }

  expect is_within(shares[0], labels[0]) and not is_within(shares[5], labels[5])
}

test "a name that runs up a narrow block doesn't give way to its share either" {
  tab = open_crowded_layer(190)
  label = tab.bounding_boxes(css(".block > span"))[5]
  name = tab.bounding_boxes(css(".block b"))[5]
  expect name.height > 35.0 and name.width < 20.0 and is_within(name, label)
  expect not is_within(tab.bounding_boxes(css(".block small"))[5], label)
}

test "a program with long names, a sliver and the largest amounts fits a phone" {
  tab = open_program(1_000_000, [
    Purchase {
      seller: "Hochwasserrückversicherungsaktiengesellschaftsverband",
      terms: slice(1, money.max_cents - 1, rate: 9999),
    },
    Purchase { seller: "Sliver", terms: percentage(1, limit: 0), step: 1 },
  ])
  tab.resize(360, 740)
  tab.click("Sliver: 0.01% of the loss, up to $0")
  expect tab.value("Percentage") == "0.01%"
  tab.click("Cancel")
  expect not tab.overflows_horizontally(css("html"))
}
