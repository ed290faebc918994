// The geometry of the flow diagram. Every height in it stands for money, on one scale.
import ../rules/contracts { CompanyId }
import ../rules/market { Market }
import ../rules/settlement { Payment, Settlement }
import ./columns { Slot, arrange, slot_of }

pub const tank_width = 138.0
pub const label_height = 44.0
const flood_height = 300.0
const least_width = 1000.0
const least_reach = 66.0
const gap = 22.0
const margin = 6.0

// A company, drawn as deep as the loss that it's asked to pay. Its label sits on `top`.
pub data Tank { key id: CompanyId, x: F64, top: F64, depth: F64 }

pub data Point { x: F64, y: F64 }

// A contract, drawn as thick as what it owes. `edge` runs along its top, from buyer to seller.
pub data Stream { payment: Payment, thickness: F64, edge: List<Point> }

pub data Layout { width: F64, height: F64, tanks: List<Tank>, streams: List<Stream> }

pub fn height_of(cents: Int, settlement: Settlement) -> F64 {
  flood_height * F64(cents) / F64(max(settlement.flood, 1))
}

pub fn lay_out(market: Market, settlement: Settlement) -> Layout {
  slots = arrange(market)
  width =
    max(least_width, F64(slots.size) * (tank_width + least_reach) - least_reach + 2.0 * margin)
  var height = 0.0
  for column in slots { height = max(height, column_height(column)) }

  corners = place(slots, settlement, width, height)
  tanks = market.companies.map(it => {
    corner = corners[:company(it.id)]
    Tank { id: it.id, x: corner.x, top: corner.y, depth: depth(:company(it.id), settlement) }
  })

  streams = settlement.payments.map(it => route(it, market, settlement, corners))
  Layout { width, height, tanks, streams }
}

// No column carries more than the flood, so this is enough whatever its size.
fn column_height(column: [Slot]) -> F64 {
  flood_height + column.sum(slot => headroom(slot) + spacing(slot))
}

fn headroom(slot: Slot) -> F64 {
  if slot is :company(_) { label_height } else { 0.0 }
}

fn spacing(slot: Slot) -> F64 {
  if slot is :company(_) { gap } else { gap / 3.0 }
}

fn depth(slot: Slot, settlement: Settlement) -> F64 {
  cents = match slot {
    :company(id) => settlement.received(id) + settlement.unpaid_by(id)
    :lane(id, _) => settlement.payments.sum(it => if it.contract.id == id { it.owed } else { 0 })
  }

  height_of(cents, settlement)
}

// Finds the top left corner of each slot's money. A column's spare room is shared among its slots.
fn place(slots: [List<Slot>], settlement: Settlement, width: F64, height: F64) -> Map<Slot, Point> {
  pitch = (width - tank_width - 2.0 * margin) / F64(max(slots.size - 1, 2))
  var corners = Map<Slot, Point>()
  for tier, column in slots {
    used = column.sum(slot => headroom(slot) + spacing(slot) + depth(slot, settlement))
    spare = (height - used) / F64(column.size + 1)
    var y = 0.0
    for slot in column {
      y += spare + spacing(slot) / 2.0 + headroom(slot)
      corners[slot] = Point { x: margin + F64(tier) * pitch, y }
      y += depth(slot, settlement) + spacing(slot) / 2.0
    }
  }

  corners
}

fn route(
  payment: Payment,
  market: Market,
  settlement: Settlement,
  corners: Map<Slot, Point>,
) -> Stream {
  (buyer, seller) = (payment.contract.buyer, payment.contract.seller)
  (first, last) = (market.tiers[buyer], market.tiers[seller])

  // Streams are stacked on a tank in the order of their other ends, so that they don't cross there.
  leaving = settlement.claims_by(buyer).sorted_by(it => corner_in(first + 1, it, market, corners).y)
  arriving =
    settlement.claims_on(seller).sorted_by(it => corner_in(last - 1, it, market, corners).y)
  (start, end) = (corners[:company(buyer)], corners[:company(seller)])

  var edge = List<Point>()
  edge.push(Point { x: start.x + tank_width, y: start.y + above(payment, leaving, settlement) })
  for tier in first + 1..last {
    lane = corner_in(tier, payment, market, corners)
    edge.extend([lane, Point { x: lane.x + tank_width, y: lane.y }])
  }

  edge.push(Point { x: end.x, y: end.y + above(payment, arriving, settlement) })
  Stream { payment, thickness: height_of(payment.owed, settlement), edge }
}

fn corner_in(tier: Int, payment: Payment, market: Market, corners: Map<Slot, Point>) -> Point {
  corners[slot_of(market, payment.contract, tier) else panic("the contract reaches this tier")]
}

fn above(payment: Payment, stack: [Payment], settlement: Settlement) -> F64 {
  position = stack.find(payment) else panic("a payment is among its own parties' claims")
  height_of(stack[..position].sum(it => it.owed), settlement)
}

// An SVG path round a band of this thickness, down the middle of the stream.
pub fn Stream.outline(self, thickness: F64) -> Text {
  upper = @line_at((@thickness - thickness) / 2.0)
  lower = @line_at((@thickness + thickness) / 2.0)
  "M{curve(upper)} L{curve(lower.reversed())} Z"
}

// An SVG path along the stream, where 0 is its top edge and 1 its bottom.
pub fn Stream.current(self, level: F64) -> Text { "M{curve(@line_at(level * @thickness))}" }

fn Stream.line_at(self, drop: F64) -> List<Point> {
  @edge.map(it => Point { x: it.x, y: it.y + drop })
}

fn curve(points: [Point]) -> Text {
  var path = pair(points[0].x, points[0].y)
  for at in 1..points.size {
    (from, to) = (points[at - 1], points[at])
    middle = (from.x + to.x) / 2.0
    path.add(" C{pair(middle, from.y)} {pair(middle, to.y)} {pair(to.x, to.y)}")
  }

  path
}

pub fn pair(x: F64, y: F64) -> Text { "{x.to_fixed(1)},{y.to_fixed(1)}" }
