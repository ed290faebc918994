// The geometry of one step as a broker draws it, with amounts upward and shares across.
import ../rules/contracts { Contract, start_of }
import ../rules/money { Cents, whole }

// These are in pixels.
const full_height = 170.0
const thinnest_layer = 24.0
const headroom = 26.0

// A stretch of the way across, in hundredths of a percent.
pub data Strip { left: Int, width: Int }

// A block with no `to` goes on upward. It has several strips only if no one gap was wide enough.
pub data Block { contract: Contract, from: Cents, to: Cents?, strips: List<Strip> }

// `contracts` are one step of a cover. Going up from the ground, each finds room beside the others.
pub fn stack(contracts: [Contract]) -> List<Block> {
  var blocks = List<Block>()
  for contract in contracts.sorted_by(it => (it.terms is :slice(_), start_of(it))) {
    from = start_of(contract)
    taken = blocks.filter(it => it.contract.terms.spans(from)).flat_map(it => it.strips)
    strips = find_room(contract.terms.rate(), free_of(taken))
    blocks.push(Block { contract, from, to: end_of(contract), strips })
  }

  blocks
}

// A percentage ends at the loss that uses up its limit, if any loss can.
fn end_of(contract: Contract) -> Cents? {
  match contract.terms {
    :slice(slice) => slice.to
    :percentage(percentage) => Cents.of(((try percentage.limit) * whole).ceil_div(percentage.rate))
  }
}

fn free_of(taken: [Strip]) -> List<Strip> {
  var free = List<Strip>(), left = 0
  for strip in taken.sorted_by(it => it.left) + [Strip { left: whole, width: 0 }] {
    if left < strip.left { free.push(Strip { left, width: strip.left - left }) }
    left = strip.left + strip.width
  }

  free
}

fn find_room(width: Int, free: [Strip]) -> List<Strip> {
  if free.first_where(it => it.width >= width) is some(gap) { return [Strip { ..gap, width }] }

  var strips = List<Strip>(), needed = width
  for gap in free {
    strips.push(Strip { ..gap, width: min(gap.width, needed) })
    needed -= gap.width
    if needed <= 0 { return strips }
  }

  panic("a step's cover never passes 100%")
}

// Between these amounts, `rate` of each dollar has no cover in the step.
pub data Gap { key from: Cents, to: Cents?, rate: Int }

pub fn gaps_in(blocks: [Block]) -> List<Gap> {
  var gaps = List<Gap>()
  for from in edges_of(blocks) {
    rate = whole - blocks.sum(it => if it.covers(from) { it.contract.terms.rate() } else { 0 })
    if gaps.last()?.rate == rate { continue }
    if not gaps.is_empty() { gaps[gaps.size - 1].to = from }
    gaps.push(Gap { from, to: none, rate })
  }

  gaps.filter(it => it.rate > 0)
}

fn Block.covers(self, cent: Int) -> Bool { @from <= cent and not (@to is some(to) and to <= cent) }

// The ground, and then each amount where a block starts or ends.
fn edges_of(blocks: [Block]) -> List<Cents> {
  var edges = Set<Cents>.of([0])
  for block in blocks {
    edges.add(block.from)
    if block.to is some(to) { edges.add(to) }
  }

  edges.keys().sorted()
}

// How far above the ground each edge is drawn, and the loss, and the top of the picture.
pub data Heights { edges: Map<Cents, F64>, loss: F64, top: F64 }

// Heights are to scale, except that a thin layer is stretched until a name fits in it.
pub fn measure(blocks: [Block], loss: Cents) -> Heights {
  amounts = edges_of(blocks)
  highest = amounts[amounts.size - 1]
  pixels_a_cent = full_height / F64(max(max(highest, loss), 1))

  var edges = Map<Cents, F64>(), y = 0.0, waterline = 0.0
  edges[0] = 0.0
  for at in 1..amounts.size {
    (from, to) = (amounts[at - 1], amounts[at])
    depth = max(F64(to - from) * pixels_a_cent, thinnest_layer)
    if loss > from {
      waterline = y + depth * (F64(min(loss, to) - from) / F64(to - from))
    }

    y += depth
    edges[to] = y
  }

  if loss > highest { waterline = y + F64(loss - highest) * pixels_a_cent }
  Heights { edges, loss: waterline, top: max(max(y, waterline), full_height) + headroom }
}
