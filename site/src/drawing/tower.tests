import ../rules/fixtures { contracts_of, crowded_market, percentage, slice }
import ../rules/contracts { Terms }
import ../rules/program { stages_of }

fn blocks_of(all_terms: [Terms]) -> List<Block> {
  stack(contracts_of(all_terms.map(terms => (0, 1, terms))))
}

test "a block keeps its place when its neighbors end" {
  blocks =
    blocks_of([slice(100, 200, rate: 500), slice(50, 150, rate: 6000), slice(50, 150, rate: 3500)])
  expect blocks.flat_map(it => it.strips).map(it => (it.left, it.width))
    == [(0, 6000), (6000, 3500), (9500, 500)]
  expect gaps_in(blocks) == [
    Gap { from: 0, to: 50, rate: 10_000 },
    Gap { from: 50, to: 100, rate: 500 },
    Gap { from: 150, to: 200, rate: 9500 },
    Gap { from: 200, to: none, rate: 10_000 },
  ]
}

test "a block goes on both sides of one that's in its way" {
  blocks =
    blocks_of([slice(0, 10, rate: 3000), slice(1, 20, rate: 4000), slice(10, 20, rate: 5000)])
  expect blocks[2].strips == [Strip { left: 0, width: 3000 }, Strip { left: 7000, width: 2000 }]
}

test "a percentage ends where its limit is used up" {
  blocks =
    blocks_of([percentage(2500, limit: 80), percentage(1), percentage(1, limit: money.max_cents)])
  expect blocks.map(it => it.to) == [some(320), none, none]
}

test "a cent's layer can be seen beside a trillion dollars" {
  heights = measure(blocks_of([slice(0, 1), slice(1, money.max_cents)]), 1)
  expect heights.edges[1] == thinnest_layer and heights.loss == thinnest_layer
}

test "at every amount, the blocks lie side by side and the gap is the rest" (seed: u32) {
  for stage in stages_of(crowded_market(seed).covers[0], 0) {
    blocks = stack(stage.contracts)
    expect blocks.map(it => it.contract).sorted_by(it => it.id) == stage.contracts
    expect blocks.all(block => block.strips.sum(it => it.width) == block.contract.terms.rate())
    gaps = gaps_in(blocks)
    for cent in 0..100 {
      strips = blocks.filter(it => it.covers(cent)).flat_map(it => it.strips)
      var reached = 0
      for strip in strips.sorted_by(it => it.left) {
        expect reached <= strip.left < strip.left + strip.width <= whole
        reached = strip.left + strip.width
      }

      empty = gaps.filter(it => it.from <= cent < (it.to else 100)).sum(it => it.rate)
      expect strips.sum(it => it.width) + empty == whole
    }
  }
}

test "the loss is drawn on the right side of every edge" (seed: u32, loss: u8) {
  for stage in stages_of(crowded_market(seed).covers[0], loss) {
    heights = measure(stack(stage.contracts), stage.loss)
    expect heights.loss < heights.top
    for amount, y in heights.edges {
      expect (y < heights.loss, y > heights.loss) == (amount < stage.loss, amount > stage.loss)
      expect y < heights.top
    }
  }
}
