import ../rules/fixtures { Offer, Party, Small, market_from, market_of, percentage }
import ../rules/settlement { settle }

fn is_near(a: F64, b: F64) -> Bool { (a - b).abs() < 0.001 }

test "tanks and streams are drawn to the flood's scale, and stack without a gap" {
  market = market_of([(0, 1, percentage(5000)), (0, 2, percentage(2000))])
  layout = lay_out(market, settle(market, 1000, [2]))
  expect layout.tanks.map(it => it.depth) == [300.0, 150.0, 60.0, 0.0, 0.0, 0.0]
  [first, second] = layout.streams else panic("there are two contracts")
  expect (first.thickness, second.thickness) == (150.0, 60.0)
  expect is_near(first.edge[0].y, layout.tanks[0].top)
  expect is_near(second.edge[0].y, layout.tanks[0].top + 150.0)
  expect is_near(second.edge[1].y, layout.tanks[2].top)
}

test "streams arrive one below another, and don't cross needlessly" {
  market = market_of([
    (0, 1, percentage(6000)),
    (0, 2, percentage(4000)),
    (1, 4, percentage(10_000)),
    (2, 3, percentage(10_000)),
    (3, 5, percentage(10_000)),
    (4, 5, percentage(10_000)),
  ])
  layout = lay_out(market, settle(market, 1000, []))
  expect layout.tanks[4].top < layout.tanks[3].top
  expect is_near(layout.streams[5].edge[1].y, layout.tanks[5].top)
  expect is_near(layout.streams[4].edge[1].y, layout.tanks[5].top + 180.0)
}

test "a band runs down the middle of its stream" {
  market = market_of([(0, 1, percentage(5000))])
  edge: List<Point> = [Point { x: 0.0, y: 0.0 }, Point { x: 8.0, y: 2.0 }]
  stream = Stream { payment: settle(market, 0, []).payments[0], thickness: 6.0, edge }
  expect stream.outline(2.0)
    == "M0.0,2.0 C4.0,2.0 4.0,4.0 8.0,4.0 L8.0,6.0 C4.0,6.0 4.0,4.0 0.0,4.0 Z"
}

fn runs_into(tank: Tank, corner: Point, height: F64) -> Bool {
  is_near(tank.x, corner.x)
    and corner.y < tank.top + tank.depth
    and tank.top - label_height < corner.y + height
}

fn holds(tank: Tank, y: F64, thickness: F64) -> Bool {
  tank.top - 0.001 <= y and y + thickness <= tank.top + tank.depth + 0.001
}

test "nothing overlaps, and each stream joins its own tanks" (
  offers: List<Offer>,
  flood: Small,
  failed: Party,
) {
  market = market_from(offers)
  layout = lay_out(market, settle(market, flood, [failed]))
  tanks = Map.of(layout.tanks, it => (it.id, it))
  for tank in layout.tanks {
    expect label_height <= tank.top and tank.top + tank.depth <= layout.height
    expect 0.0 <= tank.x and tank.x + tank_width <= layout.width
    expect layout.tanks.count(
      it => runs_into(
        it,
        Point { x: tank.x, y: tank.top - label_height },
        tank.depth + label_height,
      )
    ) == 1
  }

  for stream in layout.streams {
    (contract, edge) = (stream.payment.contract, stream.edge)
    expect holds(tanks[contract.buyer], edge[0].y, stream.thickness)
    expect holds(tanks[contract.seller], edge[edge.size - 1].y, stream.thickness)
    for at in 1..edge.size - 1 {
      expect edge[at - 1].x < edge[at].x < edge[at + 1].x
      expect not layout.tanks.any(it => runs_into(it, edge[at], stream.thickness))
    }
  }
}
