import ../drawing/layout { Stream, Tank, height_of, label_height, tank_width }
import ../model
import ../rules/money
import ../rules/solvency { shortfall }
import ../selection
import ../wording

// A band that's thinner than this has no room for its amount.
const text_height = 13.0

// A company in the diagram. It has a band for each contract that it bought, and one for the rest.
pub view Vessel(tank: Tank, outflows: [Stream]) {
  live name = model.market.name(tank.id)
  live kept = model.outcome.kept(tank.id)
  live silt = @kept - model.outcome.fell_back(tank.id)
  live has_failed = model.has_failed(tank.id)
  live is_overwhelmed =
    model.market.company(tank.id) is some(company) and shortfall(company, model.outcome) > 0
  live summary = if @has_failed {
    "can't pay {money.rounded(model.outcome.unpaid_by(tank.id))}"
  } else {
    "keeps {money.rounded(@kept)} of {money.rounded(model.outcome.received(tank.id))}"
  }

  <g
    class="tank"
    class.failed={@has_failed}
    class.aside={selection.is_aside(tank.id)}
    class.chosen={selection.company?.id == tank.id}
    data-company={tank.id}
    transform="translate({tank.x} {tank.top})"
    data-tip="{@name} {@summary}"
    role="button"
    tabindex="0"
    aria-label="Inspect {@name}"
    on.click={selection.choose(tank.id)}
    on.keydown.enter={selection.choose(tank.id)}
    on.keydown.space.prevent={selection.choose(tank.id)}
  >
    <rect class="label" y={-label_height} width={tank_width} height={label_height}/>
    // SVG's own text can't end in an ellipsis.
    <foreignObject
      x="9"
      y={5.0 - label_height}
      width={tank_width - 12.0}
      height={label_height - 5.0}
    >
      <p class="name">{@name}</p>
      <p class="summary">{@summary}</p>
    </foreignObject>
    for stream in outflows key stream.payment.contract.id {
      <Band
        class={if stream.payment.unpaid() > 0 { "returned" } else { "passed" }}
        top={stream.edge[0].y - tank.top}
        cents={stream.payment.owed}
        notes={wording.terms_label(stream.payment.contract)}
      />
    }
    <Band class="kept" top={tank.depth - height_of(@silt, model.outcome)} cents={@silt}/>
    if @has_failed {
      <rect width={tank_width} height={tank.depth} fill="url(#hatching)"/>
    }
    <rect
      class="rim"
      y={-label_height}
      width={tank_width}
      height={label_height + tank.depth}
      rx="2"
    />
    if @is_overwhelmed {
      <g class="warning-flag" transform="translate({tank_width - 48.0} {-label_height - 2.0})">
        <rect x="-43" y="-8" width="86" height="15" rx="7.5"/>
        <text y="3">"out of capital"</text>
      </g>
    }
  </g>
}

view Band(top: F64, cents: Int, notes: [Text] = [], ...g) {
  live height = height_of(cents, model.outcome)

  if cents > 0 {
    <g ...>
      <rect y={top} width={tank_width} height={@height}/>
      if @height >= text_height {
        lines = (@height / text_height).floor().to_int_clamped(0, notes.size)
        first = top + (@height - F64(lines - 1) * text_height) / 2.0
        for line in 0..lines {
          <text class="note" x="9" y={first + F64(line) * text_height}>{notes[line]}</text>
        }
        <text class="sum" x={tank_width - 7.0} y={top + @height / 2.0}>{money.rounded(cents)}</text>
      }
    </g>
  }
}
