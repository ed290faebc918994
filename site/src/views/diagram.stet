// The flow diagram, in which the loss runs from left to right and settles as it goes.
import extra/zoomable { Zoomable }
import ../drawing/layout { Stream, Tank, height_of, label_height, lay_out, tank_width }
import ../editing
import ../model
import ../rules/market { policyholders }
import ../rules/money
import ../selection
import ../wording

// A band that's thinner than this has no room for its amount.
const text_height = 13.0
const longest_label = 17

live layout = lay_out(model.market, model.outcome)

pub view Diagram() {
  <Zoomable label="How the loss flows" most={4.0}>
    <svg class="diagram" viewBox="0 0 {@layout.width} {@layout.height}">
      <pattern
        id="hatching"
        width="8"
        height="8"
        patternUnits="userSpaceOnUse"
        patternTransform="rotate(45)"
      >
        <rect class="hatch" width="2" height="8"/>
      </pattern>
      for stream in @layout.streams key stream.payment.contract.id { <Ribbon stream={stream}/> }
      for tank in @layout.tanks { <Vessel tank={tank}/> }
    </svg>
  </Zoomable>
  <ul class="legend">
    <li><span class="swatch passed"></span>"Passed on"</li>
    <li><span class="swatch kept"></span>"Kept"</li>
    <li><span class="swatch returned"></span>"Kept because a company failed"</li>
    if selection.company is some(chosen) and chosen.id != policyholders {
      <li>
        <span class="swatch thread" class.doomed={model.has_failed(chosen.id)}></span>
        "Bound for {chosen.name}"
      </li>
    } else {
      <li>"Choose a company to see its account, or a stream to edit its contract."</li>
    }
  </ul>
}

// A click on a stream is only a shortcut. The keyboard reaches its contract through an account.
view Ribbon(stream: Stream) {
  live payment = stream.payment
  live strand = selection.strands?.get(@payment.contract.id)
  live currents = (stream.thickness / 16.0).ceil().to_int_clamped(0, 20)

  <g
    class="stream"
    class.aside={
      selection.company is some(chosen) and @strand is none and chosen.id != @payment.contract.buyer
    }
    class.broken={model.has_failed(@payment.contract.seller)}
    data-contract={@payment.contract.id}
    role="presentation"
    on.click={editing.change_contract(@payment.contract)}
  >
    <title>
      "{model.market.name(@payment.contract.buyer)} to {model.market.name(@payment.contract.seller)}: "
      {money.exact(@payment.owed)}
      if @payment.unpaid() > 0 { " unpaid" }
    </title>
    if @payment.owed == 0 {
      <path class="dry" d={stream.current(0.0)}/>
    } else {
      <path class="bed" d={stream.outline(max(stream.thickness, 1.0))}/>
    }
    if @strand is some(cents) and selection.company is some(chosen) {
      <path
        class="strand"
        class.doomed={model.has_failed(chosen.id)}
        d={stream.outline(height_of(cents, model.outcome))}
      />
    }
    for line in 0..@currents {
      <path
        class="current"
        d={stream.current((F64(line) + 0.5) / F64(@currents))}
        style.animation-delay="{line * line * -370}ms"
      />
    }
  </g>
}

view Vessel(tank: Tank) {
  live name = model.market.name(tank.id)
  live kept = model.outcome.kept(tank.id)
  live silt = @kept - model.outcome.fell_back(tank.id)
  live has_failed = model.has_failed(tank.id)
  live outflows = @layout.streams.filter(it => it.payment.contract.buyer == tank.id)
  live summary = if @has_failed {
    "can't pay {money.rounded(model.outcome.unpaid_by(tank.id))}"
  } else {
    "keeps {money.rounded(@kept)} of {money.rounded(model.outcome.received(tank.id))}"
  }

  <g
    class="tank"
    class.failed={@has_failed}
    class.aside={selection.is_aside(tank.id)}
    class.chosen={selection.company?.id == tank.id}
    data-company={tank.id}
    transform="translate({tank.x} {tank.top})"
    role="button"
    tabindex="0"
    aria-label="Inspect {@name}"
    on.click={selection.choose(tank.id)}
    on.keydown.enter={selection.choose(tank.id)}
    on.keydown.space.prevent={selection.choose(tank.id)}
  >
    <title>"{@name} {@summary}"</title>
    <rect class="label" y={-label_height} width={tank_width} height={label_height}/>
    <text class="name" x="9" y="-26">{shorten(@name)}</text>
    <text class="summary" x="9" y="-10">{@summary}</text>
    for stream in @outflows key stream.payment.contract.id {
      <Band
        class={if stream.payment.unpaid() > 0 { "returned" } else { "passed" }}
        top={stream.edge[0].y - tank.top}
        cents={stream.payment.owed}
        note={wording.terms_label(stream.payment.contract)}
      />
    }
    <Band class="kept" top={tank.depth - height_of(@silt, model.outcome)} cents={@silt}/>
    if @has_failed {
      <rect width={tank_width} height={tank.depth} fill="url(#hatching)"/>
    }
    <rect
      class="rim"
      y={-label_height}
      width={tank_width}
      height={label_height + tank.depth}
      rx="2"
    />
  </g>
}

view Band(top: F64, cents: Int, note: Str = "", ...g) {
  live height = height_of(cents, model.outcome)

  if cents > 0 {
    <g ...>
      <rect y={top} width={tank_width} height={@height}/>
      if @height >= text_height {
        if not note.is_empty() {
          <text class="note" x="9" y={top + @height / 2.0}>{note}</text>
        }
        <text class="sum" x={tank_width - 7.0} y={top + @height / 2.0}>{money.rounded(cents)}</text>
      }
    </g>
  }
}

fn shorten(name: Str) -> Text {
  if name.char_count() <= longest_label {
    name
  } else {
    "{name.first_bytes(longest_label - 1).trim()}…"
  }
}
