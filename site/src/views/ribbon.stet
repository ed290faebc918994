import ../drawing/layout { Stream, height_of }
import ../editing
import ../model
import ../rules/money
import ../rules/settlement { Payment }
import ../selection

// The dashed lines of a stream's current are at most this far apart, in the diagram's units. So a
// thicker stream has more of them, and any that flows has at least one.
const current_spacing = 16.0

// That's enough for a stream that carries the whole flood.
const max_currents = 20

// Each line starts partway through ribbon.css's cycle of 1.6 seconds, by this much times the square
// of its number. That scatters the dashes, which would otherwise run in rows or diagonals.
const head_start_ms = 370

// A click on a stream is only a shortcut. The keyboard reaches its contract through an account.
pub view Ribbon(stream: Stream) {
  live payment = stream.payment
  live strand = selection.strands?.get(@payment.contract.id)
  live currents = (stream.thickness / current_spacing).ceil().to_int_clamped(0, max_currents)

  <g
    class="stream"
    class.aside={
      selection.company is some(chosen) and @strand is none and chosen.id != @payment.contract.buyer
    }
    class.broken={model.has_failed(@payment.contract.seller)}
    data-contract={@payment.contract.id}
    data-tip={describe(@payment)}
    role="presentation"
    on.click={editing.change_contract(@payment.contract)}
  >
    if @payment.owed == 0 {
      <path class="dry" d={stream.current(0.0)}/>
    } else {
      <path class="bed" d={stream.outline(max(stream.thickness, 1.0))}/>
    }
    if @strand is some(cents) and selection.company is some(chosen) {
      <path
        class="strand"
        class.doomed={model.has_failed(chosen.id)}
        d={stream.outline(height_of(cents, model.outcome))}
      />
    }
    for line in 0..@currents {
      <path
        class="current"
        d={stream.current((F64(line) + 0.5) / F64(@currents))}
        style.animation-delay="{line * line * -head_start_ms}ms"
      />
    }
  </g>
}

fn describe(payment: Payment) -> Text {
  buyer = model.market.name(payment.contract.buyer)
  seller = model.market.name(payment.contract.seller)
  state = if payment.unpaid() > 0 { " unpaid" } else { "" }
  "{buyer} to {seller}: {money.exact(payment.owed)}{state}"
}
