import ../drawing/layout { Stream, height_of }
import ../editing
import ../model
import ../rules/money
import ../rules/settlement { Payment }
import ../selection

// A click on a stream is only a shortcut. The keyboard reaches its contract through an account.
pub view Ribbon(stream: Stream) {
  live payment = stream.payment
  live strand = selection.strands?.get(@payment.contract.id)
  live currents = (stream.thickness / 16.0).ceil().to_int_clamped(0, 20)

  <g
    class="stream"
    class.aside={
      selection.company is some(chosen) and @strand is none and chosen.id != @payment.contract.buyer
    }
    class.broken={model.has_failed(@payment.contract.seller)}
    data-contract={@payment.contract.id}
    data-tip={describe(@payment)}
    role="presentation"
    on.click={editing.change_contract(@payment.contract)}
  >
    if @payment.owed == 0 {
      <path class="dry" d={stream.current(0.0)}/>
    } else {
      <path class="bed" d={stream.outline(max(stream.thickness, 1.0))}/>
    }
    if @strand is some(cents) and selection.company is some(chosen) {
      <path
        class="strand"
        class.doomed={model.has_failed(chosen.id)}
        d={stream.outline(height_of(cents, model.outcome))}
      />
    }
    for line in 0..@currents {
      <path
        class="current"
        d={stream.current((F64(line) + 0.5) / F64(@currents))}
        style.animation-delay="{line * line * -370}ms"
      />
    }
  </g>
}

fn describe(payment: Payment) -> Text {
  buyer = model.market.name(payment.contract.buyer)
  seller = model.market.name(payment.contract.seller)
  state = if payment.unpaid() > 0 { " unpaid" } else { "" }
  "{buyer} to {seller}: {money.exact(payment.owed)}{state}"
}
