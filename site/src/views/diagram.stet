// The flow diagram, in which the loss runs from left to right and settles as it goes.
import extra/zoomable { Zoomable }
import ../drawing/layout { lay_out }
import ../model
import ../selection
import ./ribbon { Ribbon }
import ./vessel { Vessel }

live layout = lay_out(model.market, model.outcome)

pub view Diagram() {
  <Zoomable class="picture" label="How the loss flows">
    <svg class="diagram" viewBox="0 0 {@layout.width} {@layout.height}">
      <pattern
        id="hatching"
        width="8"
        height="8"
        patternUnits="userSpaceOnUse"
        patternTransform="rotate(45)"
      >
        <rect class="hatch" width="2" height="8"/>
      </pattern>
      for stream in @layout.streams key stream.payment.contract.id { <Ribbon stream={stream}/> }
      for tank in @layout.tanks {
        <Vessel
          tank={tank}
          outflows={@layout.streams.filter(it => it.payment.contract.buyer == tank.id)}
        />
      }
    </svg>
  </Zoomable>
  <ul class="legend">
    <li><span class="swatch passed"></span>"Passed on"</li>
    <li><span class="swatch kept"></span>"Kept"</li>
    <li><span class="swatch returned"></span>"Kept because a company failed"</li>
    if selection.company is some(chosen) and not selection.dependents.is_empty() {
      <li>
        <span class="swatch thread" class.doomed={model.has_failed(chosen.id)}></span>
        "Bound for {chosen.name}"
      </li>
    } else {
      <li>"Choose a company to see its account, or a stream to edit its contract."</li>
    }
  </ul>
}
