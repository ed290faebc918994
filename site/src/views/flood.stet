import ../changes
import ../history
import ../model
import ../rules/money
import ../typed_flood

const slider_notches = 200

pub view FloodControl() {
  live flood = model.scenario.flood
  live scale = model.scenario.scale

  <div class="flood">
    <label>
      "Flood loss"
      <input
        id={typed_flood.field_id}
        autocomplete="off"
        value={money.plain(typed_flood.waiting else @flood)}
        on.change={typed_flood.enter(value)}
      />
    </label>
    <div class="gauge">
      // `change` can't end a slide: it comes at each repeat of a key, and not after every drag.
      <input
        type="range"
        aria-label="Size of the flood"
        aria-valuetext={money.plain(@flood)}
        min="0"
        max={slider_notches}
        value={(@flood * slider_notches + @scale / 2) / @scale}
        on.input={changes.slide_flood(@scale * value / slider_notches)}
        on.pointerup={history.end_slide()}
        on.keyup={history.end_slide()}
        on.blur={history.end_slide()}
      />
      <div class="ticks" aria-hidden="true">
        for quarter in 0..=4 { <span>{money.rounded(@scale * quarter / 4)}</span> }
      </div>
    </div>
    if typed_flood.unreadable is some(typed) {
      <p role="alert">"“{typed}” isn't an amount from $0 to $1T. Try 750m or 1,250,000.50."</p>
    }
  </div>
}
