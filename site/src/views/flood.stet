import page
import ../changes
import ../history
import ../model
import ../press
import ../rules/money

const slider_steps = 200

pub view FloodControl() {
  var unreadable: Text? = none
  live flood = model.scenario.flood
  live scale = model.scenario.scale

  task clear_problem {
    restart on @flood

    @unreadable = none
  }

  // If a press has taken the focus from the field, the page holds still until that's over.
  // After Enter the field still has the focus, and there's nothing to wait for.
  action enter(typed: Text) {
    restart if running

    amount = money.read(typed)
    if amount is some(cents) { changes.type_flood(cents) }
    if not page.exists(".flood label input:focus") { await press.finish() }
    changes.apply_typed_flood()
    @unreadable = if amount is none { typed } else { none }
  }

  <div class="flood">
    <label>
      "Flood loss"
      <input
        autocomplete="off"
        value={money.plain(changes.typed_flood else @flood)}
        on.change={enter(value)}
      />
    </label>
    <div class="gauge">
      // `change` can't end a slide: it comes at each repeat of a key, and not after every drag.
      <input
        type="range"
        aria-label="Size of the flood"
        aria-valuetext={money.plain(@flood)}
        min="0"
        max={slider_steps}
        value={(@flood * slider_steps + @scale / 2) / @scale}
        on.input={changes.slide_flood(@scale * value / slider_steps)}
        on.pointerup={history.end_slide()}
        on.keyup={history.end_slide()}
        on.blur={history.end_slide()}
      />
      <div class="ticks" aria-hidden="true">
        for quarter in 0..=4 { <span>{money.rounded(@scale * quarter / 4)}</span> }
      </div>
    </div>
    if @unreadable is some(typed) {
      <p role="alert">"“{typed}” isn't an amount from $0 to $1T. Try 750m or 1,250,000.50."</p>
    }
  </div>
}
