import ../model
import ../rules/money

const slider_steps = 200

pub view FloodControl() {
  var unreadable: Text? = none
  live flood = model.scenario.flood
  live scale = model.scenario.scale

  task clear_problem {
    restart on @flood

    @unreadable = none
  }

  fn enter(typed: Str) {
    if money.read(typed) is some(amount) {
      @unreadable = none
      model.set_flood(amount)
    } else {
      @unreadable = typed
    }
  }

  <div class="flood">
    <label>
      "Flood loss"
      <input autocomplete="off" value={money.plain(@flood)} on.change={enter(value)}/>
    </label>
    <div class="gauge">
      // `change` can't end a slide: it comes at each repeat of a key, and not after every drag.
      <input
        type="range"
        aria-label="Size of the flood"
        aria-valuetext={money.plain(@flood)}
        min="0"
        max={slider_steps}
        value={(@flood * slider_steps + @scale / 2) / @scale}
        on.input={model.slide_flood(@scale * value / slider_steps)}
        on.pointerup={model.end_slide()}
        on.keyup={model.end_slide()}
        on.blur={model.end_slide()}
      />
      <div class="ticks" aria-hidden="true">
        for quarter in 0..=4 { <span>{money.rounded(@scale * quarter / 4)}</span> }
      </div>
    </div>
    if @unreadable is some(typed) {
      <p role="alert">"“{typed}” isn't an amount from $0 to $1T. Try 750m or 1,250,000.50."</p>
    }
  </div>
}
