// A flood that she types, from the field until it applies.
//
// The field reports it at Enter, or as it loses the focus. A press on another control takes the
// focus as it begins, and clicks as it ends. Whatever is redrawn in between can slide from under
// it, or turn into a button for another company. So the page holds still:
//
// 1. The page passes each `mousedown` to `follow_press`, which runs until that press has clicked.
// 2. The field passes its text to `enter`, which keeps the amount in `waiting` while a press lasts.
// 3. If the click changes or downloads the scenario, changes.stet calls `apply` first.
// 4. Otherwise `enter` calls it, once the press is over.
import page
import ./history
import ./model
import ./rules/money { Cents }
import ./saving

// The id that the field has to have, wherever it's drawn.
pub const field_id = "typed-flood"

pub var waiting: Cents? = none

// What she last entered, if it wasn't an amount and the flood hasn't changed since.
pub var unreadable: Text? = none

task forget_unreadable {
  restart on model.scenario.flood

  @unreadable = none
}

// A finger sends `mousedown` too, after it lifts and before it takes the focus.
pub action follow_press() {
  restart if running

  await end_of_press()
}

pub action enter(typed: Text) {
  restart if running

  amount = money.read(typed)
  if amount is some(cents) { @waiting = cents }

  // After Enter the field still has the focus, and there's nothing to wait for.
  has_left_field = not page.exists("{page.id_selector(field_id)}:focus")
  if has_left_field and is_pressing() { await end_of_press() }
  apply()
  @unreadable = if amount is none { typed } else { none }
}

// Makes any flood that's waiting a change of its own.
pub fn apply() {
  flood = @waiting.take() else return
  saving.catch_up()
  var changed = copy saving.current
  history.change(edit changed, it => it.set_flood(flood))
  saving.save(changed)
}

// Over the diagram, which handles `pointerdown`, Stet takes the focus before any handler runs.
fn is_pressing() -> Bool { follow_press.running or page.exists(":active") }

fn end_of_press() {
  // A disabled button swallows `mouseup`, and the last three end a press without one.
  await Window.wait_for(["mouseup", "pointerup", "contextmenu", "dragend", "blur"])

  // The click, and a switch's change, come straight after.
  await sleep(0s)
}
