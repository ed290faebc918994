// A press takes the focus as it begins, and clicks as it ends. Whatever is redrawn in between can
// slide from under it, or turn into a button for another company.
import page

// This is for `mousedown`, which a finger also sends, after it lifts and before it takes the focus.
pub action begin() {
  restart if running

  await release()
}

// Waits until any press that's under way has had its click.
pub fn finish() {
  // Over the diagram, which handles `pointerdown`, Stet takes the focus before any handler runs.
  if begin.running or page.exists(":active") { await release() }
}

fn release() {
  // A disabled button swallows `mouseup`, and the last three end a press without one.
  await Window.wait_for(["mouseup", "pointerup", "contextmenu", "dragend", "blur"])

  // The click, and a switch's change, come straight after.
  await sleep(0s)
}
