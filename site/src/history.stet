// What Undo and Redo can bring back. It saves nothing, and only changes the scenario that it's
// lent.
import extra/undo { History }
import ./rules/checked { Checked }

var versions = History<Checked>.new(max_steps: 200)

// True while the latest change is a move of the slider that hasn't ended.
var is_sliding = false

pub live can_undo = @versions.can_undo()
pub live can_redo = @versions.can_redo()

// Makes a change that one Undo takes back. If the closure fails, nothing changes.
pub fn change<E>(edit checked: Checked, make_change: fn(edit Checked) fails E) fails E {
  @versions.change(edit checked, make_change)
  end_slide()
}

// Comes before each move of the slider. A whole drag, or a key that's held down, is one change.
pub fn record_slide(before: Checked) {
  if not @is_sliding { @versions.record(before) }
  @is_sliding = true
}

pub fn end_slide() { @is_sliding = false }

// Returns false if there's nothing to undo.
pub fn undo(edit checked: Checked) -> Bool {
  if not @versions.undo(edit checked) { return false }
  end_slide()
  true
}

// Returns false if there's nothing to redo.
pub fn redo(edit checked: Checked) -> Bool {
  if not @versions.redo(edit checked) { return false }
  end_slide()
  true
}

pub fn clear() {
  end_slide()
  @versions.clear()
}
