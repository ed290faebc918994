// Keeps the scenario in the browser, and shares it with the page's other tabs.
//
// A tab may save unless it has a rival. It gets one when its own last save has failed, and another
// tab has saved since. Each then has work that the other lacks, so this tab holds its changes in
// memory until she reloads, or agrees to replace the rival.
import json
import storage
import ./examples
import ./history
import ./rules/checked { Checked }
import ./rules/scenario { Scenario }

const storage_key = "scenario"

// What an earlier version of the page saved, in another area. It stands in until her first change.
live old_slot = storage.slot(storage_key, examples.river_valley(), from_text: read_saved)

// `:unsent` outlasts a crash of the browser. The slot holds a plain scenario, so that the saved
// format doesn't depend on how it's checked. Undo would erase another tab's work, so the history
// ends where that begins.
live slot = storage.slot(
  storage_key,
  @old_slot.value,
  from_text: read_saved,
  area: :unsent,
  on.outside_change: history.clear(),
)

// Once a save has failed, the slot keeps this tab's scenario and stops following the storage. So
// this watches the storage itself.
live watcher = storage.watch(storage_key, on.outside_change: look_for_rival())

// The stored text that this tab may write over: what was there as it last tried to save, or a rival
// that she has given up since.
var replaceable: Text? = none

// The text that another tab has saved, while this one has changes that aren't saved.
pub var rival: Text? = none

// Her latest scenario, while a rival keeps it out of the slot.
var held_back: Scenario? = none

live sound = try_check(@held_back else @slot.value)

// This tab's scenario, whether or not it could be saved.
pub live current = @sound else examples.Example.valley.checked()

pub live is_unreadable =
  @slot.is_unreadable or (@slot.found is none and @old_slot.is_unreadable) or @sound is none

pub live is_unsaved = @slot.has_failed

// Brings `current` and `rival` up to date, since a tab that slept may not have heard of another's
// save. Every `save` has to come straight after this.
pub fn catch_up() {
  @slot.read_again()
  look_for_rival()
}

// Makes `next` this tab's scenario, and stores it unless there's a rival.
pub fn save(next: Checked) {
  if @rival is not none {
    @held_back = next.scenario
    return
  }

  (@replaceable, @held_back) = (text_in_storage(), none)
  @slot.set(next.scenario)
}

// From the next `catch_up`, this text is no longer a rival. Any other that's stored still is.
pub fn give_up_rival(agreed: Str) { @replaceable = agreed }

fn look_for_rival() {
  has_rival = @slot.has_failed and text_in_storage() != @replaceable
  @rival = if has_rival { text_in_storage() } else { none }
}

fn text_in_storage() -> Text? { Storage.get(:unsent, storage_key) }

// Unlike a file, this may have unknown fields, which a later version of the page would have saved.
fn read_saved(text: Str) -> Scenario? { try_check(try json.try_decode<Scenario>(text))?.scenario }

fn try_check(unchecked: Scenario) -> Checked? {
  Checked.of(unchecked) catch _ { return none }
}
