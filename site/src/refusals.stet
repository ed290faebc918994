// The two places where the page says that a change was refused. wording.stet has the words.
import widgets/toasts
import ./editing
import ./model
import ./rules/scenario { Refusal }
import ./selection
import ./wording

pub fn show_in_form(refusal: Refusal) { editing.refuse(wording.refusal(refusal, model.market)) }

// For a control that has no form.
pub fn show_in_toast(refusal: Refusal) {
  // The market has changed, so the chosen id may now be another company's.
  selection.clear()
  toasts.show(wording.refusal(refusal, model.market), kind: :error)
}
