// What each control that fails or restores a company does.
import widgets/toasts
import ./changes
import ./model
import ./rules/contracts { CompanyId }
import ./rules/scenario { Refusal }
import ./selection
import ./wording

pub fn set_failed(id: CompanyId, is_failed: Bool) {
  if is_failed { selection.show(id) }
  changes.set_failed(id, is_failed) catch refusal { explain(refusal) }
}

pub fn restore_all() {
  changes.restore_all() catch refusal { explain(refusal) }
}

// For a control that has no form to show a refusal in.
pub fn explain(refusal: Refusal) {
  // The market has changed, so the chosen id may now be another company's.
  selection.clear()
  toasts.show(wording.refusal(refusal, model.market), kind: :error)
}
