// What each control that fails or restores a company does.
import ./changes
import ./refusals
import ./rules/contracts { CompanyId }
import ./selection

pub fn set_failed(id: CompanyId, is_failed: Bool) {
  if is_failed { selection.show(id) }
  changes.set_failed(id, is_failed) catch refusal { refusals.show_in_toast(refusal) }
}

pub fn restore_all() {
  changes.restore_all() catch refusal { refusals.show_in_toast(refusal) }
}
