// What each control that fails or restores a company does.
import widgets/toasts
import ./model
import ./rules/contracts { CompanyId }
import ./rules/scenario { Refusal }
import ./wording

pub fn set_failed(id: CompanyId, is_failed: Bool) {
  model.set_failed(id, is_failed) catch refusal { explain(refusal) }
}

pub fn restore_all() {
  model.restore_all() catch refusal { explain(refusal) }
}

fn explain(refusal: Refusal) {
  toasts.show(wording.refusal(refusal, model.market), kind: :error)
}
