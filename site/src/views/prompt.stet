import ../editing
import ../marks
import ../model
import ../rules/market { policyholders }
import ../rules/money
import ../rules/solvency { overwhelmed, shortfall }
import ../selection

// One line that says how things stand, and offers the next thing to try.
pub view Prompt() {
  // A file can give the policyholders capital, but they can't fail.
  live worst = overwhelmed(model.market, model.outcome).first_where(it => it.id != policyholders)
  live largest = model.insurers.max_by(it => model.outcome.kept(it.id))

  <div class="prompt" class.alarming={@worst is not none} tabindex="-1">
    if model.insurers.is_empty() {
      <p>"There are no companies yet, so the whole flood rests with the policyholders."</p>
      <button class="primary" on.click={editing.add_company()}>"Add an insurer"</button>
    } else if model.outcome.claims_by(policyholders).is_empty() {
      <p>"The flood falls first on the policyholders, and they have no cover yet."</p>
      <button class="primary" on.click={insure_policyholders()}>"Insure them"</button>
    } else if @worst is some(company) {
      over_capital = money.rounded(shortfall(company, model.outcome))
      <p><b>{company.name}</b> " is left with {over_capital} more than its capital."</p>
      <button class="danger" on.click={marks.set_failed(company.id, true)}>"Let it fail"</button>
    } else if not model.scenario.failed.is_empty() {
      unpaid = money.rounded(model.outcome.unpaid())
      <p><b>{unpaid}</b> " falls back in all, and no insurer is known to be short of capital."</p>
      <button on.click={marks.restore_all()}>"Restore all"</button>
    } else if @largest is some(company) and model.outcome.kept(company.id) > 0 {
      kept = money.rounded(model.outcome.kept(company.id))
      <p>"Everyone pays, and " <b>{company.name}</b> " is left holding {kept}."</p>
      <button class="primary" on.click={marks.set_failed(company.id, true)}>
        "What if it can't pay?"
      </button>
    } else {
      <p>"None of this flood reaches an insurer. Try a larger one."</p>
    }
  </div>
}

fn insure_policyholders() {
  editing.add_contract(buyer: model.market.name(policyholders), seller: model.insurers[0].name)
}
