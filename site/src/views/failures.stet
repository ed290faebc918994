import ../marks
import ../model
import ../rules/contracts { CompanyId }
import ../rules/money
import ./company_link { CompanyLink }

// Each failed company, and whom its share falls back on.
pub view Failures() {
  <ul class="failures" aria-label="Failed companies" tabindex="-1">
    for id in model.scenario.failed {
      <li>
        <p><CompanyLink id={id}/> " can't pay. {fallout(id)}"</p>
        <button
          class="small"
          aria-label="Restore {model.market.name(id)}"
          on.click={marks.set_failed(id, false)}
        >
          "Restore"
        </button>
      </li>
    }
  </ul>
}

fn fallout(failed: CompanyId) -> Text {
  var shares =
    model.outcome.fallout(failed).map(it => "{it.buyer.name} ({money.rounded(it.amount)})")
  last = shares.pop() else return "No loss reaches it, so nothing falls back."
  others = if shares.is_empty() { "" } else { "{shares.join(", ")} and " }
  "Its share falls back on {others}{last}."
}
