import ../model
import ../rules/contracts { CompanyId }
import ../selection

// A company's name, which opens its account.
pub view CompanyLink(id: CompanyId) {
  <button class="link name" on.click={selection.choose(id)}>{model.market.name(id)}</button>
}
