import ../model
import ../rules/money
import ../rules/reliance { Dependent }
import ./company_link { CompanyLink }

// Everyone who relies on the inspected company, however many hands the money goes through.
pub view Dependents(dependents: [Dependent], has_failed: Bool) {
  <section class="dependents" class.exposed={has_failed}>
    <h3>
      if has_failed { "Who was relying on it" } else { "Who relies on it" }
    </h3>
    <ul>
      for dependent in dependents {
        <li>
          <span><CompanyLink id={dependent.id}/></span>
          <span>{money.rounded(dependent.amount)}</span>
          <Route dependent={dependent}/>
        </li>
      }
    </ul>
    <small class="muted">
      "Each amount is the part of their loss that gets here if everyone pays. "
      "The same dollar counts at every step of its way."
    </small>
  </section>
}

view Route(dependent: Dependent) {
  <small class="muted">
    if dependent.through.is_empty() { "directly" }
    for step, id in dependent.through key id {
      if step == 0 { "through " } else { " → " }
      // Without bdi, names that are written from right to left would swap places round the arrow.
      <bdi>{model.market.name(id)}</bdi>
    }
    if dependent.has_other_routes { ", among other routes" }
  </small>
}
