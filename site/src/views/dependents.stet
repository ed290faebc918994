import ../model
import ../rules/money
import ../rules/ranking { rank_dependents }
import ../rules/reliance { Dependent }
import ./company_link { CompanyLink }

// Everyone who relies on the inspected company, however many hands the money goes through.
pub view Dependents(dependents: [Dependent], has_failed: Bool) {
  live ranking = rank_dependents(dependents, model.market)

  <section class="dependents" class.exposed={has_failed}>
    <h3>
      if has_failed { "Who was relying on it" } else { "Who relies on it" }
    </h3>
    if not @ranking.exposed.is_empty() {
      <Listing dependents={@ranking.exposed}/>
    }
    if not @ranking.spared.is_empty() {
      <h4>"Not in this flood"</h4>
      <Listing dependents={@ranking.spared}/>
    }
    <small class="muted">
      "Each amount is the part of their loss that gets here if everyone pays. "
      "The same dollar counts at every step of its way."
    </small>
  </section>
}

view Listing(dependents: [Dependent]) {
  <ul>
    for dependent in dependents {
      <li>
        <span><CompanyLink id={dependent.id}/></span>
        <span>{money.exact(dependent.amount)}</span>
        <Route dependent={dependent}/>
      </li>
    }
  </ul>
}

view Route(dependent: Dependent) {
  <small class="muted">
    if dependent.through.is_empty() { "directly" }
    for step, id in dependent.through key id {
      if step == 0 { "through " } else { " → " }
      // Without bdi, names that are written from right to left would swap places round the arrow.
      <bdi>{model.market.name(id)}</bdi>
    }
    if dependent.has_other_routes { ", among other routes" }
  </small>
}
