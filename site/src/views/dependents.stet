import ../model
import ../rules/money
import ../rules/reliance { Dependent }
import ./company_link { CompanyLink }

// Everyone who relies on the inspected company, however many hands the money goes through.
pub view Dependents(dependents: [Dependent], has_failed: Bool) {
  <section class="dependents" class.exposed={has_failed}>
    <h3>
      if has_failed { "Who was relying on it" } else { "Who relies on it" }
    </h3>
    <ul>
      for dependent in dependents {
        <li>
          <span><CompanyLink id={dependent.id}/></span>
          <span>{money.rounded(dependent.amount)}</span>
          <small class="muted">{route(dependent)}</small>
        </li>
      }
    </ul>
    <small class="muted">
      "Each amount is the part of their loss that gets here if everyone pays. "
      "The same dollar counts at every step of its way."
    </small>
  </section>
}

fn route(dependent: Dependent) -> Text {
  names = dependent.through.map(id => model.market.name(id))
  way = if names.is_empty() { "directly" } else { "through {names.join(" → ")}" }
  if dependent.has_other_routes { "{way}, among other routes" } else { way }
}
