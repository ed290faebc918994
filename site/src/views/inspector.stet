// One company's side of the flood.
import icons { Icon }
import ../editing
import ../marks
import ../model
import ../rules/contracts { CompanyId }
import ../rules/market { Company, policyholders }
import ../rules/money
import ../rules/settlement { Payment }
import ../rules/solvency { shortfall }
import ../selection
import ../wording
import ./company_link { CompanyLink }
import ./dependents { Dependents }

pub view Inspector(company: Company) {
  live has_failed = model.has_failed(company.id)

  <header>
    <h2 id="inspector" tabindex="-1">{company.name}</h2>
    if company.id != policyholders {
      <button
        class="ghost icon"
        aria-label="Edit {company.name}"
        data-tip="Edit"
        on.click={editing.change_company(company)}
      >
        <Icon name={icons.pencil}/>
      </button>
    }
    <button class="ghost icon" aria-label="Back to the overview" on.click={selection.clear()}>
      <Icon name={icons.x}/>
    </button>
  </header>
  if company.id != policyholders {
    <label>
      <input
        type="checkbox"
        role="switch"
        checked={@has_failed}
        on.change={marks.set_failed(company.id, checked)}
      />
      "Mark as failed"
    </label>
  }

  if selection.has_program {
    <button
      on.click={
        Window.scroll_to("program")
        Window.focus("program")
      }
    >
      <Icon name={icons.layers}/>"See its program"
    </button>
  }

  // Once a company has failed, who relied on it matters more than its own account.
  if not @has_failed { <Account company={company}/> }
  if not selection.dependents.is_empty() {
    <Dependents dependents={selection.dependents} has_failed={@has_failed}/>
  }
  if @has_failed { <Account company={company}/> }
  <div class="row">
    <button on.click={editing.add_contract(buyer: company.name)}>"Buy cover"</button>
    if company.id != policyholders {
      <button on.click={editing.add_contract(seller: company.name)}>"Sell cover"</button>
    }
    if model.market.contracts.any(it => it.seller == company.id) {
      <button
        disabled={model.successors_to(company.id).is_empty()}
        on.click={editing.hand_over(company)}
      >
        "Hand over its book"
      </button>
    }
  </div>
}

view Account(company: Company) {
  live id = company.id

  <div class="account">
    <Heading label="Receives" cents={model.outcome.received(@id)}/>
    <ul class="incoming">
      claims = model.outcome.claims_on(@id)
      for payment in claims key payment.contract.id {
        <Entry direction="from" other={payment.contract.buyer} payment={payment}/>
      }
      if @id == policyholders {
        <li class="muted">"The whole flood falls here first."</li>
      } else if claims.is_empty() {
        <li class="muted">"Nobody has bought its cover."</li>
      }
    </ul>
    <Heading label="Passes on" cents={model.outcome.passed_on(@id)}/>
    <ul class="outgoing">
      claims = model.outcome.claims_by(@id)
      for payment in claims key payment.contract.id {
        <Entry direction="to" other={payment.contract.seller} payment={payment}/>
      }
      if claims.is_empty() { <li class="muted">"No cover has been bought."</li> }
    </ul>
    <Heading label="Keeps" cents={model.outcome.kept(@id)}/>
    <Burden company={company}/>
  </div>
}

view Burden(company: Company) {
  live fell_back = model.outcome.fell_back(company.id)
  live over_capital = shortfall(company, model.outcome)

  <ul>
    if @fell_back > 0 {
      <li class="danger">"{money.exact(@fell_back)} of this fell back."</li>
    }
    if model.has_failed(company.id) {
      <li class="muted">"It pays nothing, so it has nothing to claim."</li>
    } else if company.capital is some(capital) {
      comparison = if @over_capital > 0 {
        "{money.rounded(@over_capital)} more than"
      } else {
        "within"
      }
      <li class="capital" class.danger={@over_capital > 0} class.muted={@over_capital == 0}>
        "That's {comparison} its capital of {money.brief(capital)}."
      </li>
    }
  </ul>
}

view Heading(label: Str, cents: Int) {
  <h3>{label} <span class="figure">{money.exact(cents)}</span></h3>
}

view Entry(direction: Str, other: CompanyId, payment: Payment) {
  live terms = wording.terms(payment.contract, model.market)

  <li>
    <span>"{direction} " <CompanyLink id={other}/></span>
    <span class="amount">{money.exact(payment.paid)}</span>
    <button
      class="link terms"
      aria-label="Edit: {@terms}, with {model.market.name(other)}"
      on.click={editing.change_contract(payment.contract)}
    >
      {@terms}
    </button>
    if payment.unpaid() > 0 {
      <small class="unpaid danger">"{money.exact(payment.unpaid())} unpaid"</small>
    }
  </li>
}
