// The cover that the chosen company has bought, in the order that it pays.
import icons { Icon }
import ../changes
import ../editing
import ../model
import ../refusals
import ../rules/contracts { CompanyId, Contract, Step }
import ../rules/market { Company }
import ../rules/money { Cents }
import ../rules/program { Stage, stages_of }
import ../wording
import ./company_link { CompanyLink }
import ./tower { Tower }

pub view Program(buyer: Company) {
  live stages = stages_of(model.market.covers[buyer.id], model.outcome.received(buyer.id))

  <h2 id="program" tabindex="-1">"The program of {buyer.name}"</h2>
  for at, stage in @stages {
    <section class="stage" data-step={stage.step} aria-label="Step {stage.step}">
      <header>
        <h3 id="step-{stage.step}" tabindex="-1">"Step {stage.step}"</h3>
        <button
          class="small"
          aria-label="Move step {stage.step} earlier"
          disabled={at == 0}
          on.click={swap(buyer.id, stage.step, @stages[at - 1].step)}
        >
          <Icon name={icons.arrow_up}/>"Earlier"
        </button>
        <button
          class="small"
          aria-label="Move step {stage.step} later"
          disabled={at == @stages.size - 1}
          on.click={swap(buyer.id, stage.step, @stages[at + 1].step)}
        >
          <Icon name={icons.arrow_down}/>"Later"
        </button>
      </header>
      <dl>
        <div><dt>"Goes in"</dt><dd>{money.exact(stage.loss)}</dd></div>
        <div><dt>"Owes"</dt><dd>{money.exact(stage.owed)}</dd></div>
        <div><dt>"Leaves"</dt><dd>{money.exact(stage.left)}</dd></div>
      </dl>
      <Tower contracts={stage.contracts} loss={stage.loss}/>
      <ul class="sellers">
        for contract in stage.contracts { <Seller contract={contract} loss={stage.loss}/> }
      </ul>
    </section>
  }
  <p class="upshot">{upshot(buyer)}</p>
}

// The focus follows the contracts that she moved.
fn swap(buyer: CompanyId, step: Step, neighbor: Step) {
  changes.swap_steps(buyer, step, neighbor) catch refusal { return refusals.show_in_toast(refusal) }
  Window.focus("step-{neighbor}")
}

view Seller(contract: Contract, loss: Cents) {
  <li>
    <span>
      <CompanyLink id={contract.seller}/>
      if model.has_failed(contract.seller) { " " <span class="badge danger">"Failed"</span> }
    </span>
    <span class="owed">{money.exact(contract.terms.owed(loss))}</span>
    <button class="link terms" on.click={editing.change_contract(contract)}>
      {wording.terms(contract, model.market)}
    </button>
  </li>
}

fn upshot(buyer: Company) -> Text {
  if model.has_failed(buyer.id) { return "{buyer.name} has failed, so it claims nothing." }
  fell_back = model.outcome.fell_back(buyer.id)
  burden = if fell_back > 0 { ", of which {money.exact(fell_back)} fell back" } else { "" }
  "That leaves {buyer.name} with {money.exact(model.outcome.kept(buyer.id))}{burden}."
}
