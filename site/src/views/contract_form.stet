import widgets/dialog { AlertDialog }
import ../changes
import ../editing
import ../model
import ../rules/contracts { CompanyId }
import ../rules/draft { ContractDraft }
import ../rules/market { Company }
import ../rules/money
import ../rules/scenario { NamedContract, Refusal }
import ../wording

type Verdict = unfinished(Text) | refused(Text) | sound(Text)

// Adds a contract, or changes `original`. It says what the contract would do before it's saved.
pub view ContractForm(start: ContractDraft, original: NamedContract?) {
  var draft = start
  var has_tried = false

  // Why Save or Remove was refused. The preview can't foresee that, if another tab is the cause.
  var refusal: Text? = none
  live title = if original is none { "New contract" } else { "Edit contract" }
  live id = original?.contract.id else model.scenario.new_contract_id()

  // This comes first, since no change to the draft would mend it.
  live verdict = if original is some(named) and not model.scenario.has_parties_of(named) {
    Verdict.refused(wording.refusal(:outdated, model.market))
  } else {
    @refusal.map(it => Verdict.refused(it)) else judge(@draft, @id, original)
  }

  task clear_refusal {
    restart on @draft

    @refusal = none
  }

  fn save() {
    (@has_tried, @refusal) = (true, none)
    contract = @draft.finish(@id, model.market.companies) catch _ { return }
    changes.put_contract(contract, original) catch reason { return explain(reason) }
    editing.close()
  }

  fn remove(named: NamedContract) {
    changes.remove_contract(named) catch reason { return explain(reason) }
    editing.close()
  }

  fn explain(reason: Refusal) { @refusal = wording.refusal(reason, model.market) }

  <AlertDialog aria-label={@title} on.close={editing.close()}>
    <form on.submit={save()}>
      <h2>{@title}</h2>
      <div class="pair">
        <Party
          label="Who buys the cover"
          among={model.market.companies}
          chosen={edit @draft.buyer}
        />
        <Party label="Who sells it" among={model.insurers} chosen={edit @draft.seller}/>
      </div>
      <TermFields draft={edit @draft}/>
      match @verdict {
        :sound(forecast) => <p class="alert" role="status">{forecast}</p>
        :unfinished(advice) if not @has_tried => <p class="alert muted">{advice}</p>
        :unfinished(problem) | :refused(problem) => <p class="alert danger" role="alert">
          {problem}
        </p>
      }
      <footer>
        if original is some(named) {
          <button type="button" class="ghost remove" on.click={remove(named)}>"Remove"</button>
        }
        <button type="button" on.click={editing.close()}>"Cancel"</button>
        <button class="primary">"Save"</button>
      </footer>
    </form>
  </AlertDialog>
}

pub view Party(label: Str, among: [Company], edit chosen: Text) {
  // Another tab may have removed or renamed her choice.
  live shown = among.first_where(it => it.name == @chosen)?.name else ""

  <label>
    {label}
    <select value={@shown} on.change={@chosen = value}>
      <option value="">"Choose…"</option>
      for company in among { <option value={company.name}>{company.name}</option> }
    </select>
  </label>
}

view TermFields(edit draft: ContractDraft) {
  <div class="segmented" role="group" aria-label="What the seller takes">
    <button type="button" aria-pressed={@draft.kind == :share} on.click={@draft.kind = :share}>
      "A percentage"
    </button>
    <button type="button" aria-pressed={@draft.kind == :slice} on.click={@draft.kind = :slice}>
      "A slice"
    </button>
  </div>
  if @draft.kind == :share {
    <div class="pair">
      <Field label="Percentage" hint="such as 25%" text={edit @draft.rate}/>
      <Field label="Limit (optional)" hint="such as 80m" text={edit @draft.limit}/>
      <small class="muted">"The seller pays this much of the loss that goes into its step."</small>
    </div>
  } else {
    <div class="pair">
      <Field label="From" hint="such as 50m" text={edit @draft.from}/>
      <Field label="To" hint="such as 150m" text={edit @draft.to}/>
      <small class="muted">"The seller pays its share of its step's loss between these."</small>
    </div>
  }
  <div class="pair">
    <Field
      label="Step (optional)"
      hint={if @draft.kind == :slice { "1 if blank" } else { "2 if blank" }}
      text={edit @draft.step}
    />
    if @draft.kind == :slice {
      <Field label="Share (optional)" hint="100% if blank" text={edit @draft.slice_rate}/>
    }
    <small class="muted">"Steps go from 1 to 9, and each sees what the earlier ones leave."</small>
  </div>
}

view Field(label: Str, hint: Str, edit text: Text) {
  <label>{label} <input autocomplete="off" placeholder={hint} value={edit @text}/></label>
}

fn judge(draft: ContractDraft, id: Int, original: NamedContract?) -> Verdict {
  contract = draft.finish(id, model.market.companies) catch gap { return :unfinished(gap.advice) }
  forecast = model.forecast_with(contract, original) catch refusal {
    return :refused(wording.refusal(refusal, model.market))
  }

  (loss, owed) = (money.rounded(forecast.loss), money.rounded(forecast.owed))
  (buyer, seller) = (model.market.name(contract.buyer), model.market.name(contract.seller))
  :sound("In this flood {loss} reaches {buyer}, and {seller} would owe {owed} of it.")
}
