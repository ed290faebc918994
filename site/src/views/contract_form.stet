import ../changes
import ../editing { Notice }
import ../model
import ../refusals
import ../rules/draft { ContractDraft }
import ../rules/money
import ../rules/scenario { NamedContract, Refusal }
import ../wording
import ./company_picker { CompanyPicker }
import ./form_dialog { FormDialog }

// Adds a contract, or changes `original`. It says what the contract would do before it's saved.
pub view ContractForm(start: ContractDraft, original: NamedContract?) {
  var draft = start
  live id = original?.contract.id else model.scenario.new_contract_id()
  live notice = judge(@draft, @id, original)

  task clear_refusal {
    restart on @draft

    editing.clear_refusal()
  }

  fn save() {
    // The notice already says what's unfinished.
    contract = @draft.finish(@id, model.market.companies) catch _ { return }
    changes.put_contract(contract, original) catch refusal { return refusals.show_in_form(refusal) }
    editing.close()
  }

  fn remove() {
    named = original else return
    changes.remove_contract(named) catch refusal { return refusals.show_in_form(refusal) }
    editing.close()
  }

  <FormDialog
    class="contract"
    title={if original is none { "New contract" } else { "Edit contract" }}
    notice={@notice}
    can_remove={original is not none}
    on.submit={save()}
    on.remove={remove()}
  >
    <div class="pair">
      <CompanyPicker
        label="Who buys the cover"
        among={model.market.companies}
        chosen={edit @draft.buyer}
      />
      <CompanyPicker label="Who sells it" among={model.insurers} chosen={edit @draft.seller}/>
    </div>
    <TermFields draft={edit @draft}/>
  </FormDialog>
}

view TermFields(edit draft: ContractDraft) {
  <div class="segmented" role="group" aria-label="What the seller takes">
    <button
      type="button"
      aria-pressed={@draft.kind == :percentage}
      on.click={@draft.kind = :percentage}
    >
      "A percentage"
    </button>
    <button type="button" aria-pressed={@draft.kind == :slice} on.click={@draft.kind = :slice}>
      "A slice"
    </button>
  </div>
  if @draft.kind == :percentage {
    <div class="pair">
      <Field label="Percentage" hint="such as 25%" text={edit @draft.rate}/>
      <Field label="Limit (optional)" hint="such as 80m" text={edit @draft.limit}/>
      <small class="muted">"The seller pays this much of the loss that goes into its step."</small>
    </div>
  } else {
    <div class="pair">
      <Field label="From" hint="such as 50m" text={edit @draft.from}/>
      <Field label="To" hint="such as 150m" text={edit @draft.to}/>
      <small class="muted">"The seller pays its share of its step's loss between these."</small>
    </div>
  }
  <div class="pair">
    <Field
      label="Step (optional)"
      hint={if @draft.kind == :slice { "1 if blank" } else { "2 if blank" }}
      text={edit @draft.step}
    />
    if @draft.kind == :slice {
      <Field label="Share (optional)" hint="100% if blank" text={edit @draft.slice_rate}/>
    }
    <small class="muted">"Steps go from 1 to 9, and each sees what the earlier ones leave."</small>
  </div>
}

view Field(label: Str, hint: Str, edit text: Text) {
  <label>{label} <input autocomplete="off" placeholder={hint} value={edit @text}/></label>
}

// The first thing that stands in the way of saving, or else what the contract would do.
fn judge(draft: ContractDraft, id: Int, original: NamedContract?) -> Notice {
  // No change to the draft would mend a party that has been renamed.
  if original is some(named) and not model.scenario.has_parties_of(named) {
    return refused(:outdated)
  }

  // A forecast can't foresee a refusal that another tab has caused.
  if editing.refusal is some(notice) { return notice }

  contract = draft.finish(id, model.market.companies) catch gap { return :unfinished(gap.advice) }
  forecast = model.forecast_with(contract, original) catch refusal { return refused(refusal) }
  (loss, owed) = (money.rounded(forecast.loss), money.rounded(forecast.owed))
  (buyer, seller) = (model.market.name(contract.buyer), model.market.name(contract.seller))
  :preview("In this flood {loss} reaches {buyer}, and {seller} would owe {owed} of it.")
}

fn refused(refusal: Refusal) -> Notice { :refused(wording.refusal(refusal, model.market)) }
