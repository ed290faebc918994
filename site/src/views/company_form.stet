import unicode
import widgets/toasts
import ../changes
import ../editing
import ../model
import ../refusals
import ../rules/market { Company }
import ../rules/money
import ../selection
import ./form_dialog { FormDialog }

// Adds a company, or changes `original`.
pub view CompanyForm(original: Company?) {
  var name = original?.name else ""
  var capital = original?.capital.map(it => money.brief(it)) else ""

  fn save() {
    cents = money.read(@capital)
    if cents is none and not @capital.is_blank() {
      return editing.refuse("Give the capital as an amount, such as 80m, or leave it blank.")
    }

    company = Company {
      id: original?.id else model.scenario.new_company_id(),
      // Names that differed only in their spaces would be drawn alike.
      name: unicode.words(unicode.trim(@name)).join(" "),
      capital: cents,
    }

    changes.put_company(company, original) catch refusal { return refusals.show_in_form(refusal) }
    editing.close()
    selection.show(company.id)
  }

  fn remove() {
    company = original else return
    count = model.market.contracts.count(it => it.involves(company.id))
    changes.remove_company(company) catch refusal { return refusals.show_in_form(refusal) }
    toasts.show(
      "Removed {company.name} and {count.with_noun("contract", "contracts")}. You can undo that."
    )
    selection.clear()
    editing.close()
  }

  <FormDialog
    title={if original is none { "New company" } else { "Edit company" }}
    notice={editing.refusal}
    can_remove={original is not none}
    on.input={editing.clear_refusal()}
    on.submit={save()}
    on.remove={remove()}
  >
    <label>"Name" <input autofocus autocomplete="off" value={edit @name}/></label>
    <label>
      "Capital (optional)"
      <input
        aria-label="Capital (optional)"
        aria-describedby="capital-hint"
        autocomplete="off"
        placeholder="such as 80m"
        value={edit @capital}
      />
      <small id="capital-hint">
        "The most it could keep and stay in business. You're warned if it keeps more."
      </small>
    </label>
  </FormDialog>
}
