import unicode
import widgets/dialog { AlertDialog }
import widgets/toasts
import ../changes
import ../editing
import ../model
import ../rules/market { Company }
import ../rules/money
import ../rules/scenario { Refusal }
import ../selection
import ../wording

// Adds a company, or changes `original`.
pub view CompanyForm(original: Company?) {
  var name = original?.name else ""
  var capital = original?.capital.map(it => money.brief(it)) else ""
  var problem: Text? = none
  live title = if original is none { "New company" } else { "Edit company" }

  fn save() {
    cents = money.read(@capital)
    if cents is none and not @capital.is_blank() {
      @problem = "Give the capital as an amount, such as 80m, or leave it blank."
      return
    }

    company = Company {
      id: original?.id else model.scenario.new_company_id(),
      // Names that differed only in their spaces would be drawn alike.
      name: unicode.words(unicode.trim(@name)).join(" "),
      capital: cents,
    }

    changes.put_company(company, original) catch refusal { return explain(refusal) }
    editing.close()
    selection.show(company.id)
  }

  fn remove(company: Company) {
    count = model.market.contracts.count(it => it.involves(company.id))
    changes.remove_company(company) catch refusal { return explain(refusal) }
    toasts.show(
      "Removed {company.name} and {count.with_noun("contract", "contracts")}. You can undo that."
    )
    selection.clear()
    editing.close()
  }

  fn explain(refusal: Refusal) { @problem = wording.refusal(refusal, model.market) }

  <AlertDialog aria-label={@title} on.close={editing.close()}>
    <form on.submit={save()} on.input={@problem = none}>
      <h2>{@title}</h2>
      <label>"Name" <input autofocus autocomplete="off" value={edit @name}/></label>
      <label>
        "Capital (optional)"
        <input
          aria-label="Capital (optional)"
          aria-describedby="capital-hint"
          autocomplete="off"
          placeholder="such as 80m"
          value={edit @capital}
        />
        <small id="capital-hint">
          "The most it could keep and stay in business. You're warned if it keeps more."
        </small>
      </label>
      if @problem is some(message) { <p class="alert danger" role="alert">{message}</p> }
      <footer>
        if original is some(company) {
          <button type="button" class="ghost remove" on.click={remove(company)}>"Remove"</button>
        }
        <button type="button" on.click={editing.close()}>"Cancel"</button>
        <button class="primary">"Save"</button>
      </footer>
    </form>
  </AlertDialog>
}
