import widgets/toasts
import ../changes
import ../editing
import ../model
import ../refusals
import ../rules/market { Company }
import ../selection
import ./company_picker { CompanyPicker }
import ./form_dialog { FormDialog }

// Makes another company the seller of every contract that `seller` has sold.
pub view HandoverForm(seller: Company) {
  var chosen = ""
  live successors = model.successors_to(seller.id)

  fn hand_over() {
    successor = @successors.first_where(it => it.name == @chosen)
      else return editing.refuse("Choose the company that takes over.")

    count = changes.hand_over(seller, successor.id) catch refusal {
      return refusals.show_in_form(refusal)
    }

    contracts = count.with_noun("contract", "contracts")
    toasts.show("Handed {contracts} from {seller.name} to {successor.name}. You can undo that.")
    editing.close()
    selection.choose(successor.id)
  }

  <FormDialog
    class="handover"
    title="Hand over the book of {seller.name}"
    notice={editing.refusal}
    submit_label="Hand over"
    on.change={editing.clear_refusal()}
    on.submit={hand_over()}
  >
    <CompanyPicker label="Who takes over" among={@successors} chosen={edit @chosen}/>
    <small class="muted">
      "It becomes the seller of every contract that {seller.name} has sold. Nothing else changes."
    </small>
  </FormDialog>
}
