import widgets/dialog { AlertDialog }
import widgets/toasts
import ../changes
import ../editing
import ../model
import ../rules/market { Company }
import ../selection
import ../wording
import ./contract_form { Party }

// Makes another company the seller of every contract that `seller` has sold.
pub view HandoverForm(seller: Company) {
  var chosen = ""
  var problem: Text? = none
  live title = "Hand over the book of {seller.name}"
  live successors = model.successors_to(seller.id)

  fn hand_over() {
    successor = @successors.first_where(it => it.name == @chosen) else {
      @problem = "Choose the company that takes over."
      return
    }

    count = changes.hand_over(seller, successor.id) catch refusal {
      @problem = wording.refusal(refusal, model.market)
      return
    }

    contracts = count.with_noun("contract", "contracts")
    toasts.show("Handed {contracts} from {seller.name} to {successor.name}. You can undo that.")
    editing.close()
    selection.choose(successor.id)
  }

  <AlertDialog aria-label={@title} on.close={editing.close()}>
    <form class="handover" on.submit={hand_over()} on.change={@problem = none}>
      <h2>{@title}</h2>
      <Party label="Who takes over" among={@successors} chosen={edit @chosen}/>
      <small class="muted">
        "It becomes the seller of every contract that {seller.name} has sold. Nothing else changes."
      </small>
      if @problem is some(message) { <p class="alert danger" role="alert">{message}</p> }
      <footer>
        <button type="button" on.click={editing.close()}>"Cancel"</button>
        <button class="primary">"Hand over"</button>
      </footer>
    </form>
  </AlertDialog>
}
