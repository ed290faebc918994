import icons { Icon }
import widgets/dialog { ConfirmDialog }
import widgets/shortcuts { Command, Listener }
import widgets/toasts { ToastList }
import widgets/tooltips { Tooltips }
import ./changes
import ./editing
import ./examples
import ./model
import ./saving
import ./selection
import ./typed_flood
import ./views/books { Books }
import ./views/company_form { CompanyForm }
import ./views/contract_form { ContractForm }
import ./views/diagram { Diagram }
import ./views/failures { Failures }
import ./views/flood { FloodControl }
import ./views/growth { Growth }
import ./views/guide { Guide }
import ./views/handover_form { HandoverForm }
import ./views/inspector { Inspector }
import ./views/program { Program }
import ./views/prompt { Prompt }
import ./views/resting { RestingPlaces }
import ./views/save_warning { SaveWarning }
import ./views/toolbar { Toolbar }

// A market is only replaced if she agrees, or if a fresh read finds that it's just an example.
claim before changes.replace_scenario(_) {
  dialog.confirm returned true or any changes.apply_flood_and_catch_up returned saved {
    examples.has_market_of(saved.scenario)
  }
}

// What another tab saved, while this one couldn't, is only given up if she agrees.
claim before changes.replace_rival(_) { dialog.confirm returned true }

// Nothing that's downloaded can leave out a flood that she has just typed.
claim before Files.download(_) { typed_flood.apply called }

// Whatever fails a company also opens its account, which lists those who were relying on it.
claim before changes.set_failed(id, is_failed) { not is_failed or selection.show(id) called }

type Shortcut = undo | redo

const commands = [
  Command { id: Shortcut.undo, label: "Undo", keys: "mod+z" },
  Command { id: Shortcut.redo, label: "Redo", keys: "mod+shift+z" },
]

view Page() {
  var keys = Listener()

  <div
    class="page"
    on.mousedown={typed_flood.follow_press()}
    on.keydown={match @keys.press(event, commands) else return {
      :undo => changes.undo()
      :redo => changes.redo()
    }}
  >
    <Masthead/>
    <section class="flood-bar dark" aria-label="The flood"><FloodControl/></section>
    <main>
      <section class="panel"><Flows/></section>
      <Sidebar/>
      <div class="details">
        if selection.has_program and selection.company is some(buyer) {
          <section class="panel program" tabindex="-1"><Program buyer={buyer}/></section>
        }
        <section class="panel"><Growth/></section>
      </div>
      <section class="panel books"><Books/></section>
    </main>
    <OpenForm/>
    <ConfirmDialog/>
    <ToastList/>
    <Tooltips/>
  </div>
}

view Masthead() {
  <header class="masthead dark">
    <hgroup>
      <h1><Icon name={icons.waves}/>"Follow the Flood Loss"</h1>
      <p>"Insurers pass a flood's cost on to other insurers. See where it finally rests."</p>
    </hgroup>
    <Toolbar/>
    if saving.is_unreadable {
      <p class="alert warning" role="alert">
        "What this browser had saved couldn't be read, so here is the example."
      </p>
    }
    <SaveWarning/>
  </header>
}

view Flows() {
  <header>
    <h2>"How the loss flows"</h2>
    <div class="row">
      <button on.click={editing.add_company()}><Icon name={icons.plus}/>"Add company"</button>
      <button disabled={model.insurers.is_empty()} on.click={editing.add_contract()}>
        <Icon name={icons.plus}/>"Add contract"
      </button>
    </div>
  </header>
  <Prompt/>
  <Diagram/>
  <Failures/>
}

view Sidebar() {
  <aside>
    // This takes the focus when an account is closed.
    <section class="panel" tabindex="-1">
      if selection.company is some(company) {
        <Inspector company={company}/>
      } else {
        <RestingPlaces/>
      }
    </section>
    <section class="panel guide"><Guide/></section>
  </aside>
}

view OpenForm() {
  match editing.form {
    some(:company(original)) => <CompanyForm key={original?.id} original={original}/>
    some(:contract(start, original)) => {
      <ContractForm key={original?.contract.id} start={start} original={original}/>
    }
    some(:handover(seller)) => <HandoverForm key={seller.id} seller={seller}/>
    none => {}
  }
}
