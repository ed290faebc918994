import icons { Icon }
import ../model
import ./scenario_menu { ScenarioMenu }

pub view Toolbar() {
  <div class="row toolbar">
    <ScenarioMenu/>
    <button
      class="ghost icon"
      aria-label="Undo"
      data-tip="Undo"
      disabled={not model.history.can_undo()}
      on.click={model.undo()}
    >
      <Icon name={icons.undo_2}/>
    </button>
    <button
      class="ghost icon"
      aria-label="Redo"
      data-tip="Redo"
      disabled={not model.history.can_redo()}
      on.click={model.redo()}
    >
      <Icon name={icons.redo_2}/>
    </button>
  </div>
}
