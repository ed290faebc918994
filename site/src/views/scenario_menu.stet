// Ways to put another scenario on the page, and to take this one away as a file.
import browser
import icons { Icon }
import json
import uploads { FileButton }
import widgets/dialog
import widgets/menus { Menu, MenuItem }
import widgets/toasts
import ../changes
import ../examples { Example }
import ../model
import ../refusals
import ../rules/checked { Checked }
import ../rules/scenario { Refusal }
import ../saving
import ../selection
import ../wording

pub view ScenarioMenu() {
  <Menu class="ghost">
    view label() { "Start from" <Icon name={icons.chevron_down}/> }
    for example in Example.all {
      <MenuItem on.click={open_example(example)}>{example.title}</MenuItem>
    }
  </Menu>
  <FileButton
    class="ghost"
    accept=".json"
    multiple={false}
    on.files={for file in value { open_file(file) }}
  >
    <Icon name={icons.folder_open}/>"Open"
  </FileButton>
  <button class="ghost" on.click={download()}><Icon name={icons.download}/>"Download"</button>
}

action open_example(example: Example) {
  skip if running

  await switch_to(example.checked())
}

action open_file(file: File) {
  queue if running

  text = await Files.read_text(file) else ""
  opened = Checked.read(text) catch problem {
    message = match problem {
      Refusal(refusal) => wording.refused_file(refusal)
      json.Error(error) => wording.unreadable_file(error)
    }

    return toasts.show(message, kind: :error)
  }

  await switch_to(opened)
}

// Undo would bring the old market back, but not after a reload, so work of her own gets a question.
// So does an example that this tab hasn't shown yet, or that another tab's save has left only here.
fn switch_to(next: Checked) {
  shown = copy model.scenario
  latest = changes.apply_flood_and_catch_up().scenario
  if latest != shown or saving.rival is not none or not examples.has_market_of(latest) {
    detail =
      "Your companies and contracts will be replaced. To keep them, cancel and download them first."
    if not await dialog.confirm("Replace your market?", detail: detail, accept: "Replace") {
      return
    }
  }

  selection.clear()
  changes.replace_scenario(next) catch refusal { refusals.show_in_toast(refusal) }
}

fn download() {
  Files.download(File([json.encode(changes.prepare_download())], "flood-scenario.json"))
}
