import widgets/dialog
import ../changes
import ../refusals
import ../saving

// Says that what this tab shows isn't what's saved.
pub view SaveWarning() {
  if saving.rival is some(rival) {
    <div class="alert warning" role="alert">
      <p>
        "Your latest changes couldn't be saved, and another tab has saved since. "
        "To keep both, download this market, and then reload to see the other."
      </p>
      <button on.click={ask_to_replace(rival)}>"Save this one instead"</button>
    </div>
  } else if saving.is_unsaved {
    <p class="alert warning" role="status">
      "Your latest changes couldn't be saved in this browser. Download them before you leave."
    </p>
  }
}

action ask_to_replace(rival: Text) {
  skip if running

  title = "Replace what the other tab saved?"
  detail = "You can't undo that. To keep it, cancel and download it from a new tab first."
  if await dialog.confirm(title, detail: detail, accept: "Replace", is_destructive: true) {
    changes.replace_rival(rival) catch refusal { refusals.show_in_toast(refusal) }
  }
}
