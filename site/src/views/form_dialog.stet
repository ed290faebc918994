// What every form has: its dialog, the line that says how things stand, and its buttons.
import widgets/dialog { AlertDialog }
import ../editing { Notice }

// `children` are the fields. The form calls `editing.clear_refusal` when one of them changes.
pub view FormDialog(
  title: Str,
  notice: Notice?,
  submit_label: Str = "Save",
  can_remove: Bool = false,
  on.submit,
  on.remove,
  children: view(),
  ...form,
) {
  var has_submitted = false

  fn submit() {
    @has_submitted = true
    editing.clear_refusal()
    on.submit()
  }

  <AlertDialog aria-label={title} on.close={editing.close()}>
    <form on.submit={submit()} ...>
      <h2>{title}</h2>
      children()
      match notice {
        some(:preview(text)) => <p class="alert" role="status">{text}</p>
        some(:unfinished(text)) if not @has_submitted => <p class="alert muted">{text}</p>
        some(:unfinished(text) | :refused(text)) => <p class="alert danger" role="alert">{text}</p>
        none => {}
      }
      <footer>
        if can_remove {
          <button type="button" class="ghost remove" on.click={on.remove()}>"Remove"</button>
        }
        <button type="button" on.click={editing.close()}>"Cancel"</button>
        <button class="primary">{submit_label}</button>
      </footer>
    </form>
  </AlertDialog>
}
