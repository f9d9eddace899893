// The frames for forms, sheets and messages. A dialog shuts off the page behind it, so each frame
// begins with its own warning about unsaved changes. A dialog starts on its first control, which
// would then be the warning's button, unless one of yours has `autofocus`.
import widgets/dialog
import ../screen
import ./keeping { UnsavedWarning }

// `label` is the dialog's name for a screen reader, if that isn't its title.
pub view FormFrame(
  title: Str,
  submit_label: Str,
  on.submit,
  children: view(),
  label: Str? = none,
  problem: Text? = none,
  can_submit: Bool = true,
  ...dialog,
) {
  <dialog.AlertDialog aria-label={label else title} on.close={screen.close_form()} ...>
    <UnsavedWarning/>
    <form on.submit={on.submit()}>
      <h2>{title}</h2>
      children()
      if problem is some(message) { <p class="alert danger" role="alert">{message}</p> }
      <footer>
        <button type="button" on.click={screen.close_form()}>"Cancel"</button>
        <button class="primary" disabled={not can_submit}>{submit_label}</button>
      </footer>
    </form>
  </dialog.AlertDialog>
}

pub view SheetFrame(on.close, children: view(), ...dialog) {
  <dialog.Sheet side={:right} on.close={on.close()} ...>
    <UnsavedWarning/>
    children()
  </dialog.Sheet>
}

// Stands in for a form that can't be shown.
pub view MessageFrame(label: Str, message: Str) {
  <dialog.Dialog aria-label={label} on.close={screen.close_form()}>
    <UnsavedWarning/>
    <p>{message}</p>
    <button on.click={screen.close_form()}>"Close"</button>
  </dialog.Dialog>
}
