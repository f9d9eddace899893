import widgets/dialog
import ../desk
import ../screen
import ./filing_form { FilingForm }
import ./words

// Draws whichever form is open.
pub view Forms() {
  match screen.form {
    some(:filing(id)) => if desk.office.families.get(id) is some(family) {
      <FilingForm key={id} id={id} family={family}/>
    } else {
      <Gone/>
    }
    none => {}
  }
}

// Another tab can remove a family while a form about it is open here.
view Gone() {
  <dialog.Dialog aria-label="Family removed" on.close={screen.close_form()}>
    <p>{words.refusal(:no_such_family)}</p>
    <button on.click={screen.close_form()}>"Close"</button>
  </dialog.Dialog>
}
