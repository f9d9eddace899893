import ../desk
import ../rules/family_draft { FamilyDraft }
import ../screen
import ./family_form { FamilyForm }
import ./filing_form { FilingForm }
import ./frames { MessageFrame }
import ./paste_form { PasteForm }
import ./table_form { TableForm }
import ./words

// Draws whichever form is open.
pub view Forms() {
  form = screen.form else return

  match form {
    :cutoffs(month) => <TableForm key={month} month={month}/>
    :paste => <PasteForm/>
    :new_family => <FamilyForm id={none} start={FamilyDraft {}}/>
    :family(id) => if desk.office.families.get(id) is some(family) {
      <FamilyForm
        key={id}
        id={id}
        start={family_draft.of(family)}
        has_filed={family.filing is not none}
      />
    } else {
      <Gone/>
    }
    :filing(id) => if desk.office.families.get(id) is some(family) {
      <FilingForm key={id} id={id} family={family}/>
    } else {
      <Gone/>
    }
  }
}

// Another tab can remove a family while a form about it is open here.
view Gone() {
  <MessageFrame label="Family removed" message={words.refusal(:no_such_family)}/>
}
