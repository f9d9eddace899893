// What's open on the screen. None of it is saved.
import ./rules/families { FamilyId }

pub type Form = filing(FamilyId)

pub var form: Form? = none

pub fn open_form(form: Form) { @form = form }

pub fn close_form() { @form = none }
