// What's open on the screen. None of it is saved.
import time { YearMonth }
import ./rules/families { FamilyId }

pub type Form = new_family | family(FamilyId) | filing(FamilyId) | cutoffs(YearMonth)

pub var form: Form? = none

pub fn open_form(form: Form) { @form = form }

pub fn close_form() { @form = none }

// The family whose sheet is open.
pub var family: FamilyId? = none

pub fn open_family(id: FamilyId) { @family = id }

pub fn close_family() { @family = none }
