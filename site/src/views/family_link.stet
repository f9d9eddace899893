import ../rules/families { FamilyId }
import ../screen

// A family's name, which opens its sheet.
pub view FamilyLink(id: FamilyId, name: Str) {
  <button class="plain name-link" aria-label="Open {name}" on.click={screen.open_family(id)}>
    {name}
  </button>
}
