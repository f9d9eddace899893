// Adds a family, or corrects one.
import icons { Icon }
import ../calendar
import ../desk
import ../rules/families { Family, FamilyId }
import ../rules/family_draft { FamilyDraft, PlaceDraft, Problem }
import ../rules/months { earliest_year }
import ../screen
import ./deeds
import ./frames { FormFrame }
import ./words

// `id` is none for a new family. `start` follows what's saved, which another tab may change.
pub view FamilyForm(id: FamilyId?, start: FamilyDraft, has_filed: Bool = false) {
  var draft = start
  var last_seen = start
  var problem: Text? = none

  live title = if id is none { "Add a family" } else { "Edit {start.name}" }

  fn submit() {
    family = @draft.finish(calendar.today) catch problem {
      @problem = explain(problem)
      return
    }

    if start != @last_seen {
      (@last_seen, @problem) = (start, words.changed_elsewhere)
      return
    }

    if save(id, family) { screen.close_form() }
  }

  <FormFrame
    title={@title}
    class="family-form"
    problem={@problem}
    submit_label="Save family"
    on.submit={submit()}
    on.input={@problem = none}
  >
    if id is none and desk.is_sample {
      <p class="alert warning">
        "This is the sample, and its cutoffs are invented. Start your own board for real families."
      </p>
    }
    <label>"Name" <input autofocus autocomplete="off" value={edit @draft.name}/></label>
    <fieldset disabled={has_filed}>
      <legend>"Every queue that they qualify for"</legend>
      if has_filed {
        <small>"These are locked, since the family has filed."</small>
      }
      <Places places={edit @draft.places}/>
    </fieldset>
    <label>"Notes" <textarea value={edit @draft.notes}></textarea></label>
  </FormFrame>
}

view Places(edit places: List<PlaceDraft>) {
  for i, _ in @places key i {
    <div class="place">
      <label>
        "Queue {i + 1}"
        <select value={edit @places[i].queue}>
          <option value="">"Choose…"</option>
          for queue, name in desk.office.queues { <option value="{queue}">{name}</option> }
        </select>
      </label>
      <label>"Place-in-line date {i + 1}" <input type="date" value={edit @places[i].date}/></label>
      <button
        type="button"
        class="icon ghost"
        aria-label="Remove queue {i + 1}"
        disabled={@places.size == 1}
        on.click={_ = @places.remove(i)}
      >
        <Icon name={icons.x}/>
      </button>
    </div>
  }
  if @places.size < desk.office.queues.size {
    <button type="button" class="small another" on.click={@places.push(PlaceDraft {})}>
      <Icon name={icons.plus}/>"Another queue"
    </button>
  }
}

fn save(id: FamilyId?, family: Family) -> Bool {
  (name, places, notes) = (family.name, family.places, family.notes)
  if id is some(known) {
    return deeds.attempt(
      "Updated {name}",
      office => office.correct_family(known, name, places, notes),
    )
  }

  deeds.attempt("Added {name}", office => _ = office.add_family(name, places, notes: notes))
}

fn explain(problem: Problem) -> Text {
  match problem {
    :no_name => "Give the family a name."
    :no_queue(row) => "Choose queue {row}."
    :repeated_queue(row) => "Queue {row} is already listed. Keep just the earlier date."
    :no_date(row) => "Enter place-in-line date {row}."
    :impossible_date(row) => "Place-in-line date {row} has to be between {earliest_year} and today."
  }
}
