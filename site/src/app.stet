import site
import widgets/dialog
import widgets/shortcuts
import widgets/tabs
import widgets/toasts
import widgets/tooltips
import ./calendar
import ./desk
import ./rules/office { Office }
import ./rules/pasted_history
import ./rules/sample
import ./unreadable
import ./views/family_form
import ./views/filing_form
import ./views/frames
import ./views/paste_form
import ./views/table_form
import ./views/agenda { Agenda }
import ./views/departures { Departures }
import ./screen
import ./views/family_sheet { FamilySheet }
import ./views/firm_rules { Checklist, FirmRules }
import ./views/first_steps { FirstSteps }
import ./views/forms { Forms }
import ./views/history { History }
import ./views/keeping { Keeping, Notice, UnsavedWarning }
import ./views/lanes { Lanes }
import ./views/masthead { Masthead }
import ./views/queue_choice { QueueChoice }
import ./views/queue_story { QueueStory }
import ./views/queues { Queues }
import ./views/waits { Waits }

// These cover every handler on the page, including any that's added later. The office's own claims
// say what its methods do, and these say who may call them.

// A cutoff gets in only from the two forms where it's typed, and a filing only from its own.
claim never uses Office.enter_table except [table_form.save, pasted_history.enter, sample.office]
claim never uses pasted_history.enter except [paste_form.save]
claim never uses Office.record_filing except [filing_form.record, sample.office]
claim never uses Office.correct_family except [family_form.save]

// Apart from Undo and Redo, no filing or queue goes and no board is replaced without a yes.
claim before Office.withdraw_filing(_, id) {
  dialog.confirm returned true and Office.check_unchanged(_, id) returned _
}

claim before Office.remove_family(_, id) {
  dialog.confirm returned true and Office.check_unchanged(_, id) returned _
}

claim before Office.remove_queue { dialog.confirm returned true }
claim before desk.replace_all { dialog.confirm returned true }
claim never uses Office.new except [desk.start_empty, sample.office]

// Saved text that can't be read goes only after a yes too.
claim before desk.discard_unreadable { dialog.confirm returned true }
claim before unreadable.erase_copies { dialog.confirm returned true }

// The first three save through the store, which copies such text aside before it writes over it.
claim never uses Storage.set except [
  desk.change,
  desk.go_to,
  desk.replace_all,
  desk.discard_unreadable,
  unreadable.erase_copies,
]

// questions.tests reads every question that these ask, so add any new one there.
claim never uses dialog.confirm except [
  family_sheet.withdraw,
  family_sheet.remove,
  queues.remove,
  keeping.agrees,
]

claim never uses keeping.agrees except [
  keeping.start_empty,
  keeping.erase_everything,
  keeping.discard,
  keeping.load_sample,
  keeping.restore,
]

// Apart from a yes-or-no question, each dialog is in a frame, which warns of unsaved changes.
// Stet's Sheet is made of its Dialog.
claim never uses dialog.AlertDialog except [frames.FormFrame, dialog.ConfirmDialog]
claim never uses dialog.Sheet except [frames.SheetFrame]
claim never uses dialog.Dialog except [frames.MessageFrame, dialog.Sheet]

// The built site works from any folder.
const config = site.Config { base: "./" }

type Shortcut = undo | redo

const commands: List<shortcuts.Command<Shortcut>> = [
  shortcuts.Command { id: Shortcut.undo, label: "Undo", keys: "mod+z" },
  shortcuts.Command { id: Shortcut.redo, label: "Redo", keys: "mod+shift+z" },
]

view Page() {
  var listener = shortcuts.Listener()

  <div
    on.keydown={match @listener.press(event, commands) {
      some(:undo) => desk.undo()
      some(:redo) => desk.redo()
      none => {}
    }}
  >
    <UnsavedWarning/>
    <Masthead/>
    <main>
      <tabs.Panel id="tabs"><Notice/><OpenTab/></tabs.Panel>
    </main>
    <footer class="small-print">
      "The board knows only what you enter. Check each cutoff against the official bulletin before filing."
    </footer>
    if screen.family is some(id) and desk.card(id) is some(card) {
      <FamilySheet key={id} card={card}/>
    }
    <Forms/>
    <dialog.ConfirmDialog/>
    <toasts.ToastList/>
    <tooltips.Tooltips/>
  </div>
}

view OpenTab() {
  match screen.tab {
    :board => {
      <QueueChoice/>
      <Departures/>
      if desk.cards.is_empty() {
        <FirstSteps/>
      } else {
        // The lists are about today, so they step aside while another month is shown.
        if calendar.is_this_month { <Agenda/> }
        <Lanes/>
      }
    }
    :waits => <Waits/>
    :rules => <div class="settings">
      <FirmRules/>
      <Queues/>
      <Checklist/>
      <Keeping/>
    </div>
    :cutoffs => {
      if desk.office.queues.is_empty() {
        <FirstSteps/>
      } else {
        <QueueStory/>
        <History/>
      }
    }
  }
}
