import icons { Icon }
import widgets/tabs
import ../desk
import ../screen

pub view Masthead() {
  <header>
    <p class="name"><Icon name={icons.ticket}/>"Visa Queue Cutoff Board"</p>
    <tabs.Tabs
      id="tabs"
      aria-label="Views"
      items={screen.Tab.all}
      selected={screen.tab}
      on.select={screen.open_tab(value)}
    >
      view label(tab) { {tab.label} }
    </tabs.Tabs>
    <div class="tools">
      <button
        class="icon ghost"
        aria-label="Undo"
        data-tip="Undo"
        disabled={not desk.can_undo}
        on.click={desk.undo()}
      >
        <Icon name={icons.undo_2}/>
      </button>
      <button
        class="icon ghost"
        aria-label="Redo"
        data-tip="Redo"
        disabled={not desk.can_redo}
        on.click={desk.redo()}
      >
        <Icon name={icons.redo_2}/>
      </button>
      <button
        class="primary"
        disabled={desk.office.queues.is_empty()}
        on.click={screen.open_form(:new_family)}
      >
        <Icon name={icons.plus}/>"Add family"
      </button>
    </div>
  </header>
}
