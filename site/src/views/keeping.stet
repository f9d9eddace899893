// Backing up, restoring and starting over, each of which takes in the whole board.
import browser
import icons { Icon }
import uploads
import widgets/dialog
import widgets/toasts
import ../calendar
import ../desk
import ../screen

pub view Keeping() {
  <section class="panel keeping">
    <header><h2>"Your data"</h2></header>
    <p class="muted">
      "Everything stays in this browser, and isn't encrypted. Clearing the browser's data erases it, so keep a backup."
    </p>
    <div class="row">
      <button on.click={download(desk.backup())}>
        <Icon name={icons.download}/>"Download a backup"
      </button>
      <uploads.FileButton
        accept=".json,application/json"
        multiple={false}
        on.files={for file in value { restore(file) }}
      >
        <Icon name={icons.upload}/>"Restore a backup"
      </uploads.FileButton>
      <button class="ghost end" on.click={load_sample()}>"Load the sample"</button>
      <button class="ghost" on.click={start_empty()}>"Erase everything"</button>
    </div>
  </section>
}

// Says when what's on the screen isn't the person's own saved work.
pub view Notice() {
  if desk.has_save_failed {
    <p class="alert danger notice" role="alert">
      <span>
        "This browser couldn't save your latest changes, and they'll go when the page does."
      </span>
      <button class="small" on.click={download(desk.backup())}>"Download them"</button>
    </p>
  }
  if desk.is_unreadable {
    <p class="alert danger notice" role="alert">
      <span>
        "The board that was saved here can't be read, so this is the sample. Download the saved text before you change anything."
      </span>
      <button class="small" on.click={if desk.unreadable_text() is some(text) { download(text) }}>
        "Download the saved text"
      </button>
    </p>
  } else if desk.is_sample and not desk.has_save_failed {
    <p class="notice sample">
      <span>
        <b>"This is a sample."</b>" Every cutoff and family in it is invented, so try anything."
      </span>
      <button class="link" on.click={start_empty()}>"Start my own board"</button>
    </p>
  }
}

fn download(text: Text) {
  Files.download(File([text], "cutoff-board-{calendar.today}.json"))
}

fn agrees_to_replace(question: Str, accept: Str) -> Bool {
  detail = "Every queue, cutoff, family and filing that's here now will go."
  await dialog.confirm(question, detail: detail, accept: accept, is_destructive: true)
}

action start_empty() {
  skip if running

  if await agrees_to_replace("Start an empty board?", "Start empty") {
    desk.start_empty()
    screen.open_tab(:board)
  }
}

action load_sample() {
  skip if running

  if await agrees_to_replace("Replace this board with the sample?", "Replace") {
    desk.load_sample()
    screen.open_tab(:board)
  }
}

action restore(file: File) {
  skip if running

  text = (await Files.read_text(file)) else ""
  if not await agrees_to_replace("Replace this board with {Files.name(file)}?", "Replace") {
    return
  }

  if desk.restore(text) {
    screen.open_tab(:board)
  } else {
    toasts.show("That file isn't a backup of this board, so nothing was changed.", kind: :error)
  }
}
