// Backing up, restoring and starting over, each of which takes in the whole board.
import browser
import icons { Icon }
import uploads
import widgets/dialog
import widgets/toasts
import ../calendar
import ../desk
import ../screen
import ../unreadable
import ./words

const board_goes = "Every queue, cutoff, family and filing that's here now will go."

const text_goes =
  "The saved text that can't be read will go, with any older copies, and can't be brought back."

pub view Keeping() {
  <section class="panel keeping">
    <header><h2>"Your data"</h2></header>
    <p class="muted">
      "Everything stays in this browser, and isn't encrypted. Clearing the browser's data erases it, so keep a backup."
    </p>
    <div class="row">
      <button on.click={download(desk.backup())}>
        <Icon name={icons.download}/>"Download a backup"
      </button>
      <uploads.FileButton
        accept=".json,application/json"
        multiple={false}
        on.files={for file in value { restore(file) }}
      >
        <Icon name={icons.upload}/>"Restore a backup"
      </uploads.FileButton>
      <button class="ghost end" on.click={load_sample()}>"Load the sample"</button>
      <button class="ghost" on.click={erase_everything()}>"Erase everything"</button>
    </div>
  </section>
}

// Stays at the top of whatever scrolls it, which is the page or one of the frames in frames.stet.
pub view UnsavedWarning() {
  if desk.has_save_failed {
    <p class="alert danger notice unsaved" role="alert">
      <span>
        "This browser couldn't save your latest changes, and they'll go when the page does."
      </span>
      <button class="small" on.click={download(desk.backup())}>"Download them"</button>
    </p>
  }
}

// Says when what's on the screen isn't the person's own saved work.
pub view Notice() {
  if unreadable.is_found {
    <p class="alert danger notice" role="alert">
      <span>
        "A board that was saved here can't be read. Its text is kept until you discard it."
      </span>
      <button class="small" on.click={if unreadable.newest_text() is some(text) { download(text) }}>
        "Download the saved text"
      </button>
      <button class="small" on.click={discard()}>"Discard it"</button>
    </p>
  }
  if desk.is_sample and not desk.has_save_failed {
    <p class="notice sample">
      <span>
        <b>"This is a sample."</b>" Every cutoff and family in it is invented, so try anything."
      </span>
      <button class="link" on.click={start_empty()}>"Start my own board"</button>
    </p>
  }
}

fn download(text: Text) {
  Files.download(File([text], "cutoff-board-{calendar.today}.json"))
}

fn agrees(question: Str, detail: Str, accept: Str) -> Bool {
  await dialog.confirm(question, detail: detail, accept: accept, is_destructive: true)
}

action start_empty() {
  skip if running

  if await agrees("Start an empty board?", board_goes, "Start empty") {
    desk.start_empty()
    screen.open_new_board()
  }
}

action erase_everything() {
  skip if running

  text = unreadable.newest_text()
  detail = if text is none { board_goes } else { "{board_goes} {text_goes}" }
  if not await agrees("Start an empty board?", detail, "Start empty") { return }
  desk.erase_everything(text) catch refusal {
    toasts.show(words.refusal(refusal), kind: :error)
    return
  }

  screen.open_new_board()
}

action discard() {
  skip if running

  text = unreadable.newest_text()
  if not await agrees("Discard the saved text?", text_goes, "Discard") { return }
  desk.discard_unreadable(text) catch refusal { toasts.show(words.refusal(refusal), kind: :error) }
}

action load_sample() {
  skip if running

  if await agrees("Replace this board with the sample?", board_goes, "Replace") {
    desk.load_sample()
    screen.open_new_board()
  }
}

action restore(file: File) {
  skip if running

  text = (await Files.read_text(file)) else ""
  if not await agrees("Replace this board with {Files.name(file)}?", board_goes, "Replace") {
    return
  }

  if desk.restore(text) {
    screen.open_new_board()
  } else {
    toasts.show("That file isn't a backup of this board, so nothing was changed.", kind: :error)
  }
}
