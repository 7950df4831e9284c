// How an egg comes to visit, and the card that comes with it.
import browser
import icons { Icon }
import uploads
import widgets/toasts
import ./address
import ./doubles
import ./parcel { Parcel, most_text_bytes }
import ./studio
import ./visit

// A link that's opened in this tab is a popstate, even if it's the one that's showing. The page's
// own changes to the address aren't.
task follow_links {
  // Opening an egg saves nothing, so no tab's sheet, last drawings or ink can change.
  claim never uses Storage.set

  loop {
    open_link(address.egg_text())
    await Window.wait_for(["popstate"])
  }
}

fn open_link(text: Str) {
  if text.is_empty() { return studio.end_visit() }
  if Parcel.read(text) is some(parcel) { return welcome(parcel, link_text: text) }
  address.set_egg_text(visit.visitor?.link_text else "")
  refuse("link")
}

pub action open_file(files: List<File>) {
  restart if running

  claim never uses Storage.set

  file = files.first() else return
  if Files.size(file) > most_text_bytes { return refuse("file") }
  text = await Files.read_bytes(file) else return refuse("file")
  welcome(Parcel.read(text) else return refuse("file"))
}

fn welcome(parcel: Parcel, link_text: Str = "") {
  studio.start_visit(parcel, link_text)
  doubles.forget_first()

  // On a phone, the button that opens a file is a long way below the sheet.
  window.scroll_to(0, 0)
}

fn refuse(source: Str) {
  toasts.show(
    "That {source} couldn't be opened. It's damaged, or it isn't an egg.",
    kind: :error,
    duration: 15s,
  )
}

pub view OpenButton() {
  <uploads.FileButton multiple={false} on.files={open_file(value)}>
    <Icon name={icons.folder_open}/>"Open an egg"
  </uploads.FileButton>
}

pub view VisitCard(note: Str) {
  <section class="visit" aria-labelledby="visit">
    <div>
      <h2 id="visit"><Icon name={icons.mail_open}/>"Someone has sent you an egg"</h2>
      if not note.is_blank() { <p class="note" dir="auto">{note}</p> }
    </div>
    <footer>
      <button on.click={studio.end_visit()}>"Back to my drawing"</button>
      <button data-tip="Put it on my sheet" on.click={studio.keep_visitor()}>
        <Icon name={icons.heart}/>"Keep it"
      </button>
    </footer>
  </section>
}
