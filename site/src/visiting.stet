// How an egg comes to visit, and the card that comes with it.
import icons { Icon }
import widgets/toasts
import ./address
import ./parcel { Parcel }
import ./studio

// A link that's opened in this tab is a popstate, even if it's the one that's showing. The page's
// own changes to the address aren't.
task follow_links {
  loop {
    open_link(address.egg_text())
    await Window.wait_for(["popstate"])
  }
}

fn open_link(text: Str) {
  if text.is_empty() { return studio.end_visit() }
  if Parcel.read(text) is some(parcel) { return studio.start_visit(parcel, link_text: text) }
  address.set_egg_text(studio.visit?.link_text else "")
  refuse("link")
}

fn refuse(source: Str) {
  toasts.show(
    "That {source} couldn't be opened. It's damaged, or it isn't an egg.",
    kind: :error,
    duration: 15s,
  )
}

pub view VisitCard(note: Str) {
  <section class="visit" aria-labelledby="visit">
    <div>
      <h2 id="visit"><Icon name={icons.mail_open}/>"Someone has sent you an egg"</h2>
      if not note.is_blank() { <p class="note" dir="auto">{note}</p> }
    </div>
    <footer>
      <button on.click={studio.end_visit()}>"Back to my drawing"</button>
      <button data-tip="Put it on my sheet" on.click={studio.keep_visitor()}>
        <Icon name={icons.flower}/>"Keep it"
      </button>
    </footer>
  </section>
}
