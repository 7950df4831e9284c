// The button and the dialog that send an egg, as a link or a file.
import browser
import icons { Icon }
import unicode
import widgets/toasts
import ./address
import ./dialogs { DialogFrame }
import ./drawing { Drawing }
import ./inks { Ink }
import ./looks
import ./parcel { Note, Parcel, most_note_characters }
import ./showing

// The clipboard is behind a port, so that a test can have it refuse.
pub port Copier {
  write(text: Str) within forever -> copied | refused
}

pub data BrowserCopier {}

pub BrowserCopier is Copier {
  fn write(self, text: Str) -> Copier.write {
    if await Clipboard.write(text) { :copied } else { :refused }
  }
}

pub view SendButton() {
  <button disabled={showing.plant is none} on.click={dialogs.open(:send)}>
    <Icon name={icons.send}/>"Send this egg"
  </button>
}

pub view SendDialog() {
  var note = ""
  var shows_link = false
  var link_start = address.link_start()

  live text = parcel_of(showing.drawing, looks.ink, @note)?.text()

  action copy_link() {
    skip if running

    egg_text = @text else return
    @shows_link = await Copier.write(@link_start + egg_text) is not :copied
    if not @shows_link { toasts.show("The link is copied.", kind: :success) }
  }

  // The file's name gives nothing away.
  fn save() {
    if @text is some(text) {
      Files.download(File([text], "hatch-me.egg", type: "application/octet-stream"))
    }
  }

  <DialogFrame class="send" aria-labelledby="send">
    <h2 id="send">"Send this egg"</h2>
    <p>"It arrives closed, in {looks.ink.label}, for someone else to hatch."</p>
    <label>
      "A note, if you like"
      <textarea
        dir="auto"
        autofocus
        aria-describedby="note-room"
        aria-invalid={Note.of(@note) is none}
        value={edit @note}
      ></textarea>
    </label>
    <p id="note-room" class.danger={Note.of(@note) is none}>{room_left(@note)}</p>
    if @shows_link and @text is some(text) { <LinkField link={@link_start + text}/> }
    <footer>
      <button on.click={dialogs.close()}>"Close"</button>
      <button disabled={@text is none} on.click={save()}>
        <Icon name={icons.download}/>"Save as file"
      </button>
      <button class="primary" disabled={@text is none} on.click={copy_link()}>
        <Icon name={icons.link}/>"Copy link"
      </button>
    </footer>
  </DialogFrame>
}

view LinkField(link: Str) {
  <label>
    "This browser wouldn't copy the link, so copy it from here"
    <input
      id="link"
      readonly
      autofocus
      value={link}
      on.focus={document.element("input#link").select()}
    />
  </label>
}

fn parcel_of(drawing: Drawing, ink: Ink, note: Str) -> Parcel? {
  // All that the plant and its frames are worked out from goes with it.
  claim if result is some(parcel) {
    identical(parcel.drawing(), Drawing { ..drawing, is_specimen: false })
  }

  if drawing.strokes.is_empty() { return none }
  Parcel {
    strokes: drawing.strokes,
    egg: try drawing.egg,
    ink,
    note: try Note.of(note),
    opens_in_order: drawing.opens_in_order,
  }
}

// The field has no `maxlength`, which would count an emoji twice and could cut one in half.
fn room_left(note: Str) -> Text {
  spare = most_note_characters - unicode.grapheme_count(note)
  if spare < 0 {
    return "{(-spare).with_noun("character", "characters")} too many"
  }

  if Note.of(note) is none { return "Too many accents" }
  "{spare.with_noun("character", "characters")} left"
}

expect room_left("") == "140 characters left"
expect room_left("🌱".repeat(139)) == "1 character left"
expect room_left("🌱".repeat(142)) == "2 characters too many"
expect room_left("e" + "\u{301}".repeat(7000)) == "Too many accents"
