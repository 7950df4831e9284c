// Puts the page's views together.
import uploads
import widgets/shortcuts
import widgets/toasts
import widgets/tooltips
import ./commands { commands, run }
import ./dialogs
import ./doubles
import ./plate_dialog { PlateDialog }
import ./sending { BrowserCopier, Copier, SendDialog }
import ./sheet { Sheet }
import ./shelf { Shelf }
import ./timeline { Timeline }
import ./toolbar { Hint, Toolbar }
import ./visit
import ./visiting { VisitCard }

// An egg goes nowhere but to the clipboard or a file.
claim never uses network

with Copier = BrowserCopier {}

view Page() {
  var listener = shortcuts.Listener()

  <uploads.DropZone
    on.files={visiting.open_file(value)}
    on.keydown={if @listener.press(event, commands) is some(order) { run(order) }}
    on.pointerdown={doubles.note_press(event)}
    on.pointerup={doubles.note_lift(event)}
  >
    <Layout/>
  </uploads.DropZone>
}

view Layout() {
  <main>
    <header>
      <h1>"Drawings that " <em>"uncurl"</em></h1>
      <p>"Whatever you draw is rolled up into an egg. Then it hatches, branch by branch."</p>
    </header>
    <Shelf/>
    <div class="bench">
      if visit.visitor is some(visitor) { <VisitCard note={visitor.note}/> }
      <section
        class="desk"
        aria-label={if visit.is_on { "The visiting egg" } else { "Your drawing" }}
      >
        <Sheet/>
        <Toolbar/>
        <Hint/>
      </section>
    </div>
    <Timeline/>
    if dialogs.shown is some(:plate) { <PlateDialog/> }
    if dialogs.shown is some(:send) { <SendDialog/> }
    <toasts.ToastList/>
    <tooltips.Tooltips/>
  </main>
}
