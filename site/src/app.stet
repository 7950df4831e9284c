import widgets/shortcuts
import widgets/toasts
import widgets/tooltips
import ./commands { commands, run }
import ./press { PlateDialog }
import ./sending { BrowserCopier, Copier, SendDialog }
import ./sheet { Sheet }
import ./shelf { Shelf }
import ./timeline { Timeline }
import ./toolbar { Hint, Toolbar }

with Copier = BrowserCopier {}

view Page() {
  var listener = shortcuts.Listener()

  <main on.keydown={if @listener.press(event, commands) is some(order) { run(order) }}>
    <header>
      <h1>"Drawings that " <em>"uncurl"</em></h1>
      <p>"Whatever you draw is rolled up into an egg. Then it hatches, branch by branch."</p>
    </header>
    <Shelf/>
    <section class="desk" aria-label="Your drawing">
      <Sheet/>
      <Toolbar/>
      <Hint/>
    </section>
    <Timeline/>
    if press.is_open { <PlateDialog/> }
    if sending.is_open { <SendDialog/> }
    <toasts.ToastList/>
    <tooltips.Tooltips/>
  </main>
}
