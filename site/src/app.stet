import ./sheet { Sheet }
import ./timeline { Timeline }

view Page() {
  <main>
    <header>
      <h1>"Drawings that " <em>"uncurl"</em></h1>
      <p>"Whatever you draw is rolled up into an egg. Then it hatches, branch by branch."</p>
    </header>
    <section class="desk" aria-label="Your drawing">
      <Sheet/>
    </section>
    <Timeline/>
  </main>
}
