import ./session
import ./views/score { Score }

view Page() {
  <main>
    <header class="masthead"><h1>"Reading Notes " <em>"on the Staff"</em></h1></header>
    <section class="stand" aria-label="Music">
      <div class="sheet"><Score attempt={session.attempt}/></div>
    </section>
  </main>
}
