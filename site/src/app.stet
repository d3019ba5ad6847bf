import widgets/toasts
import ./controls/listening { Listening }
import ./controls/tally { Tally }
import ./controls/toolbox { Toolbox }
import ./scene/scene { Scene }
import ./state/session

view Page() {
  <main class="grotto dark mineral-{session.layout.mineral.name}">
    <header>
      <h1>"The Dripping Grotto"</h1>
    </header>
    <div class="stage"><Scene/></div>
    <section class="panel building" aria-label="Build">
      <Toolbox/>
    </section>
    <section class="panel listening" aria-label="Listen">
      <Listening/>
      <Tally/>
    </section>
    <toasts.ToastList/>
  </main>
}
