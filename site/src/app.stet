import widgets/toasts
import ./controls/listening { Listening, SoundInvitation }
import ./controls/tally { Tally }
import ./controls/toolbox { Toolbox }
import ./scene/scene { Scene }
import ./sound/speaker { Speaker, WebAudio }
import ./state/audio
import ./state/session

with Speaker = WebAudio {}

view Page() {
  <main class="grotto dark mineral-{session.layout.mineral.name}" on.click={audio.wake()}>
    <header>
      <h1>"The Dripping Grotto"</h1>
    </header>
    <div class="stage">
      <Scene/>
      <SoundInvitation/>
    </div>
    <section class="panel building" aria-label="Build">
      <Toolbox/>
    </section>
    <section class="panel listening" aria-label="Listen">
      <Listening/>
      <Tally/>
    </section>
    <toasts.ToastList/>
  </main>
}
