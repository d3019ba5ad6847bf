import widgets/dialog
import widgets/toasts
import ./controls/guide { Guide }
import ./controls/help { Help }
import ./controls/keys
import ./controls/listening { GrowthSwitch, Listening, PauseButton, SoundInvitation }
import ./controls/shaping { CavernSize, History, LeakRate, Minerals }
import ./controls/sharing { ShareButton }
import ./controls/tally { Tally }
import ./controls/toolbox { Toolbox }
import ./controls/visiting { ExampleMenu, Whereabouts }
import ./rules/layout { Layout }
import ./rules/tools
import ./scene/scene { Scene }
import ./sound/speaker { Speaker, WebAudio }
import ./state/session

with Speaker = WebAudio {}

// The page can't call `Layout.move` and skip what's proved of the notes in `drag`.
claim never uses Layout.move except [tools.drag]

// No way out of a visit drops what was built there without asking.
claim before session.go_home() {
  session.has_unkept_work returned false or dialog.confirm returned true
}

view Page() {
  <main
    class="grotto dark mineral-{session.layout.mineral.name}"
    on.keydown={keys.press_anywhere(event)}
  >
    <header>
      <h1>"The Dripping Grotto"</h1>
      <Whereabouts/>
    </header>
    <div class="stage">
      <Scene/>
      <SoundInvitation/>
      <Guide/>
    </div>
    <section class="panel playing" aria-label="Water and growth">
      <PauseButton/>
      <GrowthSwitch/>
    </section>
    <section class="panel building" aria-label="Build">
      <Toolbox/>
      <History/>
      <div class="elsewhere">
        <ExampleMenu/>
        <ShareButton/>
        <Help/>
      </div>
    </section>
    <section class="panel listening" aria-label="Listen">
      <Listening/>
      <CavernSize/>
      <LeakRate/>
      <Minerals/>
      <Tally/>
    </section>
    <dialog.ConfirmDialog/>
    <toasts.ToastList/>
  </main>
}
