// The controls that change the cave as a whole.
import icons { Icon }
import ../rules/cavern { Cavern }
import ../rules/layout { Leak }
import ../rules/tuning { Mineral }
import ../state/playback
import ../state/session

pub view CavernSize() {
  live cavern = session.layout.cavern

  fn resize(chosen: Cavern?) {
    size = chosen else return
    session.change((edit cave) => cave.layout.resize(size))
  }

  <Stepper
    title="Cavern"
    less="Smaller cavern"
    more="Larger cavern"
    has_less={@cavern.smaller() is not none}
    has_more={@cavern.larger() is not none}
    on.less={resize(@cavern.smaller())}
    on.more={resize(@cavern.larger())}
  >
    {@cavern.title}
    <small>"{(F64(@cavern.echo_ms) / 1000.0).to_fixed(1)} s echo"</small>
  </Stepper>
}

pub view LeakRate() {
  live leak = session.layout.leak

  fn step(places: Int) {
    chosen = Leak.all.get(Int(@leak) + places) else return
    session.change((edit cave) => cave.layout.leak = chosen)
  }

  <Stepper
    title="Leak"
    less="Slower leak"
    more="Faster leak"
    has_less={Leak.all.first() != @leak}
    has_more={Leak.all.last() != @leak}
    on.less={step(-1)}
    on.more={step(1)}
  >
    {@leak.title}
    <small>"{(1m).ms() / (playback.tick_length * @leak.ticks_apart).ms()} drops a minute"</small>
  </Stepper>
}

view Stepper(
  title: Str,
  less: Str,
  more: Str,
  has_less: Bool,
  has_more: Bool,
  on.less,
  on.more,
  children: view(),
) {
  <div role="group" aria-label={title}>
    <p class="caption">{title}</p>
    <div class="stepper">
      <button class="icon" aria-label={less} disabled={not has_less} on.click={on.less()}>
        <Icon name={icons.minus}/>
      </button>
      <output>children()</output>
      <button class="icon" aria-label={more} disabled={not has_more} on.click={on.more()}>
        <Icon name={icons.plus}/>
      </button>
    </div>
  </div>
}

pub view Minerals() {
  <div role="group" aria-label="Mineral">
    <p class="caption">"Mineral, which sets the scale"</p>
    <div class="minerals">
      for mineral in Mineral.all {
        <button
          class="mineral-{mineral.name}"
          aria-label={mineral.title}
          aria-pressed={session.layout.mineral == mineral}
          on.click={session.change((edit cave) => cave.layout.mineral = mineral)}
        >
          <span>{mineral.title}</span><small>{mineral.mood}</small>
        </button>
      }
    </div>
  </div>
}

pub view History() {
  <div class="choices">
    <button disabled={not session.can_undo} on.click={session.go_back()}>"Undo"</button>
    <button disabled={not session.can_redo} on.click={session.go_forward()}>"Redo"</button>
    <button on.click={session.start_over()}>"Start over"</button>
  </div>
}
