// Where all the water is.
import ../state/session

pub view Tally() {
  water = session.current().water

  <dl class="tally" aria-label="Drops">
    <div><dt>"Falling"</dt><dd>{water.falling.size.with_commas()}</dd></div>
    <div><dt>"Held in cups"</dt><dd>{water.held().with_commas()}</dd></div>
    <div><dt>"Drained"</dt><dd>{water.drained.with_commas()}</dd></div>
    <div class="total">
      <dt>"Drops so far"</dt><dd>{session.current().leaked.with_commas()}</dd>
    </div>
  </dl>
}
