import widgets/dialog
import widgets/shortcuts
import ./keys

pub view Help() {
  var is_open = false

  <button on.click={@is_open = true}>"How it works"</button>
  if @is_open {
    <dialog.Dialog class="help" aria-label="How the grotto works" on.close={@is_open = false}>
      <header>
        <h2>"How the grotto works"</h2>
        <button on.click={@is_open = false}>"Close"</button>
      </header>
      <div class="columns">
        <Rules/>
        <div class="stack">
          <p>
            "Tap an empty place to set a piece down. Tap a piece to change it, drag it to move it, or right-click it to remove it."
          </p>
          <p>
            "With a keyboard, Tab to the cave. The arrows aim, Enter taps, Delete removes, and Shift with an arrow carries a piece."
          </p>
          <shortcuts.Sheet commands={keys.commands}/>
        </div>
      </div>
    </dialog.Dialog>
  }
}

view Rules() {
  <div class="stack">
    <p>
      <b>"Hollows"</b>
      " ring when struck, and let the drop seep through. Side by side, or one on another, they join. Each unit of size is a step down the scale, as far as size 18."
    </p>
    <p>
      <b>"Ledges"</b>
      " send drops left and right by turns, or all one way. Each split halves the pace."
    </p>
    <p>
      <b>"Cups"</b>
      " tip on exactly the number marked on them, and pour a quick run. Two with different numbers drift in and out of step."
    </p>
    <p>
      <b>"Stalagmites"</b>
      " rise where 30 drops have landed, and go on growing. They catch the water sooner, and chime where the pool would plink."
    </p>
  </div>
}
