import widgets/dialog
import widgets/shortcuts
import ./keys

pub view Help() {
  var is_open = false

  <button on.click={@is_open = true}>"How it works"</button>
  if @is_open {
    <dialog.Dialog class="help" aria-label="How the grotto works" on.close={@is_open = false}>
      <header>
        <h2>"How the grotto works"</h2>
        <button on.click={@is_open = false}>"Close"</button>
      </header>
      <div class="columns">
        <Rules/>
        <div class="stack">
          <p>
            "Tap an empty place to set a piece down. Tap a piece to change it, drag it to move it, or right-click it to remove it."
          </p>
          <Keeping/>
          <p>
            "With a keyboard, Tab to the cave. The arrows aim, Enter taps, Delete removes, and Shift with an arrow carries a piece."
          </p>
          <shortcuts.Sheet commands={keys.commands}/>
        </div>
      </div>
    </dialog.Dialog>
  }
}

view Rules() {
  <div class="stack">
    <p>
      <b>"Hollows"</b>
      " ring when struck, and let the drop seep through. Side by side, or one on another, they join. Each unit of size is a step down the scale, as far as size 18."
    </p>
    <p>
      <b>"Ledges"</b>
      " send drops left and right by turns, or all one way. Each split halves the pace."
    </p>
    <p>
      <b>"Cups"</b>
      " tip on exactly the number marked on them, and pour a quick run. Two with different numbers drift in and out of step."
    </p>
    <p>
      <b>"The chisel"</b>
      " has two choices. Remove clears away a piece or a stalagmite. Pare makes a stone one size smaller, as far as 1, or marks a cup down by one, as far as 2. The cup keeps its water, but spills if it already holds its new mark. A right click, Delete and Backspace always remove."
    </p>
    <p>
      <b>"Stalagmites on the floor"</b>
      " rise where 30 drops have landed, go on growing, and never crumble. They catch the water sooner, and chime where the pool would plink."
    </p>
    <p>
      <b>"Stalagmites on pieces"</b>
      " shift the tune. Each ledge or stone with an empty place above it counts the drops that strike it. Cups and the top row don’t. At 60 drops it has half a row, and at 120 a whole one. That crumbles on a ledge’s 170th drop or a stone’s 230th, and starts again."
    </p>
    <p>
      "A drop that meets the tip strikes the piece at once, so all that’s below comes earlier too: by 0.1 s for half a row, and 0.2 s for a whole one. Off a ledge in the row above, it’s 0.1 s for either."
    </p>
  </div>
}

view Keeping() {
  <p>
    "Point at a piece’s stalagmite to see its count, or remove it to start again from 0. Tapping or paring the piece keeps the count. Moving or removing the piece loses the count, and so does setting a piece above it. Undo brings it back."
  </p>
  <p>
    <b>"Let it grow"</b>
    " can be switched off to keep a stage that you like. The water plays on, and nothing grows or crumbles. The switch and every stalagmite are saved with your cave, and go into a copied link."
  </p>
}
