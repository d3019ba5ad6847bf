// The grotto that's on the screen.
import widgets/toasts
import ../rules/grotto { Cave, Grotto }
import ../rules/layout { Refusal }
import ../rules/water { Strike }

pub var current = Grotto(Cave {})

// The water changes on every tick. Views that read only these aren't drawn again for that.
pub live layout = @current.cave.layout
pub live floor = @current.cave.floor

pub fn tick() -> List<Strike> { @current.tick() }

// Changes the cave, or tells the player why it can't be done.
pub fn change(make_change: fn(edit Cave) fails Refusal) {
  var cave = copy @current.cave
  make_change(edit cave) catch refusal {
    toasts.show(reason_for(refusal))
    return
  }

  @current.rebuild(cave)
}

table reason_for(refusal: Refusal) -> Str {
  :outside       => "That's solid rock."
  :occupied      => "There's a piece there already."
  :nothing_there => "That piece has gone."
  :in_the_way    => "Move the pieces away from the walls and the floor first."
}
