// Tells the player why a change was refused.
import widgets/toasts
import ../rules/layout { Refusal }
import ./messages

// A player taps over and over to reach these two limits, so each hint has just one copy.
live full_grown_hint = messages.single(5s)
live fully_pared_hint = messages.single(5s)

pub fn explain(refusal: Refusal) {
  reason = reason_for(refusal)
  match refusal {
    :full_grown => @full_grown_hint.show(reason)
    :fully_pared => @fully_pared_hint.show(reason)
    else => toasts.show(reason)
  }
}

table reason_for(refusal: Refusal) -> Str {
  :outside       => "That's solid rock."
  :occupied      => "There's a piece there already."
  :nothing_there => "That piece has gone."
  :in_the_way    => "Move the pieces away from the walls and the floor first."
  :full_grown    => "That stone is as large as they come. Set another against it to go deeper."
  :fully_pared   => "That piece can go no lower. Stones stop at size 1, and cups at 2."
}
