// Tells the player why a change was refused.
import widgets/toasts
import ../rules/layout { Refusal }

pub fn explain(refusal: Refusal) {
  match refusal {
    :full_grown => hint_full_grown()
    :fully_pared => hint_fully_pared()
    else => toasts.show(reason_for(refusal))
  }
}

// Tapping over and over would stack these two hints, so each copy replaces the last.
action hint_full_grown() {
  restart if running

  await show_replaceable(reason_for(:full_grown), 5s)
}

action hint_fully_pared() {
  restart if running

  await show_replaceable(reason_for(:fully_pared), 5s)
}

// Only a toast with a button goes when its caller is stopped. style.css hides the empty button.
pub fn show_replaceable(text: Str, duration: Duration) {
  _ = await toasts.show_with_button(text, "", duration: duration)
}

table reason_for(refusal: Refusal) -> Str {
  :outside       => "That's solid rock."
  :occupied      => "There's a piece there already."
  :nothing_there => "That piece has gone."
  :in_the_way    => "Move the pieces away from the walls and the floor first."
  :full_grown    => "That stone is as large as they come. Set another against it to go deeper."
  :fully_pared   => "That piece can go no lower. Stones stop at size 1, and cups at 2."
}
