// Sends a cave to a friend as a link, and opens one that has been sent.
import browser
import icons { Icon }
import router
import widgets/toasts
import ../rules/link
import ../state/messages
import ../state/session
import ./visiting

pub view ShareButton() {
  <button on.click={copy_link()}><Icon name={icons.link}/>"Copy a link to this cave"</button>
}

// It has to stay while the link is copied by hand, and copies of a long one would stack up out of
// the window.
live uncopied_link = messages.single(messages.until_closed)

action copy_link() {
  restart if running

  @uncopied_link.hide()
  word = link.encode(session.current().cave)
  address = "{window.location.origin}{window.location.pathname}?cave={word}"
  if await Clipboard.write(address) {
    toasts.show("The link is copied.")
  } else {
    @uncopied_link.show("This browser wouldn’t copy it. The link is {address}")
  }
}

task open_link {
  word = router.query("cave") else return
  if link.decode(word) is some(sent) {
    if not await visiting.may_leave() { return }
    session.start_visit("a friend’s cave", sent)
    await until session.visiting is none
  } else {
    toasts.show("That link is damaged, so this is your own cave.")
  }

  // A reload should now show the player's own cave.
  router.replace("/")
}
