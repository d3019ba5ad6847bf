// The ways into other caves, and back out of them.
import icons { Icon }
import router
import widgets/dialog
import widgets/menus
import ../rules/cave { Cave }
import ../rules/examples { Example }
import ../state/audio
import ../state/session

pub view ExampleMenu() {
  <menus.Menu>
    view label() {
      <Icon name={icons.compass}/>
      "Visit a grown cave"
    }
    for example in Example.all {
      <menus.MenuItem on.click={visit(example)}>{example.title}</menus.MenuItem>
    }
  </menus.Menu>
}

action visit(example: Example) {
  skip if running

  if not await may_leave() { return }
  session.start_visit(example.title, Cave { layout: examples.layout_of(example) })
  audio.wake()

  // On a phone, the menu is a long way below the cave.
  Window.scroll_into_view("cave")
}

pub view Whereabouts() {
  <div class="whereabouts">
    if session.visiting is some(title) {
      <p>"Visiting " <b>{title}</b> ". Changes here aren’t saved unless you keep it."</p>
      <div class="choices">
        <button on.click={if await may_leave() { session.go_home() }}>
          "Back to mine"
        </button>
        <button on.click={await keep()}>"Keep this cave"</button>
      </div>
    } else {
      <p>"One leak, and all the time in the world. Best with headphones."</p>
    }
  </div>
}

fn keep() {
  detail = "It will take the place of your own cave."
  if await dialog.confirm("Keep this cave?", detail: detail, accept: "Replace mine") {
    session.keep_visited()
  }
}

// Asks first, if leaving would lose something.
pub fn may_leave() -> Bool {
  if not session.has_unkept_work() { return true }
  detail = "What you’ve changed here will be lost, unless you keep the cave or copy its link."
  await dialog.confirm("Leave this cave?", detail: detail, accept: "Leave")
}

task ask_before_closing {
  run while session.has_unkept_work()

  await router.ask_before_leaving("Leave this cave?")
}
