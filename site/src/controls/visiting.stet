// The ways into other caves, and back out of them.
import icons { Icon }
import widgets/dialog
import widgets/menus
import ../rules/examples { Example }
import ../state/audio
import ../state/session

pub view ExampleMenu() {
  <menus.Menu>
    view label() {
      <Icon name={icons.compass}/>
      "Visit a grown cave"
    }
    for example in Example.all {
      <menus.MenuItem on.click={visit(example)}>{example.title}</menus.MenuItem>
    }
  </menus.Menu>
}

fn visit(example: Example) {
  session.start_visit(example.title, examples.layout_of(example))
  audio.wake()

  // On a phone, the menu is a long way below the cave.
  Window.scroll_into_view("cave")
}

pub view Whereabouts() {
  <div class="whereabouts">
    if session.visiting is some(title) {
      <p>"Visiting " <b>{title}</b> ". Changes here aren’t saved unless you keep it."</p>
      <div class="choices">
        <button on.click={session.go_home()}>"Back to mine"</button>
        <button on.click={await keep()}>"Keep this cave"</button>
      </div>
    } else {
      <p>"One leak, and all the time in the world. Best with headphones."</p>
    }
  </div>
}

fn keep() {
  detail = "It will take the place of your own cave."
  if await dialog.confirm("Keep this cave?", detail: detail, accept: "Replace mine") {
    session.keep_visited()
  }
}
