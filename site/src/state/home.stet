// The player's own cave, which this tab keeps in step with the browser's other tabs.
import browser
import ../rules/water { Strike }
import ../rules/workshop { ToSave, Workshop }
import ./slots { cave_slots }

live saved = cave_slots(on.outside_change: catch_up())

pub var workshop = Workshop(@saved.load())

// What this tab last wrote or read, by which it can tell what another has done since.
var seen = @saved.latest()

// Whether the browser has frozen this tab since it last saved.
var has_slept = false

task notice_freezing { document.on("freeze", _ => @has_slept = true) }

pub fn tick() -> List<Strike> { @workshop.tick() }

// This is the only way for another file to change or save the cave. So nothing is built on a save
// that's out of date, or written over one that this tab hasn't seen.
pub fn update(work: fn(edit Workshop) -> ToSave) {
  catch_up()
  match work(edit @workshop) {
    :nothing => return
    :growth => @saved.write_growth(@workshop.grotto.cave, @seen.stamp.next(:alteration))
    :whole_cave(kind) => @saved.write_whole(@workshop.grotto, @seen.stamp.next(kind))
  }

  // The latest save is now this tab's own, so it has slept through none.
  @seen = @saved.latest()
  @has_slept = false
}

// Takes in what other tabs have saved.
fn catch_up() {
  @saved.read_again()
  earlier = replace(edit @seen, @saved.latest())
  if @seen != earlier { @workshop.take_in(earlier, @seen, @has_slept) }
}
