// A grotto that the player works on, with its Undo and Redo. Their own cave is one, and so is a
// cave that they're visiting.
import ./cave { Cave }
import ./grotto { Grotto }
import ./history { Change, ChangeKind, History }
import ./saves { Save }
import ./water { Strike }

pub type Workshop { pub readonly grotto: Grotto, history: History }

// What a piece of work leaves to be saved.
pub type ToSave = nothing | growth | whole_cave(ChangeKind)

pub fn Workshop.new(take grotto: Grotto) -> Workshop { Workshop { grotto, history: History() } }

pub fn Workshop.can_undo(self) -> Bool { @history.can_undo() }

pub fn Workshop.can_redo(self) -> Bool { @history.can_redo() }

pub fn Workshop.tick(edit self) -> List<Strike> { @grotto.tick() }

pub fn Workshop.change(edit self, take cave: Cave, kind: ChangeKind) -> ToSave {
  // Growth is saved whenever the player does something, even if that changes nothing. The rest
  // isn't, or this tab's water would take the place of the tune from the last real change.
  if cave == @grotto.cave { return :growth }

  before = copy @grotto.cave
  @grotto.rebuild(cave)
  @history.record(before, Change { cave: @grotto.cave, kind })
  :whole_cave(kind)
}

// The other grotto's water comes too, so its tune plays on.
pub fn Workshop.replace_with(edit self, take other: Grotto) -> ToSave {
  @history.record(@grotto.cave, Change { cave: other.cave, kind: :replacement })
  @grotto = other
  :whole_cave(:replacement)
}

pub fn Workshop.go_back(edit self) -> ToSave {
  step = @history.go_back(@grotto.cave) else return :nothing
  @grotto.rebuild(step.cave)
  :whole_cave(step.kind)
}

pub fn Workshop.go_forward(edit self) -> ToSave {
  step = @history.go_forward(@grotto.cave) else return :nothing
  @grotto.rebuild(step.cave)
  :whole_cave(step.kind)
}

// Takes in what other tabs have saved since this one's `seen`.
pub fn Workshop.take_in(edit self, seen: Save, latest: Save, has_slept: Bool) {
  // Undo would erase the other tab's work.
  if latest.cave.layout != @grotto.cave.layout { @history = History() }
  @grotto.rebuild(saves.caught_up(@grotto.cave, seen, latest, has_slept))
}
