import ../rules/helpers { at }
import ../rules/sketch { sketch }
import ../rules/water { Impact }

fn heard(column: Int, impact: Impact) -> Sound {
  sound_of(Strike { cell: at(column, 0), impact }, sketch(["bd."]))
}

test "both stones of a body ring its one note" {
  sound = heard(each(-1, 0), :ring)
  expect sound.timbre == :bell and sound.note == 69 and sound.source == at(-1, 0)
}

test "a sound comes from its own side of the cave" {
  expect heard(-3, :pool).pan.is_near(-0.8, 0.001) and heard(3, :pool).pan.is_near(0.8, 0.001)
  expect heard(0, :pool).pan == 0.0
}

test "a cup's note rises as it fills, and a stalagmite's falls as it grows" {
  expect [1, 2, 3].map(level => heard(1, :fill(level)).note) == [62, 64, 67]
  expect heard(1, :stalagmite(4)).note < heard(1, :stalagmite(1)).note
}

test "a crumbling stalagmite patters, more softly than a ring" {
  expect heard(0, :crumble).timbre == :patter
  expect heard(0, :crumble).loudness < heard(0, :ring).loudness / 2.0
}
