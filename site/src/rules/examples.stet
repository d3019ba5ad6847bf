// Caves to visit, which show what can be grown.
import ./layout { Layout }
import ./sketch { sketch }

pub table Example | title: Str {
  music_box       | "The Music Box"
  staircase       | "The Jade Staircase"
  slow_bells      | "The Hall of Slow Bells"
  rain            | "The Rain Cathedral"
}

pub table layout_of(example: Example) -> Layout {
  :music_box  => music_box
  :staircase  => staircase
  :slow_bells => slow_bells
  :rain       => rain
}

const music_box = sketch(
  """
    ....^....
    ...^.>...
    ..d.f.^..
    ..<..b.c.
    .e..3....
    .2.....2.
    .fc.fe.a.
    ....c....
    """.lines(),
  cavern: :chamber,
  leak: :quick,
  mineral: :amber,
)

const staircase = sketch(
  """
    .....a.....
    .....^.....
    ....c.b....
    ....<.>....
    ...d...e...
    ...^...^...
    ..f.3.2.fa.
    ...fc.fe...
    """.lines(),
  cavern: :gallery,
  leak: :seep,
  mineral: :jade,
)

const slow_bells = sketch(
  """
    ......^......
    .....<.>.....
    ....^...^....
    ...<.f...>...
    .fe....fb....
    ..^.......fc.
    .....2....^..
    .c...e.3...d.
    ...ff..b.ff..
    ....d.....a..
    """.lines(),
  cavern: :hall,
  leak: :slow,
  mineral: :amethyst,
)

const rain = sketch(
  """
    .......^.......
    ......<.>......
    .....^...^.....
    ....<.f.c.>....
    ...^..<.3..^...
    ..e.d...^.b.>..
    ..<..4.e.a...fa
    fb...^....5....
    .2..c.fe..d..2.
    ffd.........ffc
    """.lines(),
  cavern: :cathedral,
  leak: :trickle,
  mineral: :moonstone,
)
