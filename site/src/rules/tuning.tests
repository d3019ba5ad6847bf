fn names(mineral: Mineral, sizes: [Int]) -> Text {
  sizes.map(size => note_name(mineral.note(size))).join(" ")
}

test "each mineral walks down its own scale" {
  sizes = [1, 2, 3, 4, 5, 6]
  expect names(:moonstone, sizes) == "A5 G5 E5 D5 C5 A4"
  expect names(:amber, sizes) == "A5 F♯5 E5 D5 B4 A4"
  expect names(:jade, sizes) == "A5 G5 F♯5 D5 C5 A4"
  expect names(:amethyst, sizes) == "A5 F5 E5 C5 B4 A4"
}

test "the scale ends at its deepest note, and doesn't wrap round" {
  expect names(:moonstone, [16, 17, 18, 19, 990]) == "A2 G2 E2 E2 E2"
}

test "notes are at concert pitch" {
  expect hertz(69) == 440.0
  expect hertz(60).is_near(261.63, 0.01)
}
