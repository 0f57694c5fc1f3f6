fn names_for(plate: Color) -> List<Text> {
  shades_of(plate).filter(shade => shade.color == plate).map(shade => shade.name)
}

test "only one shade is an exact match for a black or a white plate" {
  expect names_for(colors.rgb(0, 0, 0)) == ["Same as the plate"]
  expect names_for(colors.rgb(255, 255, 255)) == ["Same as the plate"]
}

expect shades_of(colors.rgb(0x7f, 0xa8, 0x9e)).size == 7
