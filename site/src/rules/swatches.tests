fn names_for(plate: Color) -> List<Text> {
  shades_of(plate).filter(shade => shade.color == plate).map(shade => shade.name)
}

test "only one shade is an exact match for a black or a white plate" {
  expect names_for(colors.rgb(0, 0, 0)) == ["Same as the plate"]
  expect names_for(colors.rgb(255, 255, 255)) == ["Same as the plate"]
}

expect shades_of(colors.rgb(0x7f, 0xa8, 0x9e)).size == 7

test "no two shades of any plate are the same color" (red: u8, green: u8, blue: u8) {
  plate = colors.rgb(red, green, blue)
  shades = shades_of(plate)
  expect shades[0].color == plate
  for shade in shades {
    expect shades.count(other => other.color == shade.color) == 1
  }
}
