// A name that's pasted from a web page or a spreadsheet may have any kind of space in it.
test "names are the same material if they differ only in case or spacing" {
  spelling = each(
    "BALL CLAY",
    " ball  clay ",
    "Ballclay",
    "Ball\u{a0}clay",
    "Ball\tclay",
    "Ball\u{2009}clay",
    "Ball\u{3000}clay",
  )
  expect material_key(spelling) == material_key("Ball clay")
}

// An accent may be typed with its letter, or after it.
expect material_key("N\u{c9}PH\u{c9}LINE") == material_key("ne\u{301}phe\u{301}line")

test "names that differ in any other way are kept apart" {
  names = [
    "Frit 3134",
    "Frit 3124",
    "Frit 313",
    "Frit 3134B",
    "Frit 31.34",
    "Fr\u{ed}t 3134",
    "Frit",
    "長石",
    "珪石",
  ]
  expect Set.of(names.map(name => material_key(name))).size == names.size
}
