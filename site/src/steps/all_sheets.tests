import test_tabs { BrowserTab, css }
import ../rules/bases { Bases }
import ../rules/samples { named_mixed_case_bases, usual_bases }
import ../testing { enter, enter_batch, lines, open_corner_batches, select_tile }

with test_tabs

const stir = "Stir before each pour. Thin only the cups, since more water in one batch would change the blends."

test "round 1 is poured from three batches, which come first" {
  tab = open_corner_batches()
  expect tab.texts(css(".sheet h2"))
    == ["1-Top", "1-Left", "1-Right"] + List.filled_by(21, i => "1-{i + 1}")
  expect tab.texts(css(".method, .stir")) == [
    "Mix three corner batches, each of 800.0 g dry with 640.0 g of water. Then pour 180.0 g into each cup, which is 100.0 g dry with 80.0 g of water.",
    stir,
  ]
  expect tab.texts(css(".water")) == List.filled(3, "Then add 640.0 g of water.")
  expect tab.texts(css(".use")) == List.filled(3, "The cups take 1260.0 g, and leave 180.0 g.")
  expect lines(tab, "1-Right") == ["Clay 796.0 796.0", "Cobalt 4.0 800.0"]
  expect lines(tab, "1-5") == ["Top 108.0 108.0", "Left 36.0 144.0", "Right 36.0 180.0"]
  expect lines(tab, "1-1") == ["Top 180.0 180.0"]
  expect tab.texts(css("[aria-label='Sheet 1-5'] .hint")) == ["A 60% · B 20% · C 20%"]
  expect tab.texts(css(".totals li"))
    == ["Silica 680.0 g", "Clay 1116.0 g", "Whiting 600.0 g", "Cobalt 4.0 g", "Water 1920.0 g"]
  expect tab.count(css(".alert")) == 0

  tab.click("Each cup dry")
  expect tab.count(css(".sheet")) == 21 and tab.count(css(".method, .stir, .water")) == 0
  expect lines(tab, "1-5")
    == ["Silica 41.0 41.0", "Clay 43.9 84.9", "Whiting 15.0 99.9", "Cobalt 0.1 100.0"]
}

test "powders get no water, and their batches go by the rounded portions" {
  tab = open_corner_batches()
  enter(tab, "Water, % of dry weight", "0")
  enter(tab, "Spare, %", "0")
  expect tab.texts(css(".method, .stir, .water"))
    == ["Mix three corner batches, each of 700.0 g dry. Then pour 100.0 g into each cup."]
  expect tab.texts(css(".use")) == List.filled(3, "The cups take 700.0 g, and leave 0.0 g.")
  expect tab.count(css(".totals li")) == 4

  set_tile_count(tab, 45)
  tab.type("Scale reads to", "1 g")
  expect lines(tab, "1-2") == ["Top 88 88", "Left 12 100"]
  expect lines(tab, "1-5") == ["Top 75 75", "Left 13 88", "Right 12 100"]
  expect lines(tab, "1-Top") == ["Silica 960 960", "Clay 640 1600"]
  expect tab.texts(css(".use")) == [
    "The cups take 1510 g, and leave 90 g.",
    "The cups take 1500 g, and leave 100 g.",
    "The cups take 1490 g, and leave 110 g.",
  ]
}

test "water that rounds to nothing gives the sheets for powders" {
  tab = open_corner_batches(usual_bases)
  tab.type("Scale reads to", "5 g")
  enter(tab, "Water, % of dry weight", "2")
  expect tab.texts(css(".method, .stir, .water"))
    == ["Mix three corner batches, each of 800 g dry. Then pour 100 g into each cup."]
  expect tab.count(css(".totals li")) == 4
  expect lines(tab, "1-5") == ["Top 60 60", "Left 20 80", "Right 20 100"]

  enter(tab, "Water, % of dry weight", "3")
  expect tab.texts(css(".water")) == List.filled(3, "Then add 40 g of water.")
  expect tab.texts(css(".totals li"))[4] == "Water 120 g" and tab.is_visible(stir)
  expect lines(tab, "1-5") == ["Top 65 65", "Left 20 85", "Right 20 105"]
}

fn set_tile_count(tab: BrowserTab, count: Int) {
  tab.click("Set up")
  tab.type("Tiles in round 1", "{count} tiles")
  tab.click("Weigh")
}

test "half a step of water is rounded up, and rough weights and portions are marked" {
  tab = open_corner_batches()
  set_tile_count(tab, 28)
  enter_batch(tab, "25")
  tab.type("Scale reads to", "1 g")
  enter(tab, "Water, % of dry weight", "50")
  expect tab.texts(css(".method")) == [
    "Mix three corner batches, each of 275 g dry with 143 g of water. Then pour 38 g into each cup, which is 25 g dry with 13 g of water.",
  ]
  expect lines(tab, "1-5") == ["Top 26 26", "Left 6 32", "Right 6 38"]
  expect tab.texts(css(".use")) == [
    "The cups take 357 g, and leave 61 g.",
    "The cups take 354 g, and leave 64 g.",
    "The cups take 353 g, and leave 65 g.",
  ]
  expect lines(tab, "1-Right") == ["Clay 274 274", "Cobalt ≈1 275"]

  // A sixth of 38 is 6.33, and Top wins the tie in 1-17 and in 1-20.
  expect lines(tab, "1-17") == ["Top ≈7 7", "Left 25 32", "Right 6 38"]
  expect tab.texts(css(".alert"))[0].starts_with("Rounding moves 3 weights,")
}

test "a later round is poured from its own corners, and its bucket is still weighed dry" {
  tab = open_corner_batches()
  select_tile(tab, 8)
  tab.click("Lay out round 2")
  expect tab.is_visible("Round 2: 28 cups of 100.0 g")
  expect tab.texts(css(".batches header .hint"))
    == ["A 80% · B 20% · C 0%", "A 20% · B 80% · C 0%", "A 20% · B 20% · C 60%"]
  expect lines(tab, "2-Top") == ["Silica 583.0 583.0", "Clay 352.0 935.0", "Whiting 165.0 1100.0"]
  expect lines(tab, "2-Right")
    == ["Silica 187.0 187.0", "Clay 744.7 931.7", "Whiting 165.0 1096.7", "Cobalt 3.3 1100.0"]
  expect tab.texts(css(".water")) == List.filled(3, "Then add 880.0 g of water.")
  expect lines(tab, "2-13") == ["Top 60.0 60.0", "Left 60.0 120.0", "Right 60.0 180.0"]

  enter(tab, "Water, % of dry weight", "100")
  tab.click("Round 1")
  expect tab.value("Water, % of dry weight") == "80"
  tab.click("Round 2")
  expect tab.value("Water, % of dry weight") == "100"

  select_tile(tab, 13)
  tab.click("Mix a bucket of this")
  expect lines(tab, "2-13")
    == ["Silica 1700 1700", "Clay 1795 3495", "Whiting 1500 4995", "Cobalt 5 5000"]
}

test "the table has each cup's portions, after the batches" {
  tab = open_corner_batches()
  tab.click("Table")
  expect tab.texts(css(".sheet h2, thead th"))
    == ["1-Top", "1-Left", "1-Right", "Tile", "Top", "Left", "Right"]
  expect tab.texts(css("tr[aria-rowindex='3'] > *")) == ["1-2", "144.0", "36.0", "–"]
}

test "batches that weigh out the same are named, and still have their sheets" {
  Bases { a, b, c } = named_mixed_case_bases
  (bases, names) = each(
    (Bases { a, b: a, c }, "1-Top and 1-Left"),
    (Bases { a: c, b, c }, "1-Top and 1-Right"),
    (Bases { a, b: a, c: a }, "1-Top, 1-Left and 1-Right"),
  )

  // No tiles are warned of, since their portions all differ.
  tab = open_corner_batches(bases)
  expect tab.texts(css(".alert")) == ["{names} weigh out the same."]
  expect tab.count(css(".sheet")) == 24 and not tab.is_disabled("Print sheets")
}

test "tiles weigh out the same if their portions do" {
  tab = open_corner_batches()
  tab.type("Scale reads to", "5 g")
  enter_batch(tab, "10")

  // A cup is four steps. Three tiles get 2-1-1, and two each get 2-2-0, 2-0-2, 1-2-1 and 0-2-2.
  expect tab.is_visible("On this scale, 11 tiles weigh out the same as another tile.")
  enter(tab, "Water, % of dry weight", "150")
  expect not tab.has_text(css("main"), "weigh out the same")
}
