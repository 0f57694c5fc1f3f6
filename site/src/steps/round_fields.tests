import test_tabs { BrowserTab, css, open_tab }
import ../rules/samples { named_mixed_case_notebook, usual_bases }
import ../testing {
  choose_file, enter, enter_batch, lines, open_corner_batches, open_sheets, pick,
  print_from_browser, save_elsewhere, select_tile, stored_notebook, weighed_box,
}

with test_tabs

const water_field = "Water, % of dry weight"
const spare_field = "Spare, %"
const bad_water = "Enter the water as a whole number from 0 to 200%."
const bad_spare = "Enter the spare as a whole number from 0 to 100%."

const usual = Mixing { way: :corner_batches, water: 80, spare: 10 }

fn stored_mixing(tab: BrowserTab) -> Mixing { stored_notebook(tab).rounds[0].mixing }

fn chosen_way(tab: BrowserTab) -> List<Text> { tab.texts(css(".way [aria-pressed='true']")) }

fn expect_refusal(tab: BrowserTab, reasons: List<Text>) {
  expect tab.texts(css(".alert")) == reasons
  expect tab.count(css(".sheet, .summary")) == 0 and tab.is_disabled("Print sheets")
}

test "a batch that the scale can't read gets no sheets" {
  tab = open_sheets(named_mixed_case_notebook(tiles: 15))
  enter_batch(tab, "50.25")
  expect tab.texts(css(".alert"))
    == ["Steps of 0.1 g can't add up to 50.25 g. Change the batch or the scale."]
  expect tab.count(css(".sheet")) == 0 and tab.is_disabled("Print sheets")
  tab.type("Scale reads to", "0.05 g")
  tab.reload()
  expect lines(tab, "1-1") == ["Silica 30.15 30.15", "Clay 20.10 50.25"]

  for entry in ["", "0", "-5", "lots", "100001", "50.255"] {
    enter_batch(tab, entry)
    expect tab.texts(css(".alert"))
      == ["Enter a batch from 1 to 100000 g, with at most two decimals."]
    expect tab.count(css(".sheet")) == 0
  }
}

test "Undo puts back the batch, in the field and on the sheets" {
  tab = open_sheets(named_mixed_case_notebook(tiles: 15))
  enter_batch(tab, "200")
  tab.click("Undo")
  expect tab.value("Dry batch in grams") == "100.00"
  expect lines(tab, "1-1") == ["Silica 60.0 60.0", "Clay 40.0 100.0"]
}

test "the batch on the sheets outlasts a reload, even without Enter" {
  tab = open_sheets(named_mixed_case_notebook(tiles: 15))
  tab.type("Dry batch in grams", "400")
  expect tab.is_visible("Round 1: 15 cups of 400.0 g")
  tab.reload()
  expect tab.is_visible("Round 1: 15 cups of 400.0 g")
}

test "a bad setting is explained, gives no sheets and isn't saved" {
  (field, entry) = each(
    (water_field, "201"),
    (water_field, "80.5"),
    (water_field, "-1"),
    (water_field, ""),
    (spare_field, ""),
    (spare_field, "101"),
    (spare_field, "lots"),
  )
  tab = open_corner_batches()
  enter(tab, field, entry)
  expect_refusal(tab, [if field == water_field { bad_water } else { bad_spare }])
  tab.reload()
  expect stored_mixing(tab) == usual and tab.count(css(".sheet")) == 24
}

test "a good setting is saved beside a bad one, which is still explained" {
  tab = open_corner_batches()
  enter(tab, water_field, "201")
  enter(tab, spare_field, "101")
  expect_refusal(tab, [bad_water, bad_spare])
  enter(tab, spare_field, "100")
  expect_refusal(tab, [bad_water])
  expect stored_mixing(tab) == Mixing { ..usual, spare: 100 }
  enter(tab, water_field, "200")
  expect lines(tab, "1-1") == ["Top 300.0 300.0"]
}

test "a bad batch is explained before a bad setting, and a good one is saved beside it" {
  tab = open_corner_batches(usual_bases)
  enter(tab, water_field, "201")
  enter_batch(tab, "50.25")
  expect_refusal(tab, ["Steps of 0.1 g can't add up to 50.25 g. Change the batch or the scale."])
  enter_batch(tab, "50")
  expect_refusal(tab, [bad_water])
  tab.reload()
  expect (tab.value(water_field), tab.value("Dry batch in grams")) == ("80", "50.00")
  expect lines(tab, "1-5") == ["Top 54.0 54.0", "Left 18.0 72.0", "Right 18.0 90.0"]
}

test "a bad setting doesn't stop cups from being weighed dry, and is then dropped" {
  tab = open_corner_batches()
  enter(tab, water_field, "201")
  tab.click("Each cup dry")
  expect tab.count(css(".sheet")) == 21 and not tab.is_visible(water_field)
  tab.click("From corner batches")
  expect tab.value(water_field) == "80" and tab.count(css(".sheet")) == 24
}

test "a batch of over 100000 g with its water is explained, and gives no sheets" {
  tab = open_corner_batches()
  enter_batch(tab, "7000")
  expect_refusal(tab, [
    "Each corner batch would weigh 100800.0 g with its water, and the most is 100000 g. Use smaller cups, or less water or spare.",
  ])
  tab.click("Each cup dry")
  expect lines(tab, "1-1") == ["Silica 4200.0 4200.0", "Clay 2800.0 7000.0"]
  tab.click("From corner batches")
  enter_batch(tab, "6900")
  expect lines(tab, "1-Top") == ["Silica 33120.0 33120.0", "Clay 22080.0 55200.0"]
}

test "the mixing outlasts a reload and a file, and can change once printing has ticked the box" {
  tab = open_corner_batches()
  enter(tab, water_field, "60")
  tab.reload()
  pick(tab, "Save to a file")
  other = open_tab("/", browser: "studio")
  choose_file(other, "wet.json", tab.downloads()[0].body)
  other.click("Weigh")
  for opened in [tab, other] {
    expect chosen_way(opened) == ["From corner batches"] and opened.value(water_field) == "60"
    expect lines(opened, "1-1") == ["Top 160.0 160.0"]
  }

  other.click("Print sheets")
  enter(other, spare_field, "50")
  expect other.is_checked(weighed_box)
  expect stored_mixing(other) == Mixing { ..usual, water: 60, spare: 50 }
}

test "the browser's Print ticks the box only if there are sheets" {
  (field, entry, has_sheets) = each(
    (water_field, "60", true),
    (water_field, "201", false),
    ("Dry batch in grams", "7000", false),
  )
  tab = open_corner_batches()
  enter(tab, field, entry)
  print_from_browser(tab)
  expect tab.is_checked(weighed_box) == has_sheets
}

// The release before corner batches saved this.
const older_file = """
  \{"title":"","bases":\{
    "a":\{"name":"","ingredients":[\{"name":"Silica","amount":60.00},\{"name":"Clay","amount":40.00}]},
    "b":\{"name":"","ingredients":[\{"name":"Silica","amount":1.00},\{"name":"Whiting","amount":3.00}]},
    "c":\{"name":"","ingredients":[\{"name":"Clay","amount":199.00},\{"name":"Cobalt","amount":1.00}]}},
  "rounds":[\{"triangle":\{"least_a":0,"least_b":0,"least_c":0,"spacing":2612736,"divisions":5},
    "batch":\{"size":100.00,"scale":"tenth"},"tiles":[]}],"is_weighed":true}
  """

test "an older file and a new notebook have each cup weighed dry" {
  tab = open_corner_batches()
  if each(true, false) {
    choose_file(tab, "older.json", older_file)
  } else {
    pick(tab, "New, with these glazes")
  }

  for control in ["Replace", "Weigh"] { tab.click(control) }
  expect chosen_way(tab) == ["Each cup dry"]
  expect lines(tab, "1-5")
    == ["Silica 41.0 41.0", "Clay 43.9 84.9", "Whiting 15.0 99.9", "Cobalt 0.1 100.0"]
}

test "the way and each setting are a step of Undo" {
  tab = open_corner_batches()
  enter(tab, water_field, "60")
  enter(tab, spare_field, "0")
  tab.click("Undo")
  expect (tab.value(water_field), tab.value(spare_field)) == ("60", "10")
  tab.click("Undo")
  expect tab.value(water_field) == "80" and lines(tab, "1-1") == ["Top 180.0 180.0"]
  tab.click("Undo")
  expect chosen_way(tab) == ["Each cup dry"]
  for _ in 0..2 { tab.click("Redo") }
  expect tab.value(water_field) == "60" and lines(tab, "1-1") == ["Top 160.0 160.0"]
}

test "a setting doesn't erase one that another tab has saved, heard of or not" {
  tab = open_corner_batches()
  var theirs = stored_notebook(tab)
  theirs.set_mixing(0, Mixing { ..usual, spare: 50 })
  save_elsewhere(tab, theirs, is_heard: each(true, false))
  enter(tab, water_field, "60")
  expect tab.value(spare_field) == "50"
  tab.reload()
  expect stored_mixing(tab) == Mixing { ..usual, water: 60, spare: 50 }
}

test "a setting for a round that another tab has deleted unheard changes nothing" {
  tab = open_corner_batches()
  theirs = stored_notebook(tab)
  select_tile(tab, 8)
  tab.click("Lay out round 2")
  save_elsewhere(tab, theirs, is_heard: false)
  enter(tab, water_field, "60")
  expect tab.value(water_field) == "80"
  tab.reload()
  expect stored_notebook(tab) == theirs
}
