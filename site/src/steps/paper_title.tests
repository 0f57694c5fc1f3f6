import test_tabs { css }
import ../rules/samples { usual_notebook }
import ../testing { open_with }

test "a printout has the title, unless it's blank, and the screen doesn't repeat it"
    with test_tabs {
  var notebook = usual_notebook(tiles: 15)
  notebook.title = each("Harbor plates", " ")
  tab = open_with(notebook)
  tab.click(css("#tile-1"))
  tab.click(each("Weigh", "Mix a bucket of this"))
  expect tab.texts(css("main h1")).is_empty()
  tab.set_printing(true)
  expect tab.texts(css("h1")) == if notebook.title == " " { [] } else { ["Harbor plates"] }
}
