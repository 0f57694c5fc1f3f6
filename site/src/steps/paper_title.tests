import test_tabs { css }
import ../testing { blank_notebook, open_with }

test "a printout has the title, unless it's blank, and the screen doesn't repeat it"
    with test_tabs {
  var notebook = blank_notebook()
  notebook.title = each("Harbor plates", " ")
  tab = open_with(notebook)
  tab.click(css("#tile-1"))
  tab.click(each("Weigh", "Mix a bucket of this"))
  expect tab.texts(css("main h1")).is_empty()
  tab.set_printing(true)
  expect tab.texts(css("h1")) == if notebook.title == " " { [] } else { ["Harbor plates"] }
}
