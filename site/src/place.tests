import test_tabs { open_tab }

test "a tab follows the latest round until one is picked" with test_tabs {
  (picking, following) = (open_tab("/"), open_tab("/"))
  for tab in [picking, following] { tab.click("Weigh") }
  picking.click("Round 1")
  open_tab("/").click("Lay out round 2")
  expect picking.is_visible("Round 1: 45 cups of 100.0 g")
  expect following.is_visible("Round 2: 28 cups of 100.0 g")
}
