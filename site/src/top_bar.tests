import test_tabs { css }
import ./page_helpers { open_project }
import ./project { Project }

with test_tabs

const mine = Project { list: "mine 64x90", sheet_width: 100, sheet_height: 100 }

test "an example asks before it replaces a list, and Undo still brings the list back" {
  set_time_limit(120s)
  tab = open_project(mine)
  tab.click("Examples")
  tab.click("Six sprites, to learn from")
  expect tab.is_visible("Replace your project with this example?")
  tab.click("Keep my project")
  tab.reload()
  expect tab.value("Sprite list") == "mine 64x90"

  tab.click("Examples")
  tab.click("Six sprites, to learn from")
  tab.click("Replace it")
  expect tab.value("Sprite list").starts_with("castle") and tab.value("Sheet width") == "256"
  tab.click("Undo")
  expect tab.value("Sprite list") == "mine 64x90"
  expect tab.attribute(css("#drawing"), "viewBox") == "0 0 100 100"
}
