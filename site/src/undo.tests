// The page's own Undo and Redo. The browser's, inside a field, are in field_undo.tests.
import test_tabs
import ./helpers { yard }
import ./page_helpers { choose_example, draws, open_project, paste_list, position }

with test_tabs

test "a run of typing is one undo, and so is opening an example" {
  tab = open_project(yard)
  tab.type("Sprite list", "a 2x")
  tab.type("Sprite list", "a 2x3")
  choose_example(tab, :lesson)
  tab.click("Replace it")
  expect tab.value("Sprite list").starts_with("castle") and tab.value("Sheet width") == "256"
  tab.click("Undo")
  expect tab.value("Sprite list") == "a 2x3"
  tab.click("Undo")
  expect tab.value("Sprite list") == yard.list and tab.is_disabled("Undo")
  tab.click("Redo")
  expect draws(tab, ".pixels", [(0, 0, 2, 3)])
}

test "Undo brings back a list that was pasted over, even if it was itself pasted" {
  tab = open_project(yard)
  paste_list(tab, "mine 4x4")
  tab.click("Previous phase")
  paste_list(tab, "oops")
  tab.click("Undo")
  expect tab.value("Sprite list") == "mine 4x4"
}

test "a run of typing ends when the person does anything else" {
  set_time_limit(120s)
  tab = open_project(yard)
  tab.type("Sprite list", "mine 4x4")
  match each("rewind", "export", "order", "paste") {
    "rewind" => tab.click("Rewind to the start")
    "export" => {
      tab.click("Export")
      tab.press("escape")
    }
    "order" => {
      tab.click("Order")
      tab.click("Sprites")
    }
    else => paste_list(tab, "other 5x5")
  }

  tab.type("Sprite list", "oops")
  tab.click("Undo")
  expect tab.value("Sprite list") == "mine 4x4"
  tab.click("Undo")
  expect tab.value("Sprite list") == yard.list and tab.is_disabled("Undo")
}

test "a finished packing stays finished when Undo makes the list longer" {
  tab = open_project(yard)
  tab.type("Sprite list", "a 2x3")
  tab.click("Undo")
  expect position(tab) == "Finished"
}
