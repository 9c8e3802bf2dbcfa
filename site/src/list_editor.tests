import test_tabs { css }
import ./helpers { on_square, yard }
import ./page_helpers {
  choose_example, draws, headline, move_up, open_project, paste_list, position,
}
import ./project { Project }

with test_tabs

test "a pasted list is packed at once, with the padding that's set" {
  tab = open_project(yard)
  tab.type("Sprite list", "a,20,10\nb,30,10,0")
  tab.type("Padding", "3")
  tab.press("enter")
  expect position(tab) == "Finished"
  expect draws(tab, ".pixels", [(3, 3, 20, 10), (26, 0, 30, 10)])
}

test "whatever is left out is listed with its reason" {
  tab = open_project(yard)
  tab.type("Sprite list", "a 20x10\nb 20\npole 10x79 pad 1")
  expect tab.texts(css(".left-out li")) == [
    "Line 2 is skipped. Give a name and a size, as in hero 64x96.",
    "pole is too large. With padding it needs 12×81, and a sheet is 100×80.",
  ]
  expect draws(tab, ".pixels", [(0, 0, 20, 10)])
  tab.click("Allow rotation unless a line says fixed")
  expect tab.count(css(".left-out li")) == 1
  expect draws(tab, ".pixels", [(0, 0, 10, 20), (11, 1, 79, 10)])
}

test "ignored columns are named beside the list, once each" {
  set_time_limit(120s)
  tab = open_project(yard)
  expect tab.count(css(".ignored")) == 0
  paste_list(tab, "Height,Width,Name,Bytes\n70,64,1001,8")
  expect tab.texts(css(".ignored")) == ["This column is ignored: Bytes"]
  expect tab.count(css(".left-out")) == 0 and draws(tab, ".pixels", [(0, 0, 64, 70)])
  paste_list(tab, "file\tw\th\tBytes\t\tBytes\nid,name,w,h,Bytes\nname,w,h,w,Notes")
  expect tab.texts(css(".ignored")) == ["These columns are ignored: Bytes, untitled column 5, id"]
  expect tab.texts(css(".left-out li"))
    == ["Line 3 is skipped. This heading names the width column twice."]
}

test "a list that's cleared can be brought back" {
  tab = open_project(Project { list: "old 5x5" })
  tab.click("Clear")
  expect tab.value("Sprite list") == "" and headline(tab) == "Nothing is packed yet"
  tab.click("Undo")
  expect tab.value("Sprite list") == "old 5x5"
}

test "Clear drops an order by hand and keeps the settings, until an example replaces them" {
  tab = open_project(Project { ..on_square("a 9x9\nb 20x20"), rule: :top_left })
  tab.click("Trim the last sheet")
  tab.click("Order")
  move_up(tab, 2)
  expect tab.value("Order by") == "by_hand" and tab.texts(css("option")).has("By hand")

  tab.click("Sprites")
  tab.click("Clear")
  expect tab.value("Order by") == "listed" and not tab.texts(css("option")).has("By hand")
  expect tab.value("Score by") == "top_left" and tab.is_checked("Trim the last sheet")

  choose_example(tab, :lesson)
  expect not tab.is_visible("Replace it") and tab.value("Sprite list").starts_with("castle")
  expect not tab.is_checked("Trim the last sheet")
}
