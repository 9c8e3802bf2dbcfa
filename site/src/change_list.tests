import test_tabs { css }
import ./helpers { changed_from, loaded }
import ./page_helpers { draws, open_project, paste_list, position }
import ./project { Project }

with test_tabs

// The steps are same, big, grown, turned and dot. Only big is on sheet 2.
fn mixed() -> Project {
  loaded(
    [
      "lost,1,50,0,5,5,false,0", "same,1,0,0,20,20,false,0", "grown,1,20,0,9,9,false,0",
      "turned,1,30,0,4,8,true,0", "gone,1,40,0,5,5,false,0",
    ],
    "dot 2x2\nturned 8x4\ngrown 9x9 pad 1\nsame 20x20\nbig 90x90\ngone 500x5",
  )
}

test "the changes are counted, all but the unchanged are named, and a packed name links to its step" {
  tab = open_project(mixed())
  expect tab.texts(css(".counts li"))
    == ["2 new", "2 removed", "1 resized", "1 moved", "1 unchanged"]
  tab.click("Changes")
  expect tab.texts(css(".changed h3")) == ["New (2)", "Removed (2)", "Resized (1)", "Moved (1)"]
  expect tab.texts(css(".changed li")) == ["big", "dot", "lost", "gone", "grown", "turned"]
  expect tab.texts(css(".changed button")) == ["big", "dot", "grown", "turned"]
  for (name, step) in [("dot", 5), ("big", 2), ("turned", 4), ("grown", 3)] {
    tab.click(css(".changed button", text: name))
    expect position(tab) == "Step {step} of 5" and tab.texts(css(".inspector h2")) == [name]
  }
}

test "new and resized sprites are marked on their own sheet, once they're placed" {
  tab = open_project(mixed())
  expect tab.count(css("#drawing .mark")) == 0
  tab.click("Skip to the end")
  expect draws(tab, ".mark.resized rect", [(20, 0, 11, 11)])
  expect draws(tab, ".mark.new rect", [(39, 0, 2, 2)]) and tab.count(css("#drawing .mark")) == 2
  tab.click("Sheet 2")
  expect draws(tab, ".mark rect", [(0, 0, 90, 90)])
}

test "the list of changes says when there are none, or no last build" {
  tab = open_project(changed_from("a 50x100\nb 50x60", "a 50x100\nb 50x60\nicon 50x80"))
  expect tab.texts(css(".counts li"))
    == ["1 new", "0 removed", "0 resized", "0 moved", "2 unchanged"]
  paste_list(tab, "b 50x60\na 50x100")
  tab.click("Changes")
  expect tab.is_visible("Nothing has changed since the last build.")
  tab.click("Forget the last build")
  expect tab.is_visible("Set a last build to see what has changed since.")
  expect tab.count(css(".counts")) == 0
}
