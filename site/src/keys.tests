import test_tabs { css, wait }
import ./helpers { trap }
import ./page_helpers { headline, open_project, position }

with test_tabs

test "the keys move by phase and by sprite, and stop at the ends" {
  tab = open_project(trap)
  tab.press("left")
  expect position(tab) == "Step 2 of 4"
  expect tab.texts(css(".inspector [aria-selected=true]")) == ["Discard"]
  for _ in 0..3 { tab.press("shift+left") }
  expect position(tab) == "Step 1 of 4"
  for _ in 0..6 { tab.press("shift+right") }
  tab.press("right")
  expect position(tab) == "Finished"
  tab.press("p")
  wait(3.5s)
  expect position(tab) == "Step 2 of 4"
}

test "the arrows still step after a click on the drawing" {
  tab = open_project(trap)
  tab.click(css(".sprite[data-tip^=peg]"))
  tab.press("left")
  expect position(tab) == "Step 1 of 4"
}

test "an arrow moves just once on the tabs or the slider, and not at all in the list" {
  tab = open_project(trap)
  tab.press_in(css(".inspector [aria-selected=true]"), "right")
  expect tab.texts(css(".inspector [aria-selected=true]")) == ["Place"]
  tab.press_in("Step", "left")
  expect position(tab) == "Step 2 of 4"
  tab.press_in("Sprite list", "shift+left")
  expect position(tab) == "Step 2 of 4"
}

test "the keys undo and redo" {
  tab = open_project(trap)
  tab.type("Step", "2")
  tab.click("Use spot 2")
  tab.press("ctrl+z")
  expect headline(tab) == "floor forced sheet 2"
  tab.press("ctrl+shift+z")
  expect headline(tab) == "One sheet holds 4 sprites"
}

test "someone with only a keyboard is told what Padding means" {
  tab = open_project(trap)
  tab.press_in("Sheet height", "tab")
  wait(1s)
  expect tab.is_visible("Pixels on each side of a sprite, unless its line has its own pad")
}

test "the list keeps Tab for itself, so the page says how to get past it" {
  tab = open_project(trap)
  expect tab.has_text(css(".list-editor"), "To leave the list, press Esc and then Tab.")
  tab.press_in("Sprite list", "escape")
  tab.press("tab")
  expect tab.is_focused("Add PNGs or a list") and tab.value("Sprite list") == trap.list
}

// A sprite's tip is left out, since the timeline leads to the same facts.
test "every other tip is on something that takes the focus" {
  tab = open_project(trap)
  tab.type("Step", "2")
  expect tab.count(css("button[data-tip]")) > 0
  expect tab.count(css("[data-tip]:not(button):not(input):not(.sprite)")) == 0
}
