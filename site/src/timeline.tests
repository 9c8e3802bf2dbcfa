import test_tabs { css, wait }
import ./helpers { yard }
import ./page_helpers { draws, open_project, position }

with test_tabs

test "the page opens at the spill, with the rectangles that were free then" {
  tab = open_project(yard)
  expect position(tab) == "Step 3 of 4"
  expect draws(tab, ".space.free", [(0, 30, 60, 50), (0, 40, 100, 40), (98, 0, 2, 80)])
  expect draws(tab, ".space.fitting", [])
  expect tab.count(css(".slot.spill")) == 1 and tab.count(css(".slot.spill:nth-child(3)")) == 1
}

test "a step scores, places, splits and discards" {
  tab = open_project(yard)
  tab.type("Step", "2")
  expect draws(tab, ".space.fitting", [(60, 0, 40, 80), (0, 30, 100, 50)])
  expect draws(tab, ".pixels", [(0, 0, 60, 30)])
  tab.click("Next phase")
  expect draws(tab, ".pixels", [(0, 0, 60, 30), (62, 2, 34, 36)])
  expect draws(tab, ".space.touched", [(60, 0, 40, 80), (0, 30, 100, 50)])
  tab.click("Next phase")
  expect tab.count(css("#drawing .space.piece")) == 5
  tab.click("Next phase")
  expect draws(tab, ".space.surviving", [(0, 30, 60, 50), (0, 40, 100, 40), (98, 0, 2, 80)])
  expect draws(tab, ".space.discarded", [(60, 40, 40, 40), (98, 30, 2, 50)])
  tab.click("Next phase")
  expect position(tab) == "Step 3 of 4"
  tab.click("Previous phase")
  expect position(tab) == "Step 2 of 4" and tab.count(css("#drawing .space.surviving")) == 3
}

test "rewinding closes the sheets that were opened later" {
  tab = open_project(yard)
  tab.click("Sheet 2")
  tab.click("Rewind to the start")
  expect tab.texts(css(".thumbnails button")) == ["Sheet 1"]
  expect draws(tab, ".pixels", []) and tab.is_disabled("Previous phase")
}

test "playing stops at the end, and starts again from the beginning" {
  tab = open_project(yard)
  tab.click("Play")
  wait(3.5s)
  expect position(tab) == "Step 4 of 4"
  wait(3.5s)
  expect position(tab) == "Finished" and tab.is_disabled("Next phase")
  tab.click("Fast")
  tab.click("Play")
  wait(500ms)
  expect position(tab) == "Step 3 of 4"
}

test "moving the slider pauses" {
  tab = open_project(yard)
  tab.click("Play")
  tab.type("Step", "1")
  wait(10s)
  expect position(tab) == "Step 1 of 4" and tab.is_visible("Play")
}

test "a click near either edge of a bar goes to that bar's step" {
  tab = open_project(yard)
  slot_width = tab.bounding_box(css(".scrubber")).width / 5.0
  for (slots, step) in [(0.9, 1), (3.1, 4), (1.1, 2), (3.9, 4)] {
    tab.point_at(css(".scrubber"), slots * slot_width, 20.0)
    tab.pointer_down()
    tab.pointer_up()
    expect position(tab) == "Step {step} of 4"
  }
}
