import test_tabs { css, wait }
import ./helpers { on_square, trap, yard }
import ./page_helpers { cells, draws, exported_frames, open_project, position }

with test_tabs

test "each spot has its score, and the sheets that it would end with" {
  tab = open_project(trap)
  tab.type("Step", "2")
  wait(1s)
  expect cells(tab, ".spots") == [
    "1", "100×30", "5 then 80", "2 sheets", "Taken", "2", "40×80", "20 then 55", "1 sheet", "Use",
  ]
  expect tab.texts(css(".spots .better")) == ["1 sheet"]
  expect draws(tab, ".candidate .box", [(0, 50, 20, 25), (60, 0, 20, 25)])
  tab.hover("Use spot 2")
  expect draws(tab, ".highlight", [(60, 0, 40, 80)])
}

test "a spot on another sheet says so, and pointing at it shows that sheet" {
  tab = open_project(yard)
  tab.type("Step", "4")
  expect tab.texts(css(".spots td:nth-child(2)")) == [
    "100×40 rotated on sheet 1",
    "60×50 rotated on sheet 1",
    "60×50 on sheet 1",
    "100×40 on sheet 1",
    "10×80 rotated on sheet 2",
    "100×36 on sheet 2",
  ]
  tab.hover("Use spot 5")
  expect draws(tab, ".candidate .box", [(90, 0, 10, 38), (0, 44, 38, 10)])
}

test "another spot can be taken from the table or the drawing, and then unpinned" {
  tab = open_project(trap)
  tab.type("Step", "2")
  tab.click(if each(true, false) { "Use spot 2" } else { css(".candidate:not(.taken)") })
  expect draws(tab, ".pixels", [(0, 0, 60, 50), (60, 0, 20, 25)])
  expect tab.count(css(".slot.spill")) == 0 and tab.count(css(".slot.pinned:nth-child(2)")) == 1
  tab.click("Unpin")
  expect tab.count(css(".slot.spill")) == 1 and tab.count(css(".slot.pinned")) == 0
}

test "unpinning a step drops the later pins too" {
  tab = open_project(on_square("a 40x40\nb 30x30\nc 20x20"))
  for step in ["2", "3"] {
    tab.type("Step", step)
    tab.click("Use spot 2")
  }

  expect tab.texts(css(".pins")) == ["Pinned at step 2, step 3"]
  expect exported_frames(tab)[1..] == ["b,1,0,40,30,30,false,0", "c,1,30,40,20,20,false,0"]
  tab.type("Step", "2")
  tab.click("Unpin")
  expect tab.count(css(".pins")) == 0
  expect exported_frames(tab)[1..] == ["b,1,40,0,30,30,false,0", "c,1,70,0,20,20,false,0"]
}

test "clicking the spot that's already taken pins nothing" {
  tab = open_project(trap)
  tab.type("Step", "2")
  tab.click(css(".candidate.taken"))
  expect draws(tab, ".pixels", [(0, 0, 60, 50), (0, 50, 20, 25)]) and tab.is_disabled("Undo")
}

test "Undo takes a choice back and stays at its step, and a reload keeps it" {
  tab = open_project(trap)
  tab.type("Step", "2")
  tab.click("Use spot 2")
  tab.click("Undo")
  expect position(tab) == "Step 2 of 4" and draws(tab, ".pixels", [(0, 0, 60, 50), (0, 50, 20, 25)])
  tab.click("Redo")
  tab.reload()
  expect position(tab) == "Finished" and tab.is_visible("4 sprites on 1 sheet")
}

test "the outcomes are worked out afresh for another step" {
  tab = open_project(trap)
  tab.type("Step", "1")
  wait(1s)
  tab.type("Step", "2")
  expect tab.texts(css(".spots td:nth-child(4)")) == ["", ""]
  wait(1s)
  expect tab.texts(css(".spots td:nth-child(4)")) == ["2 sheets", "1 sheet"]
}
