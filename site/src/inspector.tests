import test_tabs { BrowserTab, css, wait }
import ./helpers { yard }
import ./page_helpers { draws, open_project }

with test_tabs

fn told(tab: BrowserTab) -> Text { tab.texts(css("#narration"))[0] }

test "a spill is explained, and its nearest miss is drawn" {
  tab = open_project(yard)
  expect tab.is_visible("88×42, padded to 90×44, fixed")
  expect told(tab)
    == "No free rectangle can take it. It needs 3,960 px², and 4,680 px² are empty, "
      + "but in the wrong shapes. The nearest miss is 100×40, which is 4 px too short."
  expect draws(tab, ".nearest", [(0, 40, 100, 40)]) and draws(tab, ".needed", [(0, 40, 90, 44)])
  tab.click("Place")
  expect told(tab)
    == "A new sheet opens. Its padded box goes at 0, 0 on sheet 2, and touches 1 free rectangle."
  expect draws(tab, ".needed", []) and draws(tab, ".pixels", [(1, 1, 88, 42)])
}

test "each phase gives its counts" {
  tab = open_project(yard)
  tab.type("Step", "4")
  expect told(tab) == "4 of 5 free rectangles can take it."
  tab.click("Place")
  expect told(tab)
    == "Its padded box goes at 0, 40 on sheet 1, rotated, and touches 2 free rectangles."
  tab.click("Split")
  expect told(tab).ends_with("That makes 5 pieces.")
  tab.type("Step", "2")
  tab.click("Discard")
  expect told(tab)
    == "2 pieces lie inside other free rectangles, and are discarded. Sheet 1 now has 3 free rectangles."
  expect tab.texts(css(".space-list.discarded li")) == ["40×40 at 60, 40", "2×50 at 98, 30"]
}

test "pointing at a free rectangle picks it out, until the playhead moves" {
  tab = open_project(yard)
  tab.hover(css("li", text: "60×50 at 0, 30"))
  expect draws(tab, ".highlight", [(0, 30, 60, 50)])
  tab.click("Play")
  expect draws(tab, ".highlight", [])
  tab.focus(css("li", text: "100×40 at 0, 40"))
  expect draws(tab, ".highlight", [(0, 40, 100, 40)])
  wait(1s)
  expect draws(tab, ".highlight", [])
}
