import test_tabs { BrowserTab, css, wait }
import ./helpers { changed_from, loaded, peg_in_the_way, yard }
import ./page_helpers { draws, exported_frames, open_project, paste_list }
import ./project { Project }

with test_tabs

fn told(tab: BrowserTab) -> Text { tab.texts(css("#narration"))[0] }

test "a spill is explained, and its nearest miss is drawn" {
  tab = open_project(yard)
  expect tab.is_visible("88×42, padded to 90×44, fixed")
  expect told(tab)
    == "No free rectangle can take it. It needs 3,960 px², and 4,680 px² are empty, "
      + "but in the wrong shapes. The nearest miss is 100×40, which is 4 px too short."
  expect draws(tab, ".nearest", [(0, 40, 100, 40)]) and draws(tab, ".needed", [(0, 40, 90, 44)])
  tab.click("Place")
  expect told(tab)
    == "A new sheet opens. Its padded box goes at 0, 0 on sheet 2, and touches 1 free rectangle."
  expect draws(tab, ".needed", []) and draws(tab, ".pixels", [(1, 1, 88, 42)])
}

test "each phase gives its counts" {
  tab = open_project(yard)
  tab.type("Step", "4")
  expect told(tab) == "4 of 5 free rectangles can take it."
  tab.click("Place")
  expect told(tab)
    == "Its padded box goes at 0, 40 on sheet 1, rotated, and touches 2 free rectangles."
  tab.click("Split")
  expect told(tab).ends_with("That makes 5 pieces.")
  tab.type("Step", "2")
  tab.click("Discard")
  expect told(tab)
    == "2 pieces lie inside other free rectangles, and are discarded. Sheet 1 now has 3 free rectangles."
  expect tab.texts(css(".space-list.discarded li")) == ["40×40 at 60, 40", "2×50 at 98, 30"]
}

test "pointing at a free rectangle picks it out, until the playhead moves" {
  tab = open_project(yard)
  tab.hover(css("li", text: "60×50 at 0, 30"))
  expect draws(tab, ".highlight", [(0, 30, 60, 50)])
  tab.click("Play")
  expect draws(tab, ".highlight", [])
  tab.focus(css("li", text: "100×40 at 0, 40"))
  expect draws(tab, ".highlight", [(0, 40, 100, 40)])
  wait(1s)
  expect draws(tab, ".highlight", [])
}

test "a kept step says so and offers no spot, and Release is one step of Undo" {
  tab = open_project(peg_in_the_way())
  expect tab.texts(css("#culprit"))
    == ["The last room for it went to peg, which is kept. Rewind to step 1 to release it."]
  expect not tab.is_visible("Release")
  tab.click(css("#culprit button"))
  expect tab.has_text(css(".inspector"), "It's kept from the last build.")
  expect tab.count(css(".spots, .candidate, .fitting")) == 0
  expect draws(tab, ".old-place", [(40, 40, 20, 20)])
  tab.click("Discard")
  expect told(tab).ends_with("Sheet 1 now has 4 free rectangles.")

  tab.click("Release")
  expect exported_frames(tab) == ["floor,1,0,0,100,70,false,0", "peg,1,0,70,20,20,false,0"]
  tab.click("Undo")
  expect exported_frames(tab)[0] == "peg,1,40,40,20,20,false,0" and tab.is_disabled("Undo")
}

test "Release drops the pins, and outlasts the switch and a reload" {
  tab = open_project(loaded(["peg,1,40,40,9,9,false,0"], "peg 9x9\na 30x30"))
  tab.type("Step", "2")
  tab.click("Use spot 3")
  expect tab.texts(css(".pins")) == ["Pinned at step 2"]
  tab.type("Step", "1")
  tab.click("Release")
  expect tab.count(css(".pins")) == 0
  for _ in 0..2 { tab.click("Keep coordinates") }
  tab.reload()
  expect exported_frames(tab) == ["a,1,0,0,30,30,false,0", "peg,1,30,0,9,9,false,0"]
}

test "a kept step that opens a sheet is explained like any other spill" {
  tab = open_project(changed_from("a 100x60\nb 100x50", "a 100x60\nb 100x50"))
  expect told(tab).ends_with("The nearest miss is 100×40, which is 10 px too short.")
  expect tab.is_visible("Release") and tab.count(css(".spots")) == 0
}

test "a pin lapses when its sprite comes to be kept" {
  tab = open_project(loaded(["peg,1,40,40,9,8,false,0"], "peg 9x7 rotate"))
  tab.type("Step", "1")
  tab.click("Use spot 2")
  paste_list(tab, "peg 9x8 rotate")
  expect tab.texts(css(".pins")) == ["1 pin no longer applies. Forget"]
  expect exported_frames(tab) == ["peg,1,40,40,9,8,false,0"]
}

fn says_more(tab: BrowserTab, box: Str) -> Bool {
  more = tab.bounding_box(css("{box} > .more"))
  more.overlaps(tab.bounding_box(css(box)))
    and more.y + 2.0 < tab.bounding_box(css("{box} > .cover")).y
}

test "a list of free rectangles says that it goes on, until its end is in view" {
  stairs = List.filled_by(60, at => "s{at} {100 - at}x1")
  tab = open_project(Project { ..yard, list: stairs.join("\n") })
  tab.resize(1280, 1000)
  (list, panel) = (".space-list .box", ".details")
  expect says_more(tab, list) and not says_more(tab, panel)
  tab.scroll_by(css(list), 0, 5000)
  wait(1s)
  expect not says_more(tab, list)

  // In a short window the list gives way, until the spots leave no room for it in the panel.
  tab.resize(1280, 600)
  expect says_more(tab, list) and not says_more(tab, panel)
  tab.type("Step", "60")
  expect says_more(tab, panel)
  tab.click("Skip to the end")
  paste_list(tab, "a 5x5")
  expect not says_more(tab, list) and not says_more(tab, panel)
}
