import test_tabs { BrowserTab, css }
import ./helpers { trap }
import ./page_helpers { headline, open_project }
import ./project { Project }

with test_tabs

fn move_up(tab: BrowserTab, row: Int) {
  tab.press_in(css(".order li:nth-child({row}) button"), "space")
  tab.press("up")
  tab.press("space")
}

test "giving the spilled sprite an earlier turn saves the sheet, and a new sprite goes last" {
  tab = open_project(trap)
  tab.click("Order")
  expect tab.texts(css(".order li:nth-child(3) .badge")) == ["Sheet 2"]
  move_up(tab, 3)
  expect headline(tab) == "One sheet holds 4 sprites" and tab.value("Order by") == "by_hand"
  tab.click("Sprites")
  tab.type("Sprite list", "new 9x9\n{trap.list}")
  tab.click("Order")
  expect tab.texts(css(".order .name")) == ["wall", "floor", "peg", "dot", "new"]
}

test "a move keeps the pins before it, and drops the rest" {
  tab = open_project(trap)
  tab.type("Step", "2")
  tab.click("Use spot 2")
  tab.click("Order")
  move_up(tab, 4)
  expect tab.texts(css(".pins")) == ["Pinned at step 2"]
  move_up(tab, 3)
  expect tab.count(css(".pins")) == 0
}

test "a sprite that's too large has no row, and shifts neither a move nor the pins that it drops" {
  tab = open_project(Project { ..trap, list: "sky 200x1\n{trap.list}" })
  tab.type("Step", "2")
  tab.click("Use spot 2")
  tab.click("Order")
  move_up(tab, 4)
  expect tab.texts(css(".order .name")) == ["wall", "peg", "dot", "floor"]
  expect tab.texts(css(".pins")) == ["Pinned at step 2"]
}
