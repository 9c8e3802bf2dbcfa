import test_tabs { BrowserTab, css }
import ./helpers { loaded, trap }
import ./page_helpers { headline, move_up, open_project }
import ./project { Project }

with test_tabs

test "giving the spilled sprite an earlier turn saves the sheet, and a new sprite goes last" {
  tab = open_project(trap)
  tab.click("Order")
  expect tab.texts(css(".order li:nth-child(3) .badge")) == ["Sheet 2"]
  move_up(tab, 3)
  expect headline(tab) == "One sheet holds 4 sprites" and tab.value("Order by") == "by_hand"
  tab.click("Sprites")
  tab.type("Sprite list", "new 9x9\n{trap.list}")
  tab.click("Order")
  expect tab.texts(css(".order .name")) == ["wall", "floor", "peg", "dot", "new"]
}

test "a move keeps the pins before it, and drops the rest" {
  tab = open_project(trap)
  tab.type("Step", "2")
  tab.click("Use spot 2")
  tab.click("Order")
  move_up(tab, 4)
  expect tab.texts(css(".pins")) == ["Pinned at step 2"]
  move_up(tab, 3)
  expect tab.count(css(".pins")) == 0
}

test "a sprite that's too large has no row, and shifts neither a move nor the pins that it drops" {
  tab = open_project(Project { ..trap, list: "sky 200x1\n{trap.list}" })
  tab.type("Step", "2")
  tab.click("Use spot 2")
  tab.click("Order")
  move_up(tab, 4)
  expect tab.texts(css(".order .name")) == ["wall", "peg", "dot", "floor"]
  expect tab.texts(css(".pins")) == ["Pinned at step 2"]
}

test "a kept sprite can't be dragged or passed, and doesn't shift the pins that a move drops" {
  tab = open_project(loaded(["peg,1,40,40,9,9,false,0"], "peg 9x9\na 30x30\nb 20x20\nc 5x5"))
  tab.type("Step", "2")
  tab.click("Use spot 3")
  tab.click("Order")
  expect tab.texts(css(".kept-order .name")) == ["peg"]
    and tab.count(css(".kept-order button")) == 0
  move_up(tab, 3)
  expect tab.texts(css(".order .name")) == ["a", "c", "b"]
  expect tab.texts(css(".pins")) == ["Pinned at step 2"]
  move_up(tab, 2)
  move_up(tab, 1)
  expect tab.texts(css(".entry .name")) == ["peg", "c", "a", "b"] and tab.count(css(".pins")) == 0
  tab.click("Keep coordinates")
  expect tab.texts(css(".order .name")) == ["c", "a", "b", "peg"]
}
