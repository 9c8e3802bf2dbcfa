import test_tabs { css }
import ./helpers { yard }
import ./page_helpers { draws, open_project, position }

with test_tabs

test "each sheet is drawn with its sprites inside their padding" {
  tab = open_project(yard)
  tab.click("Skip to the end")
  expect draws(tab, ".pixels", [(0, 0, 60, 30), (62, 2, 34, 36), (0, 40, 10, 38)])
  expect draws(tab, ".padding", [(0, 0, 60, 30), (60, 0, 38, 40), (0, 40, 10, 38)])
  tab.click("Sheet 2")
  expect draws(tab, ".pixels", [(1, 1, 88, 42)])
  expect tab.texts(css("#drawing .name")) == ["bridge"]
}

test "clicking a sprite rewinds to just before it was placed" {
  tab = open_project(yard)
  tab.click(css(".sprite[data-tip^='crate, 34×36']"))
  expect position(tab) == "Step 2 of 4" and draws(tab, ".pixels", [(0, 0, 60, 30)])
}

test "the thumbnails have only what's placed so far, and a spill's culprit stands out" {
  tab = open_project(yard)
  expect [1, 2].map(sheet => tab.count(css(".thumbnails :nth-child({sheet}) > svg rect"))) == [2, 0]
  expect draws(tab, ".culprit .padding", [(60, 0, 38, 40)])
  tab.click("Skip to the end")
  expect [1, 2].map(sheet => tab.count(css(".thumbnails :nth-child({sheet}) > svg rect"))) == [3, 1]
  expect draws(tab, ".culprit .padding", [])
}
