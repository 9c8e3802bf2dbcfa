import test_tabs { css }
import ./helpers { yard }
import ./page_helpers { cells, open_project }

with test_tabs

test "the waste is that of the finished packing, for each sheet and in all" {
  tab = open_project(yard)
  expect tab.is_visible("Wasted area: 55.6%")
  expect tab.texts(css(".waste > p"))
    == ["Of 16,000 px², sprites use 7,100, padding takes 560, and gaps leave 8,340 empty."]
  expect cells(tab, ".waste").join("|") == "1||3,404|296|4,300|57.5%|2||3,696|264|4,040|53.8%"
  widths = tab.bounding_boxes(css(".usage div"))[..3].map(box => box.width)
  expect widths.map(width => (100.0 * width / widths.sum()).round()) == [43.0, 4.0, 54.0]
}
