import test_tabs { css }
import ./helpers { sky, trimmed, yard }
import ./page_helpers { cells, open_project }

with test_tabs

test "the waste is that of the finished packing, for each sheet and in all" {
  tab = open_project(yard)
  expect tab.is_visible("Wasted area: 55.6%")
  expect tab.texts(css(".waste > p"))
    == ["Of 16,000 px², sprites use 7,100, padding takes 560, and gaps leave 8,340 empty."]
  expect cells(tab, ".waste").join("|") == "1||3,404|296|4,300|57.5%|2||3,696|264|4,040|53.8%"
  widths = tab.bounding_boxes(css(".usage div"))[..3].map(box => box.width)
  expect widths.map(width => (100.0 * width / widths.sum()).round()) == [43.0, 4.0, 54.0]
}

test "the waste leaves out what's trimmed off" {
  tab = open_project(sky)
  expect tab.is_visible("Wasted area: 49.9%")
  tab.click("Trim the last sheet")
  expect tab.is_visible("Wasted area: 0.5%")
  expect tab.texts(css(".waste > p"))
    == ["Of 4,227,072 px², sprites use 4,206,000, padding takes 0, and gaps leave 21,072 empty."]
  expect cells(tab, ".waste").join("|") == "1||4,194,304|0|0|0.0%|2||11,696|0|21,072|64.3%"
}

test "Wasted sorts by pixels, though it shows percentages" {
  tab = open_project(trimmed("sky 2048x1800\nicon 68x272", side: 2048))
  tab.click("Wasted")
  expect tab.texts(css(".waste td b")) == ["71.8%", "12.1%"]
}
