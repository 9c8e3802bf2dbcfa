import test_tabs { BrowserTab, css }
import ./page_helpers { open_project }
import ./project { Project }

with test_tabs

const large = Project { sheet_width: 2048, sheet_height: 2048, order: :listed }

fn is_ringed(tab: BrowserTab, beacon: Str, shape: Str) -> Bool {
  (ring, speck) = (tab.bounding_box(css("{beacon} .ring")), tab.bounding_box(css(shape)))
  speck.width < 8.0
    and 20.0 < ring.width < 40.0
    and 20.0 < ring.height < 40.0
    and (ring.x + ring.width / 2.0 - speck.x - speck.width / 2.0).abs() < 1.0
    and (ring.y + ring.height / 2.0 - speck.y - speck.height / 2.0).abs() < 1.0
}

test "a culprit and a nearest miss that are specks each get a ring and a label" {
  list = "top 2048x2032\nleft 2020x16\nculprit 14x16\nicon 16x16"
  tab = open_project(Project { ..large, list })
  tab.resize(each(390, 1280), 800)
  expect tab.texts(css(".beacon")) == ["Culprit", "Nearest miss"]
  expect is_ringed(tab, ".above", ".culprit .padding") and is_ringed(tab, ".below", ".nearest")
  expect not tab.bounding_box(css(".below .label"))
    .overlaps(tab.bounding_box(css(".easel button:last-child")))
  tab.click("Place")
  expect tab.count(css(".beacon")) == 0
}

test "a culprit or a nearest miss that's on another sheet says which, and leads there" {
  list = "a 2048x2033\nb 2048x2032\nculprit 2048x16\nicon 16x16"
  tab = open_project(Project { ..large, list })
  expect tab.texts(css(".beacon")) == ["Culprit: see sheet 2", "Nearest miss"]
  tab.click("Culprit: see sheet 2")
  expect tab.texts(css(".beacon")) == ["Culprit", "Nearest miss: see sheet 1"]
  expect tab.count(css("#drawing .culprit")) == 1
}
