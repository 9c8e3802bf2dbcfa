import test_tabs { css, wait }
import ./helpers { peg_in_the_way, trap }
import ./page_helpers { headline, open_project, paste_list, trimmed_size }
import ./project { Project }

with test_tabs

test "each order and rule has its sheets, and how full the last one is" {
  tab = open_project(trap)
  wait(1s)
  expect tab.count(css("button.trial")) == 20
  expect tab.texts(css(".trial[aria-label^='As listed']"))
    == ["2 sheets 37.5% full", "1 sheet 81.6% full", "2 sheets 37.5% full", "1 sheet 81.6% full"]
  expect tab.name_of(css(".trial[aria-pressed=true]")) == "As listed, Short side: 2 sheets"
  tab.click("Widest, Best area: 1 sheet")
  expect headline(tab) == "One sheet holds 4 sprites"
  expect (tab.value("Order by"), tab.value("Score by")) == ("width", "area")
}

test "the comparison ignores pins, and choosing from it drops them" {
  tab = open_project(trap)
  tab.type("Step", "2")
  tab.click("Use spot 2")
  wait(1s)
  tab.click("As listed, Short side: 2 sheets")
  expect headline(tab) == "floor forced sheet 2" and tab.count(css(".pins")) == 0
}

test "an old list's results go as soon as the list changes" {
  tab = open_project(trap)
  wait(1s)
  paste_list(tab, "a 100x60 x3")
  expect tab.count(css("button.trial")) == 0
  wait(1s)
  expect tab.texts(css("button.trial")) == List<Text>.filled(20, "3 sheets 75.0% full")
}

test "every order and rule leaves a kept sprite alone, until it's released" {
  tab = open_project(peg_in_the_way())
  wait(1s)
  expect tab.texts(css("button.trial")) == List<Text>.filled(20, "2 sheets 70.0% full")
  tab.type("Step", "1")
  tab.click("Release")
  wait(1s)
  expect tab.texts(css("button.trial")) == List<Text>.filled(20, "1 sheet 74.0% full")
}

// Beside a, b leaves gaps of 128 and 236, and under it 228 and 176. Only Long side puts it under.
test "with trimming, each entry has its own last sheet's size, and how full that is" {
  set_time_limit(120s)
  tab = open_project(Project { list: "a 100x60\nb 28x20", sheet_width: 256, sheet_height: 256 })
  wait(1s)
  expect tab.texts(css("button.trial")) == List<Text>.filled(20, "1 sheet 10.0% full")
  tab.click("Trim the last sheet")
  expect tab.texts(css(".trial[aria-label^='As listed']")) == [
    "1 sheet 128×64 80.1% full", "1 sheet 128×128 40.0% full",
    "1 sheet 128×64 80.1% full", "1 sheet 128×64 80.1% full",
  ]
  tab.click("As listed, Long side: 1 sheet, the last 128×128")
  expect trimmed_size(tab) == "Sheet 1 is trimmed to 128×128"

  // The table is still being filled in when there comes to be no last sheet.
  paste_list(tab, "a 4x4")
  wait(305ms)
  tab.click("Clear")
  wait(1s)
  expect tab.count(css(".trial")) == 0
}
