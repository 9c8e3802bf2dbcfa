import test_tabs { css, wait }
import ./helpers { peg_in_the_way, trap }
import ./page_helpers { headline, open_project, paste_list }

with test_tabs

test "each order and rule has its sheets, and how full the last one is" {
  tab = open_project(trap)
  wait(1s)
  expect tab.count(css("button.trial")) == 20
  expect tab.texts(css(".trial[aria-label^='As listed']"))
    == ["2 sheets 37.5% full", "1 sheet 81.6% full", "2 sheets 37.5% full", "1 sheet 81.6% full"]
  expect tab.name_of(css(".trial[aria-pressed=true]")) == "As listed, Short side: 2 sheets"
  tab.click("Widest, Best area: 1 sheet")
  expect headline(tab) == "One sheet holds 4 sprites"
  expect (tab.value("Order by"), tab.value("Score by")) == ("width", "area")
}

test "the comparison ignores pins, and choosing from it drops them" {
  tab = open_project(trap)
  tab.type("Step", "2")
  tab.click("Use spot 2")
  wait(1s)
  tab.click("As listed, Short side: 2 sheets")
  expect headline(tab) == "floor forced sheet 2" and tab.count(css(".pins")) == 0
}

test "an old list's results go as soon as the list changes" {
  tab = open_project(trap)
  wait(1s)
  paste_list(tab, "a 100x60 x3")
  expect tab.count(css("button.trial")) == 0
  wait(1s)
  expect tab.texts(css("button.trial")) == List<Text>.filled(20, "3 sheets 75.0% full")
}

test "every order and rule leaves a kept sprite alone, until it's released" {
  tab = open_project(peg_in_the_way())
  wait(1s)
  expect tab.texts(css("button.trial")) == List<Text>.filled(20, "2 sheets 70.0% full")
  tab.type("Step", "1")
  tab.click("Release")
  wait(1s)
  expect tab.texts(css("button.trial")) == List<Text>.filled(20, "1 sheet 74.0% full")
}
