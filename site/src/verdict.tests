import test_tabs { css, open_tab, wait }
import ./helpers { changed_from, peg_in_the_way, trap, trimmed, yard }
import ./page_helpers { headline, open_project, paste_list, position, trimmed_size }
import ./project { Project }

with test_tabs

const find_a_move = "Find a move that saves a sheet"

test "the first example spills only because of its new icon, and one move saves it" {
  tab = open_tab("/")
  expect headline(tab) == "new_trophy forced sheet 2"
  paste_list(tab, tab.value("Sprite list").replace("new_trophy", "# new_trophy"))
  expect headline(tab) == "One sheet holds 36 sprites"
  tab.click("Undo")
  tab.click(find_a_move)
  wait(1s)
  expect headline(tab) == "One sheet holds 37 sprites"
}

test "the verdict names the spill and its culprit, and rewinds to each" {
  tab = open_project(trap)
  expect headline(tab) == "floor forced sheet 2"
  expect tab.texts(css(".verdict p"))
    == ["No free rectangle could take it at step 3. The last room for it went to peg at step 2."]
  expect tab.texts(css("#culprit"))
    == ["The last room for it went to peg. Rewind to step 2, or earlier, to try another spot."]
  tab.click(css(".verdict button", text: "step 2"))
  expect position(tab) == "Step 2 of 4"
}

test "a move that's found is pinned, and the waste is given" {
  tab = open_project(trap)
  tab.click(find_a_move)
  wait(1s)
  expect tab.is_visible("Moving peg at step 2 did it.")
  expect tab.texts(css(".pins")) == ["Pinned at step 2"]
  expect tab.is_visible("Nothing spills. Padding and gaps waste 18.4% of the sheet.")
}

test "a search that finds nothing says so, until the list changes" {
  tab = open_project(yard)
  tab.click(find_a_move)
  wait(1s)
  expect tab.is_visible("No single move saves a sheet. Try another order.")
  paste_list(tab, trap.list)
  expect tab.is_visible(find_a_move)
}

test "a search that's stopped, or whose list changes, makes no move" {
  tab = open_project(trap)
  tab.click(find_a_move)
  if each(true, false) { tab.click("Stop") } else { paste_list(tab, trap.list + " x2") }
  wait(1s)
  expect headline(tab) == "floor forced sheet 2" and tab.count(css(".pins")) == 0
}

test "no search is offered when the area alone needs the sheets" {
  tab = open_project(Project { ..yard, list: "a 100x80\nb 1x1" })
  expect tab.texts(css(".remedy"))
    == ["The padded sprites' area alone needs 2 sheets, so no packing can use fewer."]
}

test "a pin whose spot has gone is ignored, and can be forgotten" {
  tab = open_project(trap)
  tab.type("Step", "2")
  tab.click("Use spot 2")
  paste_list(tab, trap.list.replace("60x50", "61x50"))
  expect headline(tab) == "floor forced sheet 2"
  expect tab.texts(css(".pins")) == ["1 pin no longer applies. Forget"]
  tab.click("Forget")
  expect tab.count(css(".pins")) == 0
}

test "a list with nothing to pack says why" {
  tab = open_project(Project { ..yard, list: "sky 200x1 x2\noops" })
  expect headline(tab) == "Nothing is packed yet" and tab.is_disabled("Play")
  expect tab.is_visible("2 sprites too large, 1 line skipped")
}

test "of several spills, the verdict is about the last" {
  tab = open_project(Project { ..yard, list: "a 90x80\nb 60x80\nc 5x5\nd 30x80\ne 15x80" })
  expect headline(tab) == "e forced sheet 3" and position(tab) == "Step 5 of 5"
}

test "a search leaves a kept sprite alone" {
  tab = open_project(peg_in_the_way())
  tab.click(find_a_move)
  wait(1s)
  expect headline(tab) == "floor forced sheet 2"
  expect tab.texts(css(".remedy")) == [
    "No single move saves a sheet. Try another order. Kept sprites move only once they're released.",
  ]
}

test "a search moves a sprite that comes after the kept ones" {
  tab = open_project(changed_from("wall 60x50", trap.list, settings: trap))
  tab.click(find_a_move)
  wait(1s)
  expect tab.is_visible("Moving peg at step 2 did it.")
  expect headline(tab) == "One sheet holds 4 sprites"
}

test "the verdict gives the last build's sheets, and names what's new whatever the switch" {
  tab = open_project(changed_from("a 50x100\nb 50x60", "a 50x100\nb 50x60\nicon 50x80"))
  for spilled in ["icon", "b"] {
    expect headline(tab) == "{spilled} forced sheet 2"
    expect tab.texts(css(".verdict .since")) == ["The last build had 1 sheet. icon is new."]
    tab.click("Keep coordinates")
  }

  tab.click("Forget the last build")
  expect tab.count(css(".verdict .since")) == 0
}

test "the verdict names three new or resized sprites at most, and counts the rest" {
  tab = open_project(changed_from("a 100x100\nb 8x8", ""))
  told: List<(Text, Text)> = [
    ("", "No sprite is new or resized."),
    ("b 8x7\nc 9x9", "c is new and b is resized."),
    ("b 8x7\nc 9x9\nd 1x1", "c is new, b is resized and d is new."),
    ("b 8x7\nc 9x9 x3", "c_1 is new, c_2 is new, c_3 is new and 1 more is new or resized."),
    (
      "a 100x100\nb 9x9\nc 8x8 x4",
      "b is resized, c_1 is new, c_2 is new and 2 more are new or resized.",
    ),
  ]
  for (list, names) in told {
    if not list.is_empty() { paste_list(tab, list) }
    expect tab.texts(css(".verdict .since")) == ["The last build had 2 sheets. {names}"]
  }
}

test "the verdict gives the trimmed size and its waste, if there's a sheet" {
  set_time_limit(120s)
  tab = open_project(trimmed("a 64x32"))
  expect trimmed_size(tab) == "Sheet 1 is trimmed to 64×32"
  expect tab.is_visible("Nothing spills. Padding and gaps waste 0.0% of the sheet.")
  told: List<(Text, Text)> = [
    ("a 65x32", "Sheet 1 is trimmed to 128×32"),
    ("a 1x1", "Sheet 1 is trimmed to 1×1"),
    ("a 129x129", "Sheet 1 stays at 256×256"),
    ("a 256x100\nb 20x200", "Sheet 2 is trimmed to 32×256"),
  ]
  for (list, size) in told {
    paste_list(tab, list)
    expect trimmed_size(tab) == size
  }

  tab.click("Clear")
  expect headline(tab) == "Nothing is packed yet" and not tab.has_text(css(".verdict"), "×")
}
