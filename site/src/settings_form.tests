import test_tabs { BoundingBox, css, open_tab, wait }
import ./helpers { trap, trimmed, yard }
import ./page_helpers {
  choose_example, draws, exported_frames, open_project, paste_list, position, trimmed_size,
}
import ./project { Project }

with test_tabs

test "a sheet's size can be changed, but not to nonsense" {
  set_time_limit(120s)
  tab = open_project(yard)
  tab.type("Sheet width", each("", "0", "-5", "wide", "16385"))
  tab.type("Sheet height", "90")
  tab.press("enter")
  expect tab.attribute(css("#drawing"), "viewBox") == "0 0 100 90"
  tab.type("Sheet width", "120")
  tab.press("enter")
  expect tab.attribute(css("#drawing"), "viewBox") == "0 0 120 90"
}

test "a size or a padding that's out of range is turned down, and the page gives the range" {
  set_time_limit(120s)
  (field, entry, range) = each(
    ("Sheet width", "20000", "1 to 16,384"),
    ("Sheet height", "0", "1 to 16,384"),
    ("Padding", "-1", "0 to 16,384"),
  )
  tab = open_project(Project { list: "a 2x3", sheet_width: 100, sheet_height: 100 })
  tab.type(field, entry)
  tab.press("enter")
  expect tab.has_text(css("body"), "{field}: Use a whole number from {range}.")
  expect tab.attribute(css("#drawing"), "viewBox") == "0 0 100 100"
  expect draws(tab, ".pixels", [(0, 0, 2, 3)])
}

test "each number field gives its range for any bad entry, and takes both ends of it" {
  set_time_limit(180s)
  (field, least, before) = each(("Sheet width", 1, 100), ("Sheet height", 1, 80), ("Padding", 0, 0))
  tab = open_project(yard)
  expect tab.count(css("input[inputmode]")) == 3
  for entry in ["{least - 1}", "16385", "99999999999999999999", "2.5", "wide"] {
    tab.type(field, entry)
    tab.press("tab")
    expect tab.has_text(css("body"), "{field}: Use a whole number from {least} to 16,384.")
    expect tab.value(field) == "{before}" and tab.is_disabled("Undo")
    tab.click("Dismiss")
  }

  for (entry, taken) in [("{least}", least), ("16384", 16384), (" 1,024 ", 1024)] {
    tab.type(field, entry)
    tab.press("tab")
    expect not tab.has_text(css("body"), "Use a whole number")
    tab.reload()
    expect tab.value(field) == "{taken}"
  }
}

test "the notice of a bad entry moves nothing, so the click that left the field still counts" {
  tab = open_project(yard)
  tab.type("Sheet width", "20000")
  tab.point_at("Allow rotation unless a line says fixed", 5, 5)
  tab.pointer_down()
  wait(200ms)
  expect tab.has_text(css("body"), "1 to 16,384")
  tab.pointer_up()
  expect tab.is_checked("Allow rotation unless a line says fixed")
}

test "on a laptop, no notice covers the verdict or the tools, or moves or covers another" {
  set_time_limit(120s)
  tab = open_project(yard)
  tab.resize(each(1280, 1152), 800)
  var earlier = List<BoundingBox>()
  for at, field in ["Sheet width", "Sheet height", "Padding"] {
    tab.type(field, "20000")
    tab.press("tab")
    notices = tab.bounding_boxes(css(".ranges p"))
    expect notices.size == at + 1 and notices[..at] == earlier
    others = earlier + tab.bounding_boxes(css(".verdict, .inputs, .top-bar .tools"))
    notice = notices[at]
    expect notice.x >= 0.0 and notice.y >= 0.0 and not others.any(other => other.overlaps(notice))
    earlier.push(notice)
  }
}

test "the order and the rule change the packing" {
  tab = open_project(yard)
  tab.type("Score by", "Top left")
  expect draws(tab, ".pixels", [(0, 0, 60, 30), (62, 2, 34, 36), (0, 30, 38, 10)])
  tab.type("Order by", "Largest area")
  expect draws(tab, ".pixels", [(1, 1, 88, 42), (0, 44, 60, 30), (90, 0, 10, 38)])
}

test "a pin outlasts a change of size, but not of order or rule" {
  tab = open_project(trap)
  tab.type("Step", "2")
  tab.click("Use spot 2")
  tab.type("Sheet width", "101")
  tab.press("enter")
  expect tab.texts(css(".pins")) == ["Pinned at step 2"]
  if each(true, false) { tab.type("Score by", "Best area") } else { tab.type("Order by", "Widest") }
  expect tab.count(css(".pins")) == 0
}

const trim = "Trim the last sheet"

test "trimming leaves the steps and the pins alone, is one step of Undo, and outlasts a reload" {
  set_time_limit(120s)
  tab = open_project(trimmed("a 100x60\nb 20x20"))
  expect exported_frames(tab)[1] == "b,1,100,0,20,20,false,0"
  expect trimmed_size(tab) == "Sheet 1 is trimmed to 128×64"
  tab.type("Step", "2")
  expect draws(tab, ".space", [(100, 0, 156, 256), (0, 60, 256, 196)])
  tab.click("Use spot 2")
  expect trimmed_size(tab) == "Sheet 1 is trimmed to 128×128"

  tab.click(trim)
  expect trimmed_size(tab) == "" and position(tab) == "Step 2 of 2"
  expect tab.texts(css(".pins")) == ["Pinned at step 2"]
  expect exported_frames(tab)[1] == "b,1,0,60,20,20,false,0"
  tab.click("Undo")
  expect tab.is_checked(trim)
  tab.reload()
  expect tab.is_checked(trim) and trimmed_size(tab) == "Sheet 1 is trimmed to 128×128"
}
