import test_tabs { BrowserTab, css, open_tab }
import ./helpers { loaded }
import ./page_helpers { choose_example, open_project, position, saved_in }
import ./plan { Pin }
import ./project { Project }
import ./sprite { Defaults }

with test_tabs

const mine = Project { list: "mine 64x90", sheet_width: 100, sheet_height: 100 }

test "an example asks before it replaces a list, and Undo still brings the list back" {
  set_time_limit(120s)
  tab = open_project(mine)
  choose_example(tab, :lesson)
  expect tab.is_visible("Replace your project with this example?")
  tab.click("Keep my project")
  tab.reload()
  expect tab.value("Sprite list") == "mine 64x90"

  choose_example(tab, :lesson)
  tab.click("Replace it")
  expect tab.value("Sprite list").starts_with("castle") and tab.value("Sheet width") == "256"
  tab.click("Undo")
  expect tab.value("Sprite list") == "mine 64x90"
  expect tab.attribute(css("#drawing"), "viewBox") == "0 0 100 100"
}

test "any change to an example makes it ask, and declining changes nothing" {
  set_time_limit(180s)
  lesson = Sample.lesson.project()
  pin = Pin { sheet: 0, left: 0, top: 0, is_rotated: false }
  project = each(
    Project { list: "# Only a note" },
    Project { ..lesson, list: "{lesson.list} rotate" },
    Project { ..lesson, sheet_height: 200 },
    Project { ..lesson, defaults: Defaults {} },
    Project { ..lesson, order: :area },
    Project { ..lesson, pins: Map.of(["castle"], name => ("{name}", pin)) },
  )
  tab = open_project(project)
  before = tab.screen()
  for sample in Sample.all {
    choose_example(tab, sample)
    expect tab.is_visible("Replace your project with this example?") and saved_in(tab) == project
    if sample == :lesson { tab.press("escape") } else { tab.click("Keep my project") }
    expect tab.screen() == before and saved_in(tab) == project and tab.is_disabled("Undo")
  }
}

test "a blank list or an unchanged example is replaced with no question" {
  set_time_limit(120s)
  tab = each(none, some(""), some(" \n\t")).map(list => open_project(Project { ..mine, list }))
    else open_tab("/")
  for sample in [Sample.lesson, :interface, :new_icon, :lesson] {
    choose_example(tab, sample)
    expect saved_in(tab) == sample.project()
  }
}

test "a yes can't replace a list that another tab saved after the question" {
  (first, second) = (open_project(mine), open_tab("/"))
  choose_example(first, :lesson)
  expect first.is_visible("Replace it")
  second.type("Sprite list", "new 2x3")
  expect not first.is_visible("Replace it") and first.value("Sprite list") == "new 2x3"
}

test "the page's keys do nothing behind the question" {
  tab = open_project(mine)
  tab.type("Sprite list", "new 2x3")
  choose_example(tab, :lesson)
  tab.press(each("ctrl+z", "shift+left"))
  tab.click("Keep my project")
  expect tab.value("Sprite list") == "new 2x3" and position(tab) == "Finished"
}

test "an example asks before it replaces a last build, even if the list is blank" {
  project = loaded(["a,1,5,5,9,9,false,0"], "")
  tab = open_project(project)
  choose_example(tab, :lesson)
  expect tab.has_text(css("dialog"), "Undo brings your list, settings and last build back")
  tab.click("Keep my project")
  expect saved_in(tab) == project
  choose_example(tab, :lesson)
  tab.click("Replace it")
  expect saved_in(tab) == Sample.lesson.project()
}
