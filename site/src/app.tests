import test_tabs { css, open_tab }
import ./helpers { trap }
import ./page_helpers { headline, open_project }

with test_tabs

test "the page fits a phone, a tablet and a laptop, and no button covers the sheet" {
  set_time_limit(120s)
  tab = open_tab("/")
  for width in [390, 800, 1280] {
    tab.resize(width, 800)
    expect not tab.overflows_horizontally(css("html"))
    expect not tab.bounding_box("Zoom in").overlaps(tab.bounding_box(css("#drawing")))
  }
}

test "a saved project that's damaged gives way to the example" {
  tab = open_project(trap)
  tab.store(:local, "project", `{"sheet_width":0}`)
  tab.reload()
  expect headline(tab) == "new_trophy forced sheet 2"
}

test "clicking and typing at random breaks nothing" {
  set_time_limit(180s)
  open_project(trap).run_random_steps(80)
}
