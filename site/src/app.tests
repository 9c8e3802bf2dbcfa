import test_tabs { BrowserTab, css, open_tab, wait }
import ./helpers { trap }
import ./page_helpers { headline, open_project }
import ./project { Project }

with test_tabs

test "the page fits a phone, a tablet and a laptop, and no button covers the sheet" {
  set_time_limit(120s)
  tab = open_tab("/")
  for width in [390, 800, 1280] {
    tab.resize(width, 800)
    expect not tab.overflows_horizontally(css("html"))
    expect not tab.bounding_box("Zoom in").overlaps(tab.bounding_box(css("#drawing")))
  }
}

fn says_unreadable(tab: BrowserTab) -> Bool {
  tab.has_text(css("body"), "Your saved project couldn't be read")
}

test "a saved project that's damaged gives way to the example, and the page says so" {
  set_time_limit(120s)
  tab = open_tab("/")
  expect not says_unreadable(tab)
  tab.store(:local, "project", `{"sheet_width":0}`)
  for _ in 0..2 {
    tab.reload()
    expect headline(tab) == "new_trophy forced sheet 2" and says_unreadable(tab)
  }

  tab.type("Sprite list", "a 2x3")
  expect not says_unreadable(tab)
  tab.reload()
  expect tab.value("Sprite list") == "a 2x3" and not says_unreadable(tab)
}

test "clicking and typing at random breaks nothing" {
  set_time_limit(180s)
  open_project(trap).run_random_steps(80)
}

test "the longest list that's allowed is packed and compared" {
  set_time_limit(180s)
  lines = List.filled_by(1000, i => "s{i} {8 + i * 7919 % 113}x{8 + i * i * 31 % 107} 2 rotate")
  tab = open_project(Project { list: lines.join("\n"), sheet_width: 2048, sheet_height: 2048 })
  tab.click("Skip to the end")
  expect tab.is_visible("1,000 sprites on 2 sheets")
  tab.set_frame_rate(4)
  wait(3s)
  expect tab.count(css("button.trial")) == 20
}
