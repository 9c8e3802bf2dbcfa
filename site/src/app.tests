// The page as a whole: its layout, random use, and the largest inputs.
import test_tabs { BrowserTab, css, open_blank_tab, open_tab, wait }
import ./helpers { changed_from, trap, trimmed }
import ./page_helpers {
  choose_example, drop_on_list, exported_json, exported_waste, headline, open_project, open_saved,
  paste_list, trimmed_size,
}
import ./project { Project }

with test_tabs

test "the page fits a phone, a tablet and a laptop, and no button covers the sheet" {
  set_time_limit(120s)
  tab = open_tab("/")
  for width in [390, 800, 1280] {
    tab.resize(width, 800)
    expect not tab.overflows_horizontally(css("html"))
    expect not tab.bounding_box("Zoom in").overlaps(tab.bounding_box(css("#drawing")))
  }
}

test "clicking and typing at random breaks nothing" {
  set_time_limit(180s)
  open_project(trap).run_random_steps(80)
}

test "the longest list that's allowed is packed and compared" {
  set_time_limit(180s)
  lines = List.filled_by(1000, i => "s{i} {8 + i * 7919 % 113}x{8 + i * i * 31 % 107} 2 rotate")
  tab = open_project(Project { list: lines.join("\n"), sheet_width: 2048, sheet_height: 2048 })
  tab.click("Skip to the end")
  expect tab.is_visible("1,000 sprites on 2 sheets")
  tab.set_frame_rate(4)
  wait(3s)
  expect tab.count(css("button.trial")) == 20
}

test "clicking and typing at random with a last build breaks nothing" {
  set_time_limit(180s)
  open_project(changed_from("wall 60x50\npeg 20x24\ngone 9x9", trap.list, settings: trap))
    .run_random_steps(80)
}

test "the longest list keeps every coordinate through a file, another order and a reload" {
  set_time_limit(300s)
  lines = List.filled_by(1000, i => {
    permission = if i % 3 == 0 { "fixed" } else { "rotate" }
    "s{i} {8 + i * 7919 % 113}x{8 + i * i * 31 % 107} pad {i % 4} {permission}"
  })

  tab = open_project(Project { list: lines.join("\n"), sheet_width: 2048, sheet_height: 2048 })
  tab.set_frame_rate(4)
  exported = exported_json(tab)
  tab.click("Clear")
  for side in ["Sheet width", "Sheet height"] {
    tab.type(side, "512")
    tab.press("enter")
  }

  drop_on_list(tab, "atlas.json", exported)
  paste_list(tab, lines.reversed().join("\n"))
  tab.type("Order by", "Tallest")
  tab.reload()
  expect (tab.value("Sheet width"), tab.value("Sheet height")) == ("2048", "2048")
  expect tab.value("Order by") == "height"
  expect tab.texts(css(".counts li"))
    == ["0 new", "0 removed", "0 resized", "0 moved", "1,000 unchanged"]
  expect tab.texts(css(".since")) == ["The last build had 2 sheets. No sprite is new or resized."]

  tab.click("Order")
  expect tab.is_visible("1,000 kept sprites go first, and can't be dragged")
  expect not tab.is_visible(css(".kept-order"))
  tab.click(css(".pane summary"))
  expect tab.is_visible(css(".kept-order"))
}

test "clicking and typing at random with the last sheet trimmed breaks nothing" {
  set_time_limit(180s)
  open_project(Project { ..trap, trims_last_sheet: true }).run_random_steps(80)
}

test "the last of the most and largest sheets is trimmed" {
  set_time_limit(300s)
  tab = open_project(trimmed("sky 16384x16384 x999\nicon 68x172", side: 16_384))
  tab.set_frame_rate(4)
  expect trimmed_size(tab) == "Sheet 1000 is trimmed to 128×256"
  expect exported_waste(tab)[998..] == [
    "999,1,268435456,0,0,0,16384,16384",
    "1000,1,11696,0,21072,21072,128,256",
    "total,1000,268167032240,0,21072,21072,,",
  ]
}
