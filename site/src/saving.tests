// The project in the browser's storage: reloads, other tabs, older saves and damaged ones.
import json
import test_tabs { BrowserTab, css, open_tab, wait }
import ./helpers { yard }
import ./page_helpers { choose_example, draws, headline, open_project, open_saved }
import ./project { Project }
import ./samples { Sample }

with test_tabs

test "the project outlasts a reload, and Undo can't erase another tab's work" {
  (first, second) = (open_project(yard), open_tab("/"))
  first.type("Sprite list", "a 2x3")
  expect second.value("Sprite list") == "a 2x3" and first.is_enabled("Undo")
  second.type("Sprite list", "b 4x5")
  expect first.value("Sprite list") == "b 4x5" and first.is_disabled("Undo")
  first.reload()
  expect draws(first, ".pixels", [(0, 0, 4, 5)])
}

test "the page still packs when the browser can't save" {
  tab = open_project(yard)
  tab.set_storage_full(true)
  tab.type("Sprite list", "a 2x3")
  expect draws(tab, ".pixels", [(0, 0, 2, 3)])
  expect tab.is_visible("Your changes couldn't be saved on this device.")
}

test "a project that was saved before there were last builds still opens" {
  expect json.decode<Project>(`{"list":"a 4x4","pins":{}}`) == Project { list: "a 4x4" }
}

test "trimming starts off, even in a project that was saved before there was a switch" {
  tab = open_tab("/")
  expect not tab.is_checked("Trim the last sheet")
  tab.click("Trim the last sheet")
  tab.store(:local, "project", `{"list":"a 4x4","pins":{}}`)
  tab.reload()
  expect tab.value("Sprite list") == "a 4x4" and not tab.is_checked("Trim the last sheet")
}

fn says_unreadable(tab: BrowserTab) -> Bool {
  tab.has_text(css("body"), "Your saved project couldn't be read")
}

test "a saved project that's damaged gives way to the example, and the page says so" {
  set_time_limit(120s)
  tab = open_tab("/")
  expect not says_unreadable(tab)
  tab.store(:local, "project", `{"sheet_width":0}`)
  for _ in 0..2 {
    tab.reload()
    expect headline(tab) == "new_trophy forced sheet 2" and says_unreadable(tab)
  }

  tab.type("Sprite list", "a 2x3")
  expect not says_unreadable(tab)
  tab.reload()
  expect tab.value("Sprite list") == "a 2x3" and not says_unreadable(tab)
}

const damaged = `{"list":"mine 64x90","sheet_width":0}`

test "a damaged save is left as it is by whatever doesn't change the project" {
  set_time_limit(120s)
  tab = if each(true, false) {
    open_saved(damaged)
  } else {
    open_project(Sample.new_icon.project())
  }

  tab.store(:local, "project", damaged)
  for keys in ["ctrl+z", "ctrl+shift+z", "left", "escape"] { tab.press(keys) }
  for label in ["Order", "Sprites"] { tab.click(label) }
  choose_example(tab, :new_icon)
  for label in ["Export", "Close"] { tab.click(label) }

  tab.type("Sheet width", "512")
  tab.press("enter")
  wait(1m)
  expect tab.stored(:local, "project") == damaged
  expect says_unreadable(tab)
  tab.click("Dismiss")
  expect not says_unreadable(tab) and tab.stored(:local, "project") == damaged
  tab.click("Clear")
  expect tab.stored(:local, "project.unread") == damaged
}

test "each kind of damage is reported, even after an earlier save was dismissed and replaced" {
  set_time_limit(120s)
  tab = open_saved(damaged)
  for text in ["", `{"list":"mine 64`, "[]", `{"order":"random"}`, `{"defaults":{"padding":-1}}`] {
    tab.click("Dismiss")
    tab.click("Allow rotation unless a line says fixed")
    tab.store(:local, "project", text)
    expect says_unreadable(tab) and tab.stored(:local, "project") == text
  }
}

test "any change to the project ends the notice, even if it can't be saved" {
  set_time_limit(120s)
  tab = open_saved(damaged)
  expect says_unreadable(tab)
  match each("setting", "example", "full", "other tab") {
    "setting" => tab.click("Allow rotation unless a line says fixed")
    "example" => choose_example(tab, :lesson)
    "full" => {
      tab.set_storage_full(true)
      tab.click("Clear")
    }
    else => open_tab("/").click("Clear")
  }

  expect not says_unreadable(tab)
}
