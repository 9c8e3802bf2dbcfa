// The browser's own Ctrl+Z and Ctrl+Shift+Z, inside a field.
import json
import random
import test_tabs { BrowserTab, css }
import ./helpers { png }
import ./page_helpers { choose_example, drop_on_list, open_project, paste_list, saved_in }
import ./project { Project }
import ./samples { Sample }

with test_tabs

const first_list = "hero 64x96\nkey 16x16"

test "straight after a paste, the keys take it back and redo it" {
  tab = open_project(Project { list: first_list })
  paste_list(tab, "door 48x80")
  tab.press("ctrl+z")
  expect tab.value("Sprite list") == first_list and saved_in(tab)?.list == first_list
  tab.press("ctrl+shift+z")
  expect tab.value("Sprite list") == "door 48x80" and saved_in(tab)?.list == "door 48x80"
}

test "after the page has changed the list, the keys give only lists that it has held" {
  set_time_limit(120s)
  tab = open_project(Project { list: first_list })
  paste_list(tab, "door 48x80")
  var held: List<Text> = [first_list, "door 48x80"]
  match each("PNG", "Undo", "example") {
    "PNG" => {
      drop_on_list(tab, "gem.png", png(20, 30))
      held.push("door 48x80\ngem, 20x30")
    }
    "Undo" => tab.click("Undo")
    else => {
      choose_example(tab, :lesson)
      tab.click("Replace it")
      held.push(Sample.lesson.project().list)
    }
  }

  tab.click("Sprite list")
  for keys in ["ctrl+z", "ctrl+shift+z"] {
    for _ in 0..3 {
      tab.press(keys)
      shown = tab.value("Sprite list")
      expect held.has(shown) and saved_in(tab)?.list == shown
    }
  }
}

// The browser has one history for all the fields, so the keys in one can reach another.
test "after the page has changed a setting, the keys don't join the old number onto it" {
  set_time_limit(120s)
  tab = open_project(Project { list: first_list })
  tab.press_in("Padding", "ctrl+a")
  for key in ["backspace", "9", "enter"] { tab.press(key) }
  choose_example(tab, :lesson)
  tab.click("Replace it")
  tab.press_in(each("Padding", "Sprite list"), "ctrl+z")
  tab.click("Order")
  expect tab.value("Padding") == "4" and saved_in(tab) == Sample.lesson.project()
}

test "after the page has turned down an entry, the keys leave the number as it was" {
  set_time_limit(120s)
  tab = open_project(Project { list: first_list })
  (entry, ending) = each(("backspace", "tab"), ("q", "tab"), ("q", "enter"))
  for _ in 0..2 {
    tab.press_in("Sheet width", "ctrl+a")
    for key in [entry, ending] { tab.press(key) }
    expect tab.is_focused(if ending == "tab" { "Sheet height" } else { "Sheet width" })
    tab.press_in("Sheet width", "ctrl+z")
    expect tab.value("Sheet width") == "512"
  }
}

test "what was undone before the page changed the list isn't redone in the new one" {
  tab = open_project(Project { list: first_list })
  paste_list(tab, "door 48x80")
  tab.press("ctrl+z")
  drop_on_list(tab, "more.txt", "gem 20x30")
  tab.press("ctrl+shift+z")
  expect tab.value("Sprite list") == "{first_list}\ngem 20x30"
}

test "a change to a setting leaves the list's typing to be undone" {
  tab = open_project(Project { list: first_list })
  paste_list(tab, "door 48x80")
  tab.click("Trim the last sheet")
  tab.press_in("Sprite list", "ctrl+z")
  expect tab.value("Sprite list") == first_list
}

test "when the page changes the list, it keeps its place, and the next typing can be undone" {
  rest = List.filled_by(100, at => "s{at} 8x8").join("\n")
  tab = open_project(Project { list: "{rest}\nend 8x8" })
  tab.press_in("Sprite list", "ctrl+end")
  for key in ["home", "a"] { tab.press(key) }
  top = tab.bounding_box("Sprite list").y
  tab.store(:local, "project", json.encode(Project { list: "{rest}\naend 9x9" }))
  expect top < 0.0 and tab.bounding_box("Sprite list").y == top and tab.is_focused("Sprite list")

  tab.press("b")
  expect tab.value("Sprite list") == "{rest}\nabend 9x9"
  for _ in 0..2 {
    tab.press("ctrl+z")
    expect tab.value("Sprite list") == "{rest}\naend 9x9"
  }
}

table Field | label: Str {
  list      | "Sprite list"
  width     | "Sheet width"
  padding   | "Padding"
}

// In a number field, a letter makes an entry that the page turns down.
table Edit | keys: Str {
  digit    | "7"
  letter   | "q"
  erase    | "backspace"
  replace  | "ctrl+a 3"
  empty    | "ctrl+a backspace"
  enter    | "5 enter"
  tab      | "2 tab"
}

type Cause = file | undo_button | redo_button | example | clear | other_tab | hidden_tab | nothing

fn change_by(tab: BrowserTab, cause: Cause) {
  elsewhere = json.encode(Project { list: "far 9x9", sheet_width: 90 })
  match cause {
    :file => drop_on_list(tab, "more.txt", "gem 20x30")
    :undo_button => if tab.is_enabled("Undo") { tab.click("Undo") }
    :redo_button => if tab.is_enabled("Redo") { tab.click("Redo") }
    :example => {
      choose_example(tab, :lesson)
      if tab.is_visible("Replace it") { tab.click("Replace it") }
    }
    :clear => tab.click("Clear")
    :other_tab => tab.store(:local, "project", elsewhere)
    :hidden_tab => {
      before = tab.stored(:local, "project")
      tab.hide()
      tab.store(:local, "project", elsewhere)
      tab.store(:local, "project", before)
      tab.show()
    }
    :nothing => {}
  }
}

fn shown_in(tab: BrowserTab) -> List<(Field, Text)> {
  Field.all.map(field => (field, tab.value(field.label)))
}

// In each round the person edits a field, something else may change it, and they undo and redo in
// any field. The rounds come from a few seeds, since 200 generated runs would take minutes.
test "undoing and redoing give each field a text that it has held, whatever changed it last" {
  set_time_limit(300s)
  var rng = random.new(each(0..6)), causes: List<Cause> = Cause.all
  rng.shuffle(edit causes)
  tab = open_project(Project { list: first_list })
  var held = shown_in(tab)
  for cause in causes {
    tab.focus(Field.all[rng.below(Field.all.size)].label)
    for key in Edit.all[rng.below(Edit.all.size)].keys.words() {
      tab.press(key)
      held.append(shown_in(tab))
    }

    change_by(tab, cause)
    held.append(shown_in(tab))
    tab.focus(Field.all[rng.below(Field.all.size)].label)
    held.append(shown_in(tab))
    for keys in ["ctrl+z", "ctrl+z", "ctrl+shift+z"] {
      tab.press(keys)
      for shown in shown_in(tab) { expect held.has(shown) }
      expect saved_in(tab)?.list == tab.value("Sprite list")
    }
  }
}
