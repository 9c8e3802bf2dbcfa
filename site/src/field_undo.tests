// The browser's own Ctrl+Z and Ctrl+Shift+Z, inside a field.
import test_tabs { BrowserTab, css }
import ./helpers { png }
import ./page_helpers { open_project, paste_list, saved_in }
import ./project { Project }
import ./samples { Sample }

with test_tabs

const first_list = "hero 64x96\nkey 16x16"

fn open_lesson(tab: BrowserTab) {
  for label in ["Examples", "Six sprites, to learn from"] { tab.click(label) }
  if tab.is_visible("Replace it") { tab.click("Replace it") }
}

test "straight after a paste, the keys take it back and redo it" {
  tab = open_project(Project { list: first_list })
  paste_list(tab, "door 48x80")
  tab.press("ctrl+z")
  expect tab.value("Sprite list") == first_list and saved_in(tab)?.list == first_list
  tab.press("ctrl+shift+z")
  expect tab.value("Sprite list") == "door 48x80" and saved_in(tab)?.list == "door 48x80"
}

test "after the page has changed the list, the keys give only lists that it has held" {
  set_time_limit(120s)
  tab = open_project(Project { list: first_list })
  paste_list(tab, "door 48x80")
  var held: List<Text> = [first_list, "door 48x80"]
  match each("PNG", "Undo", "example") {
    "PNG" => {
      tab.add_file("gem.png", "image/png", png(20, 30))
      tab.drop_files(css(".list-editor"), ["gem.png"])
      held.push("door 48x80\ngem, 20x30")
    }
    "Undo" => tab.click("Undo")
    else => {
      open_lesson(tab)
      held.push(Sample.lesson.project().list)
    }
  }

  tab.click("Sprite list")
  for keys in ["ctrl+z", "ctrl+shift+z"] {
    for _ in 0..3 {
      tab.press(keys)
      shown = tab.value("Sprite list")
      expect held.has(shown) and saved_in(tab)?.list == shown
    }
  }
}

// The browser has one history for all the fields, so the keys in one can reach another.
test "after the page has changed a setting, the keys don't join the old number onto it" {
  set_time_limit(120s)
  tab = open_project(Project { list: first_list })
  tab.press_in("Padding", "ctrl+a")
  for key in ["backspace", "9", "enter"] { tab.press(key) }
  open_lesson(tab)
  tab.press_in(each("Padding", "Sprite list"), "ctrl+z")
  tab.click("Order")
  expect tab.value("Padding") == "4" and saved_in(tab) == Sample.lesson.project()
}
