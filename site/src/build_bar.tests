import json
import test_tabs { BrowserTab, css, open_tab }
import ./helpers { changed_from, export_of, frames_of, loaded, png, sky, square, trap, trimmed }
import ./page_helpers {
  drop_on_list, exported_frames, exported_json, headline, load_by_button, open_project, paste_list,
  saved_in, trimmed_size,
}
import ./plan { Pin }
import ./project { Project }

with test_tabs

test "a packing is made the last build, and is kept until it's switched off or forgotten" {
  set_time_limit(120s)
  tab = open_project(Project { ..square, list: "a 50x100\nb 50x60" })
  expect not tab.is_visible("Keep coordinates")
  tab.click("Use this packing")
  expect tab.is_checked("Keep coordinates")
  paste_list(tab, "a 50x100\nb 50x60\nicon 50x80")
  expect exported_frames(tab)
    == ["a,1,0,0,50,100,false,0", "b,1,50,0,50,60,false,0", "icon,2,0,0,50,80,false,0"]
  expect headline(tab) == "icon forced sheet 2"
  expect tab.has_text(css(".verdict"), "The last room for it went to b at step 2.")

  tab.click("Keep coordinates")
  expect headline(tab) == "b forced sheet 2"
    and exported_frames(tab)[1] == "icon,1,50,0,50,80,false,0"
  text = exported_json(tab)
  expect json.parse(text).at("changes").json()
    == `{"new":["icon"],"removed":[],"resized":[],"moved":["b"]}`
  tab.click("Forget the last build")
  expect not exported_json(tab).contains("changes")
}

test "a file sets the sheet's size and the switch, by its button or dropped under any name" {
  set_time_limit(120s)
  tab = open_project(Project { list: "a 40x20 pad 2 rotate" })
  text = export_of(["a,1,32,12,20,40,true,2"], width: 54)
  match each("button", "ATLAS.JSON", "atlas.txt") {
    "button" => load_by_button(tab, "atlas.json", text.bytes)
    "atlas.txt" => drop_on_list(tab, "atlas.txt", json.pretty(text))
    else => drop_on_list(tab, "ATLAS.JSON", "\u{feff}{text}")
  }

  expect (tab.value("Sheet width"), tab.value("Sheet height")) == ("54", "100")
  expect tab.value("Sprite list") == "a 40x20 pad 2 rotate" and tab.is_checked("Keep coordinates")
  expect exported_frames(tab) == ["a,1,32,12,20,40,true,2"]
}

test "a list that begins with a brace is still a list, and an export may be larger than a list" {
  tab = open_project(Project {})
  drop_on_list(tab, "list.txt", "\{hero} 4x4")
  drop_on_list(tab, "atlas.json", export_of(["a,1,0,0,4,4,false,0"]) + " ".repeat(500_000))
  expect tab.value("Sprite list") == "\{hero} 4x4" and tab.is_checked("Keep coordinates")
}

test "a file that's refused says why, and changes nothing" {
  set_time_limit(120s)
  project = Project { ..loaded(["z,1,5,5,9,9,false,0"], "z 9x9"), sheet_width: 70 }
  tab = open_project(project)
  (a, b) = ("a,1,1,1,10,10,false,1", "b,1,13,1,10,10,false,1")
  refused: List<(Text, Text)> = [
    (export_of([a, "b,1,12,1,10,10,false,1"]), "With their padding, a and b overlap."),
    (export_of(["a,1,0,1,10,10,false,1", b]), "With its padding, a crosses an edge of the sheet."),
    (export_of([a, "b,3,13,1,10,10,false,1"]), "It skips sheet 2."),
    (export_of([a, "a,1,13,1,10,10,false,1"]), "It repeats the name a."),
    ("\{}", "It isn't a JSON export"),
  ]
  for at, (text, reason) in refused {
    drop_on_list(tab, "{at}.json", text)
    expect tab.has_text(css(".toasts"), "{at}.json can't be the last build. {reason}")
    tab.click(css(".toast button"))
  }

  load_by_button(tab, "list.txt", "y 4x4".bytes)
  expect tab.has_text(css(".toasts"), "list.txt can't be the last build. It isn't a JSON export")
  load_by_button(tab, "y.png", png(4, 4))
  expect tab.has_text(css(".toasts"), "y.png can't be the last build. It can't be read as text.")
  expect saved_in(tab) == project and tab.is_disabled("Undo")

  drop_on_list(tab, "good.json", export_of([a, b]))
  expect saved_in(tab) == loaded([a, b], "z 9x9")
}

test "setting, switching or forgetting the last build drops the pins, in one step of Undo" {
  set_time_limit(180s)
  pin = Pin { sheet: 0, left: 60, top: 0, is_rotated: false }
  project = Project {
    ..changed_from("wall 60x50", trap.list, settings: trap),
    pins: Map.of(["peg"], name => ("{name}", pin)),
  }

  tab = open_project(project)
  for change in ["Use this packing", "Keep coordinates", "Forget the last build", "a file"] {
    expect tab.texts(css(".pins")) == ["Pinned at step 2"]
    if change == "a file" { drop_on_list(tab, "a.json", export_of([])) } else { tab.click(change) }
    expect saved_in(tab)?.pins.size == 0 and tab.count(css(".pins")) == 0

    // A packing that's made the last build has its pinned sprites where they were pinned.
    if change == "Use this packing" { expect headline(tab) == "One sheet holds 4 sprites" }
    tab.click("Undo")
    expect saved_in(tab) == project and tab.is_disabled("Undo")
  }
}

test "the last build outlasts Clear and a reload, and another tab has it too" {
  (tab, other) = (open_project(loaded(["a,1,5,6,9,9,false,0"], "a 9x9")), open_tab("/"))
  tab.click("Clear")
  expect tab.is_disabled("Use this packing")
  tab.reload()
  paste_list(tab, "a 9x9")
  expect exported_frames(other) == ["a,1,5,6,9,9,false,0"]
  other.click("Keep coordinates")
  expect exported_frames(tab) == ["a,1,0,0,9,9,false,0"]
}

test "a trimmed export loads as a last build with room to grow" {
  set_time_limit(120s)
  tab = open_project(Project { ..sky, trims_last_sheet: true })
  drop_on_list(tab, "atlas.json", exported_json(tab))
  expect (tab.value("Sheet width"), tab.value("Sheet height")) == ("2048", "2048")
  paste_list(tab, "{sky.list}\ndoor 300x300")
  expect exported_frames(tab)
    == ["sky,1,0,0,2048,2048,false,0", "icon,2,0,0,68,172,false,0", "door,2,0,172,300,300,false,0"]
  expect tab.texts(css(".counts .unchanged")) == ["2 unchanged"]
  expect trimmed_size(tab) == "Sheet 2 is trimmed to 512×512"
}

test "a trimmed sheet holds a kept sprite where it was, until it's released" {
  set_time_limit(120s)
  tab = open_project(trimmed("a 20x40"))
  drop_on_list(tab, "atlas.json", export_of(["a,1,100,10,20,40,false,0"], width: 256, height: 256))
  expect trimmed_size(tab) == "Sheet 1 is trimmed to 128×64"
  expect tab.texts(css(".counts .unchanged")) == ["1 unchanged"]
  tab.type("Step", "1")
  tab.click("Release")
  expect exported_frames(tab) == ["a,1,0,0,20,40,false,0"]
  expect trimmed_size(tab) == "Sheet 1 is trimmed to 32×64"
}

test "on a laptop the bar stays one line, so the sheet doesn't jump as the counts grow" {
  set_time_limit(180s)
  rows = frames_of(Project { ..square, list: "a 2x2 x120" })
    + List.filled_by(257, i => "b_{i + 1},1,{60 + i % 20},{60 + i / 20},1,1,false,0")
  tab = open_project(loaded(rows.map(row => row[..]), "a 2x2 x120\nb 1x1 x257"))

  // This is 1,280 pixels less a scroll bar.
  tab.resize(1263, 800)
  (bar, sheet) = (tab.bounding_box(css(".build-bar")), tab.bounding_box(css("#drawing")))
  expect bar.height < 2.0 * tab.bounding_box("Use this packing").height
  tab.click("Keep coordinates")
  expect tab.texts(css(".counts li"))[3..] == ["257 moved", "120 unchanged"]
  expect tab.bounding_box(css(".build-bar")) == bar and tab.bounding_box(css("#drawing")) == sheet

  counts = tab.bounding_box(css(".counts"))
  paste_list(tab, "a 3x3 x120\nc 1x1 x880")
  expect tab.texts(css(".counts li"))[..3] == ["880 new", "257 removed", "120 resized"]
  expect tab.bounding_box(css(".build-bar")) == bar and tab.bounding_box(css(".counts")) == counts
  paste_list(tab, "c 1x1 x1000")
  expect tab.texts(css(".counts li"))[0] == "1,000 new"
  expect tab.bounding_box(css(".build-bar")) == bar and tab.bounding_box(css(".counts")) == counts
}
