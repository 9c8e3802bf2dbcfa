import json
import test_tabs { css }
import ./helpers { changed_from, sky, trap, yard }
import ./page_helpers {
  exported_frames, exported_json, exported_waste, headline, open_project, trimmed_size,
}
import ./project { Project }

with test_tabs

test "an export has the whole packing with its pins, wherever the playhead is" {
  tab = open_project(trap)
  tab.type("Step", "2")
  tab.click("Use spot 2")
  tab.click("Export")
  expect tab.is_visible("Export 4 sprites on 1 sheet") and tab.count(css("dialog .alert")) == 0
  expect tab.is_visible("Download atlas.json")
  tab.click("Close")
  expect exported_frames(tab) == [
    "wall,1,0,0,60,50,false,0",
    "peg,1,60,0,20,25,false,0",
    "floor,1,0,50,100,30,false,0",
    "dot,1,80,0,5,5,false,0",
  ]
  expect exported_waste(tab) == ["1,4,6525,0,1475,1475", "total,4,6525,0,1475,1475"]
  expect tab.downloads().map(file => file.name) == ["coordinates.csv", "waste.csv"]
}

test "an export that leaves something out says so, on the page and in the JSON" {
  tab = open_project(Project { ..yard, list: "a 5x5\nsky 200x1\noops" })
  tab.click("Export")
  expect tab.is_visible("This export is incomplete: 1 sprite too large, 1 line skipped.")
  tab.click("Close")
  text = exported_json(tab)
  report = json.parse(text)
  expect report.at("too_large").decode<List<Text>>() == ["sky"]
  expect report.at("skipped_lines").decode<List<Int>>() == [3]
}

test "a refused heading and its rows count as skipped, but an ignored column doesn't" {
  list = "name,width,height,w\na,1,2,3\nb 4x4\nname,w,h,Bytes\nc,4,4,8"
  tab = open_project(Project { ..yard, list })
  tab.click("Export")
  expect tab.is_visible("This export is incomplete: 2 lines skipped.")
  tab.click("Close")
  text = exported_json(tab)
  expect json.parse(text).at("skipped_lines").decode<List<Int>>() == [1, 2]
}

test "there's nothing to export from an empty list" {
  expect open_project(Project {}).is_disabled("Export")
}

test "the JSON lists the changes since the last build, in step order" {
  tab = open_project(
    changed_from(
      "gone 9x9\nwall 50x100\nstep 8x8\nlost 10x10",
      "dot 2x2\nstep 8x8\nwall 50x99\nbox 30x30",
    )
  )
  text = exported_json(tab)
  expect json.parse(text).at("changes").json()
    == `{"new":["box","dot"],"removed":["lost","gone"],"resized":["wall"],"moved":[]}`
}

test "the exports have the sheets' sizes only while the last one is trimmed" {
  set_time_limit(120s)
  tab = open_project(sky)
  expect not exported_json(tab).contains("\"width\": 128") and trimmed_size(tab) == ""
  expect exported_waste(tab)[1] == "2,1,11696,0,4182608,4182608"
  tab.click("Trim the last sheet")
  expect headline(tab) == "icon forced sheet 2"
  expect trimmed_size(tab) == "Sheet 2 is trimmed to 128×256"
  expect exported_json(tab).contains("\"width\": 128")
  expect exported_waste(tab)[1] == "2,1,11696,0,21072,21072,128,256"
}
