import ./drawn_plans { Shape, drawn_plan }
import ./exporting { to_json }
import ./helpers { export_of }
import ./scoring { Rule }

fn refusal_of(text: Str) -> Text {
  _ = read_build(text) catch refusal { return refusal.reason }
  "It loads."
}

const a = "a,1,1,1,10,10,false,1"
const b = "b,1,13,1,10,10,false,1"

test "frames whose padding only touches are read, in the file's order" {
  build = read_build(export_of(["c,2,1,1,10,10,true,1", a, b], height: 12))
  expect (build.sheet_width, build.sheet_height, build.sheet_count()) == (100, 12, 2)
  expect build.frames.map(frame => frame.name) == ["c", "a", "b"]
}

test "a file is refused if it overlaps, skips a sheet or repeats a name" {
  for second in ["b,1,12,1,10,10,false,1", "b,1,1,12,10,10,false,1"] {
    expect refusal_of(export_of([a, second])) == "With their padding, a and b overlap."
    expect refusal_of(export_of([second, a])) == "With their padding, b and a overlap."
  }

  expect refusal_of(export_of([a, "b,3,13,1,10,10,false,1"])) == "It skips sheet 2."
  expect refusal_of(export_of(["b,2,13,1,10,10,false,1"])) == "It skips sheet 1."
  expect refusal_of(export_of([a, "a,1,13,1,10,10,false,1"])) == "It repeats the name a."
  expect refusal_of(export_of([a, "a,2,1,1,10,10,false,1"])) == "It repeats the name a."
}

test "a file is refused if a frame's padding crosses any edge" {
  expect refusal_of(export_of(["a,1,89,89,10,10,false,1"])) == "It loads."
  expect refusal_of(export_of(["a,1,{each("0,1", "1,0", "90,1", "1,90")},10,10,false,1"]))
    == "With its padding, a crosses an edge of the sheet."
}

test "a file is refused if it isn't an export, or a number is out of range" {
  huge = Int.max_value()
  text = each(
    "",
    "\{}",
    "[]",
    "null",
    "a 4x4",
    `{"sheet_width":100,"sheet_height":100}`,
    `{"sheet_width":100,"sheet_height":100,"frames":null}`,
    export_of([a]).replace(`,"rotated":false`, ""),
    export_of([a]).replace("]}", ""),
    export_of([a], width: 16_385),
    export_of([], height: 0),
    export_of(["a,0,1,1,10,10,false,1"]),
    export_of(["a,1,-1,1,10,10,false,0"]),
    export_of(["a,1,1.5,1,10,10,false,1"]),
    export_of(["a,1,1,1,0,10,false,1"]),
    export_of(["a,1,1,1,10,10,1,1"]),
    export_of(["a,1,1,1,10,10,false,-1"]),
    export_of(["a,1,{huge},1,{huge},10,false,{huge}"]),
  )
  expect refusal_of(text).starts_with("It isn't a JSON export within this page's limits (")
}

expect refusal_of(export_of(["a,{Int.max_value()},1,1,10,10,false,1"])).starts_with("It skips")

test "a file may have 1,000 frames, and no more" {
  rows = List.filled_by(1001, at => "s{at},{at + 1},0,0,1,1,false,0")
  expect read_build(export_of(rows[..1000].map(row => row[..]))).sheet_count() == 1000
  expect refusal_of(export_of(rows.map(row => row[..])))
    == "It has 1,001 frames, and the limit is 1,000."
}

test "only the sheet's size and the frames are read" {
  text = export_of([a]).replace(`"frames"`, `"total":7,"sheets":"none","changes":[1],"frames"`)
  expect read_build(text) == read_build(export_of([a]))
}

test "a saved build is held to the same rules" {
  expect json.try_decode<Build>(export_of([a, b])) == read_build(export_of([a, b]))
  expect json.try_decode<Build>(export_of([a, "b,1,12,1,10,10,false,1"])) is none
}

test "any packing's export loads, and is the same build as the packing itself" (
  shapes: [Shape; 12],
  rule: Rule,
) {
  atlas = drawn_plan(shapes, rule).pack()
  expect read_build(to_json(atlas, [], [], none, trims: false)) == Build.of(atlas)
  expect Build.of(atlas).sheet_count() == atlas.sheet_count()
}
