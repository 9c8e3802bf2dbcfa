import ./helpers { plan_of, sky, yard }
import ./project { Project }
import ./rect { Side }

test "coordinates are inside the padding, and a rotated sprite's sides are swapped" {
  expect frames_csv(plan_of(yard).pack()).lines() == [
    "name,sheet,x,y,width,height,rotated,padding",
    "wall,1,0,0,60,30,false,0",
    "crate,1,62,2,34,36,false,2",
    "bridge,2,1,1,88,42,false,1",
    "coin,1,0,40,10,38,true,0",
  ]
}

test "the waste is split into padding and empty space, for each sheet and in all" {
  expect waste_csv(plan_of(yard).pack(), trims: false).lines() == [
    "sheet,sprites,sprite_area,padding_area,empty_area,wasted_area",
    "1,3,3404,296,4300,4596",
    "2,1,3696,264,4040,4304",
    "total,4,7100,560,8340,8900",
  ]
}

test "the JSON has the coordinates, the waste, and whatever was left out" {
  project = Project { ..yard, list: "a\\b 10x90 pad 1 rotate\noops\nsky 200x1" }
  plan = plan_of(project)
  usage = `{"sprites":1,"sprite_area":900,"padding_area":204,"empty_area":6896,"wasted_area":7100}`
  frame = `{"name":"a\\b","sheet":1,"x":1,"y":1,"width":90,"height":10,"rotated":true,"padding":1}`
  expect to_json(plan.pack(), plan.too_large(), project.reading().problems, none, trims: false)
    == json.pretty(
      `{"sheet_width":100,"sheet_height":80,"total":`
        + usage
        + `,"sheets":[`
        + usage
        + `],"too_large":["sky"],"skipped_lines":[2],"frames":[`
        + frame
        + "]}"
    )
}

test "trimming leaves what's cut off out of the waste, and gives each sheet's size" {
  atlas = plan_of(sky).pack()
  expect waste_csv(atlas, trims: true).lines() == [
    "sheet,sprites,sprite_area,padding_area,empty_area,wasted_area,width,height",
    "1,1,4194304,0,0,0,2048,2048",
    "2,1,11696,0,21072,21072,128,256",
    "total,2,4206000,0,21072,21072,,",
  ]
  expect waste_csv(atlas, trims: false).lines()[2] == "2,1,11696,0,4182608,4182608"
}

fn waste_of_one(size: Str, side: Side) -> Text {
  atlas = plan_of(Project { list: "a {size}", sheet_width: side, sheet_height: side }).pack()
  text = waste_csv(atlas, trims: true)
  text.lines()[1..].join(" ")
}

test "an only sheet is trimmed too, and its padding is still waste" {
  expect waste_of_one("64x32", 256) == "1,1,2048,0,0,0,64,32 total,1,2048,0,0,0,,"
  expect waste_of_one("70x20", 100) == "1,1,1400,0,1800,1800,100,32 total,1,1400,0,1800,1800,,"
  expect waste_of_one("4x2 pad 1", 100) == "1,1,8,16,8,24,8,4 total,1,8,16,8,24,,"
  expect waste_of_one("101x1", 100) == "total,0,0,0,0,0,,"
}

test "a trimmed JSON has each sheet's size, beside the size that was set" {
  report = json.parse(to_json(plan_of(sky).pack(), [], [], none, trims: true))
  expect (report.at("sheet_width").int(), report.at("sheet_height").int()) == (2048, 2048)
  expect report.at("sheets").json()
    == `[{"sprites":1,"sprite_area":4194304,"padding_area":0,"empty_area":0,"wasted_area":0,`
      + `"width":2048,"height":2048},`
      + `{"sprites":1,"sprite_area":11696,"padding_area":0,"empty_area":21072,"wasted_area":21072,`
      + `"width":128,"height":256}]`
  expect report.at("total").json()
    == `{"sprites":2,"sprite_area":4206000,"padding_area":0,"empty_area":21072,"wasted_area":21072}`
}
