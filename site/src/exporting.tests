import ./helpers { plan_of, yard }
import ./project { Project }

test "coordinates are inside the padding, and a rotated sprite's sides are swapped" {
  expect frames_csv(plan_of(yard).pack()).lines() == [
    "name,sheet,x,y,width,height,rotated,padding",
    "wall,1,0,0,60,30,false,0",
    "crate,1,62,2,34,36,false,2",
    "bridge,2,1,1,88,42,false,1",
    "coin,1,0,40,10,38,true,0",
  ]
}

test "the waste is split into padding and empty space, for each sheet and in all" {
  expect waste_csv(plan_of(yard).pack()).lines() == [
    "sheet,sprites,sprite_area,padding_area,empty_area,wasted_area",
    "1,3,3404,296,4300,4596",
    "2,1,3696,264,4040,4304",
    "total,4,7100,560,8340,8900",
  ]
}

test "the JSON has the coordinates, the waste, and whatever was left out" {
  project = Project { ..yard, list: "a\\b 10x90 pad 1 rotate\noops\nsky 200x1" }
  plan = plan_of(project)
  usage = `{"sprites":1,"sprite_area":900,"padding_area":204,"empty_area":6896,"wasted_area":7100}`
  frame = `{"name":"a\\b","sheet":1,"x":1,"y":1,"width":90,"height":10,"rotated":true,"padding":1}`
  expect to_json(plan.pack(), plan.too_large(), project.reading().problems) == json.pretty(
    `{"sheet_width":100,"sheet_height":80,"total":`
      + usage
      + `,"sheets":[`
      + usage
      + `],"too_large":["sky"],"skipped_lines":[2],"frames":[`
      + frame
      + "]}"
  )
}
