// Follows a pasted list all the way to the rows of coordinates.csv.
import ./exporting { frames_csv }
import ./helpers { plan_of }

fn exported(list: Str, defaults: Defaults = Defaults {}) -> List<Text> {
  project = Project { list, sheet_width: 100, sheet_height: 100, defaults }
  text = frames_csv(plan_of(project).pack())
  text.lines()[1..].map(row => "{row}")
}

test "a row can forbid rotation after a size in one piece" {
  expect exported("hero,64x90,,0\nsword,80x20,,0", defaults: Defaults { may_rotate: true })
    == ["hero,1,0,0,64,90,false,0", "sword,2,0,0,80,20,false,0"]
}
