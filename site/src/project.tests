// Follows a pasted list all the way to the rows of coordinates.csv.
import ./exporting { frames_csv }
import ./helpers { plan_of }

fn exported(list: Str, defaults: Defaults = Defaults {}) -> List<Text> {
  project = Project { list, sheet_width: 100, sheet_height: 100, defaults }
  text = frames_csv(plan_of(project).pack())
  text.lines()[1..].map(row => "{row}")
}

test "a row can forbid rotation after a size in one piece" {
  expect exported("hero,64x90,,0\nsword,80x20,,0", defaults: Defaults { may_rotate: true })
    == ["hero,1,0,0,64,90,false,0", "sword,2,0,0,80,20,false,0"]
}

test "a heading may put the rotation before the padding" {
  expect exported("name,width,height,rotate,padding\nhero,64,90,0,1\nsword,80,20,0,1")
    == ["hero,1,1,1,64,90,false,1", "sword,2,1,1,80,20,false,1"]
}

test "a rotation column isn't taken for the padding" {
  list = "name,width,height,rotate\nhero,64,90,0\nsword,80,20,".replace(",", each(",", "\t"))
  expect exported("{list}1", defaults: Defaults { padding: 2 })
    == ["hero,1,2,2,64,90,false,2", "sword,1,70,2,20,80,true,2"]
  expect exported("{list}0", defaults: Defaults { may_rotate: true })
    == ["hero,1,0,0,64,90,false,0", "sword,2,0,0,80,20,false,0"]
}

test "a count isn't taken for the padding" {
  expect exported("name,width,height,count\nhero,64,80,8") == ["hero,1,0,0,64,80,false,0"]
}

test "under a heading, a name may come later and be all digits" {
  expect exported("Height,Width,Name,Bytes\n90,64,1001,8") == ["1001,1,0,0,64,90,false,0"]
}

test "a rotation of 2 is refused, and an empty one takes the default" {
  list = "name,width,height,rotate\na,4,4,2\nb,4,4,"
  expect exported(list, defaults: Defaults { padding: 3 }) == ["b,1,3,3,4,4,false,3"]
  expect Project { list }.reading().problems.map(problem => problem.line) == [2]
}
