import ./drawn_builds { Entry, drawn_history }
import ./drawn_plans { sheet_height, sheet_width }
import ./helpers { changed_from, loaded, plan_of, square }
import ./ordering { Order }
import ./project { LastBuild, Project }

fn changes_in(project: Project) -> Text {
  last = project.last_build else panic("it has a last build")
  differences = compare(last.build, plan_of(project).pack())
  differences.map(one => "{one.name} {one.change.name}").join(", ")
}

test "a sprite is moved if it can't stay, and resized if its size or padding differs" {
  project = loaded(["a,1,32,12,20,40,true,2"], "a 40x20 pad 2 rotate")
  expect changes_in(Project { ..project, sheet_width: each(100, 54) }) == "a unchanged"
  expect changes_in(Project { ..project, sheet_width: 53 }) == "a moved"
  expect changes_in(Project { ..project, list: "a 40x20 pad 2 fixed" }) == "a moved"
  expect changes_in(Project { ..project, list: "a 40x20 pad 1 rotate" }) == "a resized"
  expect changes_in(Project { ..project, list: "a 20x40 pad 2 rotate" }) == "a resized"
}

test "a change of rotation alone is a move" {
  expect changes_in(loaded(["a,1,0,0,9,9,true,0"], "a 9x9")) == "a moved"
}

test "the sprites of a sheet that's given up are moved, and those of one that stays aren't" {
  expect changes_in(changed_from("a 100x60\nb 100x40\nc 30x30", "a 100x60\nc 30x30"))
    == "a unchanged, c moved, b removed"
  expect changes_in(
    changed_from(
      "a 100x60\nb 100x40\nc 30x30\nd 70x80",
      "a 100x60\nc 30x30\nd 70x80\ne 20x20",
      settings: Project { ..square, order: :listed },
    )
  ) == "a unchanged, d unchanged, c unchanged, e new, b removed"
}

test "a sprite that's now too large or unreadable is removed, and a later sheet's sprite is moved" {
  after = "a 100x100\nb {each("101x100", "100xoops")}\nc 100x90\nnever_packed 200x1"
  expect changes_in(changed_from("a 100x100\nb 100x100\nc 100x90", after))
    == "a unchanged, c moved, b removed"
}

test "removed names are in the file's order, even if its sheets aren't" {
  rows = ["m,2,0,0,9,9,false,0", "z,1,0,0,9,9,false,0", "a,2,9,0,9,9,false,0"]
  expect changes_in(loaded(rows, "")) == "m removed, z removed, a removed"
}

test "each name has the one change that its two frames show, whatever the switch" (
  entries: [Entry; 20],
  order: Order,
  keeps_coordinates: Bool,
) {
  history = drawn_history(entries)
  last_build = LastBuild { build: history.build, keeps_coordinates, released: history.released }
  atlas = Project { sheet_width, sheet_height, order, last_build }.plan(history.sprites).pack()
  differences = compare(history.build, atlas)
  for at in 0..entries.size {
    name = "old{at}"
    then = history.build.frames.first_where(frame => frame.name == name)
    now = atlas.placements.map(frame_of).first_where(frame => frame.name == name)
    expected: List<Change> = match (then, now) {
      (none, none) => []
      (none, some(_)) => [:new]
      (some(_), none) => [:removed]
      (some(a), some(b)) => {
        sides = if a.rotated == b.rotated { (b.width, b.height) } else { (b.height, b.width) }
        if a.width != sides.0 or a.height != sides.1 or a.padding != b.padding {
          [:resized]
        } else if a.sheet != b.sheet or a.x != b.x or a.y != b.y or a.rotated != b.rotated {
          [:moved]
        } else {
          [:unchanged]
        }
      }
    }

    expect differences.filter(one => one.name == name).map(one => one.change) == expected
  }
}
