import ./build { read_build }
import ./drawn_builds { Entry, History, drawn_history }
import ./drawn_plans { sheet_height, sheet_width }
import ./helpers { export_of, rect_at }
import ./pixel_model { painted }
import ./reading/sprite_list { read_list }
import ./sprite { Defaults }

fn kept_from(rows: [Str], list: Str) -> Keeping {
  keep(read_build(export_of(rows)), [], 100, 100, read_list(list, Defaults {}).sprites)
}

fn steps_of(keeping: Keeping) -> List<Text> {
  keeping.atlas.placements.map(placed => "{placed.sprite.name} on {placed.spot.sheet + 1}")
}

test "sprites are kept sheet by sheet, and the first with no room opens its sheet" {
  rows = [
    "small,2,0,0,5,5,false,0", "wide,2,0,10,100,20,false,0", "b,1,60,0,9,90,false,0",
    "wider,2,0,30,100,30,false,0", "a,1,7,7,9,9,false,0",
  ]
  keeping = kept_from(rows, "z 1x1\nwider 100x30\nwide 100x20\na 9x9\nb 9x90\nsmall 5x5\ny 2x2")
  expect steps_of(keeping) == ["b on 1", "a on 1", "wide on 2", "small on 2", "wider on 2"]
  expect keeping.others.map(sprite => sprite.name) == ["z", "y"] and keeping.given_up.is_empty()
}

test "a sheet is given up if its sprite has room when rotated, and only if it may rotate" {
  rows = ["a,1,0,0,100,60,false,0", "b,2,0,0,40,100,false,0"]
  expect kept_from(rows, "a 100x60\nb 40x100").given_up.is_empty()
  expect kept_from(rows, "a 100x60\nb 40x100 rotate").given_up == [2]
}

test "the first sheet is given up if nothing on it can stay" {
  keeping = kept_from(["a,1,0,0,9,9,false,0", "b,2,5,6,9,9,false,0"], "a 9x8\nb 9x9")
  expect steps_of(keeping) == ["b on 1"] and keeping.given_up == [1]
}

test "a square whose frame is rotated stays rotated" {
  expect kept_from(["a,1,5,6,9,9,true,0"], "a 9x9 rotate").atlas.placements[0].spot.is_rotated
  expect kept_from(["a,1,5,6,9,9,true,0"], "a 9x9").atlas.placements.is_empty()
}

// A slow model of README.md's rules for keeping sprites, which finds room by painting pixels.
fn model_kept(history: History) -> List<Placement> {
  var kept = List<Placement>()
  for old_sheet in 1..=3 {
    pixels = painted(kept)
    var staying = List<Placement>(), is_open = false
    for frame in history.build.frames {
      sprite = history.sprites.first_where(sprite => sprite.name == frame.name) else continue
      OldFrame { x, y, width, height, padding, rotated, .. } = frame
      box = rect_at(x - padding, y - padding, width + 2 * padding, height + 2 * padding)
      size = if rotated { (sprite.height, sprite.width) } else { (sprite.width, sprite.height) }
      if frame.sheet != old_sheet or history.released.has(frame.name) { continue }
      if size != (width, height) or sprite.padding != padding { continue }
      if rotated and not sprite.may_rotate { continue }
      if box.right > sheet_width or box.bottom > sheet_height { continue }

      placed = Placement {
        sprite,
        spot: Spot { sheet: pixels.sheets, space: box, box, is_rotated: rotated },
      }

      var has_room = false
      for sheet in 0..pixels.sheets { has_room = has_room or pixels.has_gap(sheet, sprite) }
      if is_open or has_room { staying.push(placed) } else { staying.insert(0, placed) }
      is_open = is_open or not has_room
    }

    if is_open { kept.append(staying) }
  }

  kept
}

test "the kept steps are those that the pixels give, and the other sprites stay as listed" (
  entries: [Entry; 24],
) {
  history = drawn_history(entries)
  keeping = keep(history.build, history.released, sheet_width, sheet_height, history.sprites)
  kept = model_kept(history)
  expect keeping.atlas.placements == kept
  expect keeping.others
    == history.sprites.filter(sprite => kept.all(placed => placed.sprite != sprite))
}
