import test_tabs { css }
import ./helpers { export_of, on_square, png }
import ./page_helpers {
  draws, drop_on_list, exported_frames, headline, load_by_button, open_project, paste_list,
  saved_in,
}
import ./project { Project }

with test_tabs

test "dropped PNGs and lists are added as one change, and a damaged file is named" {
  tab = open_project(Project { list: "old 5x5" })
  tab.add_file("#1, icon 16x16.png", "image/png", png(300, 20))
  tab.add_file("more.csv", "text/csv", "name,width,height\ndoor,8,9\n".bytes)
  tab.add_file("cut.png", "image/png", png(1, 1)[..20])
  tab.drop_files(css(".list-editor"), ["#1, icon 16x16.png", "cut.png", "more.csv"])
  expect tab.value("Sprite list")
    == "old 5x5\n\"#1, icon 16x16\", 300x20\nname,width,height\ndoor,8,9"
  expect headline(tab) == "One sheet holds 3 sprites"
  expect tab.is_visible("Only PNGs and text lists can be added, and not cut.png.")
  tab.click("Undo")
  expect tab.value("Sprite list") == "old 5x5"
}

test "a PNG is exported under its own name" {
  tab = open_project(Project {})
  drop_on_list(tab, "key_c#.png", png(8, 9))
  expect exported_frames(tab) == ["key_c#,1,0,0,8,9,false,0"]
}

test "a dropped table keeps its empty first title, and a PNG below it keeps its size" {
  tab = open_project(Project {})
  tab.add_file("sizes.tsv", "text/plain", "\n\theight\twidth\r\ndoor\t9\t8\r\n".bytes)
  tab.add_file("1001.png", "image/png", png(300, 20))
  tab.drop_files(css(".list-editor"), ["sizes.tsv", "1001.png"])
  expect tab.count(css(".left-out")) == 0
  expect draws(tab, ".pixels", [(0, 0, 300, 20), (300, 0, 8, 9)])
}

// Excel still offers this line ending, as "CSV (Macintosh)".
test "a list whose lines end in a lone CR loses no sprite, whether dropped or pasted" {
  list = each("# Props\rdoor 8x9\rkey 3x2\r", "name,w,h,notes\rdoor,8,9,old\r\nkey,3,2,new")
  tab = open_project(Project {})
  if each(true, false) { drop_on_list(tab, "props.csv", list) } else { paste_list(tab, list) }

  expect headline(tab) == "One sheet holds 2 sprites" and tab.count(css(".left-out")) == 0
  expect tab.value("Sprite list").lines().size == 3
}

fn not_added(names: Str) -> Text { "Only PNGs and text lists can be added, and not {names}." }

test "a file that's empty, blank or a PNG only by name is named, and the others are added" {
  tab = open_project(Project {})
  tab.add_file("hero.png", "image/png", png(64, 96))
  tab.add_file("door.png", "image/png", [])
  tab.add_file("sky.PNG", "image/png", "sky 8x8".bytes)
  tab.add_file("notes.txt", "text/plain", " \n".bytes)
  tab.add_file("key.png", "image/png", png(16, 16))
  tab.drop_files(css(".list-editor"), ["hero.png", "door.png", "sky.PNG", "notes.txt", "key.png"])
  expect tab.value("Sprite list") == "hero, 64x96\nkey, 16x16"
  expect tab.is_visible(not_added("door.png, sky.PNG, notes.txt"))
}

test "an empty PNG by itself is named, and makes no step of Undo" {
  list = each("", "old 5x5")
  tab = open_project(Project { list })
  drop_on_list(tab, "door.png", "")
  expect tab.is_visible(not_added("door.png"))
  expect tab.value("Sprite list") == list and tab.is_disabled("Undo")
}

test "a blank .json is refused as a last build by the button, and isn't added by a drop" {
  tab = open_project(on_square(""))
  load_by_button(tab, "atlas.json", "")
  expect tab.texts(css(".toast"))[0]
    .starts_with("atlas.json can't be the last build. It isn't a JSON export")
  expect tab.is_disabled("Undo")
  drop_on_list(tab, "atlas.json", "")
  expect tab.is_visible(not_added("atlas.json")) and tab.is_disabled("Undo")
}

test "a list of 500,000 bytes is added, and a longer one is named" {
  tab = open_project(on_square(""))
  drop_on_list(tab, "big.txt", "a 4x4".pad_end(500_001))
  expect tab.value("Sprite list") == "" and tab.is_visible(not_added("big.txt"))
  tab.click(css(".toast button"))
  drop_on_list(tab, "big.txt", "a 4x4".pad_end(500_000))
  expect tab.value("Sprite list") == "a 4x4" and tab.count(css(".toast")) == 0
}

test "of several exports in one drop the last good one stays, and a list beside them is added" {
  tab = open_project(on_square("a 9x9"))
  tab.add_file("one.json", "", export_of(["a,1,5,6,9,9,false,0"]))
  tab.add_file("two.json", "", export_of(["a,1,20,30,9,9,false,0"], width: 64, height: 48))
  tab.add_file("bad.json", "", "\{}")
  tab.add_file("more.txt", "", "b 4x4")
  tab.drop_files(css(".list-editor"), ["one.json", "two.json", "bad.json", "more.txt"])
  expect tab.has_text(css(".toasts"), "bad.json can't be the last build.")
  expect (tab.value("Sheet width"), tab.value("Sheet height")) == ("64", "48")
  expect tab.value("Sprite list") == "a 9x9\nb 4x4"
  expect exported_frames(tab) == ["a,1,20,30,9,9,false,0", "b,1,0,39,4,4,false,0"]
}

type Content = picture | cut_picture | list | atlas | blank(Text)

fn bytes_of(content: Content) -> List<u8> {
  match content {
    :picture => png(8, 9)
    :cut_picture => png(8, 9)[..20]
    :list => "door 8x9".bytes
    :atlas => export_of([]).bytes
    :blank(text) => text.bytes
  }
}

type Fate = added | last_build | not_added | refused_as_build

table fate_of(extension: Str, content: Content) -> Fate {
  _                | :blank(_)    => :not_added
  ".png" or ".PnG" | :picture     => :added
  ".png" or ".PnG" | _            => :not_added
  _                | :atlas       => :last_build
  ".json"          | _            => :refused_as_build
  _                | :cut_picture => :not_added
  _                | _            => :added
}

test "every file gives a line that isn't blank, becomes the last build or is named in a notice" {
  set_time_limit(180s)
  extension = each(".png", ".PnG", ".txt", ".json", "")
  blanks: List<Text> = ["", " \r\n", "\t\n\t", "\u{feff}", "\u{a0}\u{200b}"]
  contents: List<Content> = [:picture, :cut_picture, :list, :atlas]
  tab = open_project(Project { list: "old 5x5" })
  before = saved_in(tab)
  for at, content in contents + blanks.map(text => Content.blank(text)) {
    name = "file{at}{extension}"
    drop_on_list(tab, name, bytes_of(content))
    fate = fate_of(extension, content)
    match fate {
      :added => expect headline(tab) == "One sheet holds 2 sprites"
      :last_build => expect saved_in(tab)?.last_build is not none
      :not_added => expect tab.is_visible(not_added(name))
      :refused_as_build => expect tab.has_text(css(".toasts"), "{name} can't be the last build.")
    }

    if fate is :added | :last_build { tab.click("Undo") }
    if fate is not :added { tab.click(css(".toast button")) }
    expect saved_in(tab) == before and tab.is_disabled("Undo")
  }
}
