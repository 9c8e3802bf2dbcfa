// What the tests of reading the list share.
import ./sprite_list { read_list }
import ../sprite { Defaults, Sprite }

pub fn sprites_in(text: Str) -> List<Sprite> {
  reading = read_list(text, Defaults {})
  expect reading.problems == []
  reading.sprites
}

pub fn problem_with(line: Str) -> Text {
  reading = read_list(line, Defaults {})
  expect reading.sprites == []
  reading.problems[0].message
}

// A slash separates lines. This lists the sprites, and then the lines that were skipped.
pub fn outcome(list: Str) -> Text {
  reading = read_list(list.replace(" / ", "\n"), Defaults {})
  sprites = reading.sprites.map(sprite => {
    padding = if sprite.padding > 0 { " pad {sprite.padding}" } else { "" }
    "{sprite.name} {sprite.width}x{sprite.height}{padding}{if sprite.may_rotate { " rotate" } else { "" }}"
  })

  (sprites + reading.problems.map(problem => "skip {problem.line}")).join("; ")
}

pub fn messages(list: Str) -> List<Text> {
  read_list(list, Defaults {}).problems.map(problem => problem.message)
}

// All that a row's rotation cell may say.
pub table RotationCell | text: Str | meaning: Bool? {
  empty                | ""        | none
  one                  | "1"       | true
  zero                 | "0"       | false
  yes                  | "yes"     | true
  no                   | "No"      | false
  upper_true           | "TRUE"    | true
  upper_false          | "FALSE"   | false
  rotate               | "rotate"  | true
  fixed                | "fixed"   | false
}
