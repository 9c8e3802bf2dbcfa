// Reads a whole list, and keeps its accounts: which sprites it gives, and which lines are left out.
// What each line holds is decided in list_line.stet.
import ./cell_values { BadLine }
import ./heading { Heading, unrecognized_message }
import ./list_line { Entry, entry_in }
import ../sprite { Defaults, Sprite, max_sprites }

// Lines count from 1. A line with a problem adds no sprites.
pub data Problem { key line: Size, message: Text }

pub data Reading { sprites: List<Sprite>, problems: List<Problem>, ignored_columns: List<Text> }

pub fn read_list(text: Str, defaults: Defaults) -> Reading {
  // Each line gives its sprites, is reported once, or is a blank, a comment or a heading.
  spec lines = text.lines()
  claim result.sprites == sprites_before(lines, lines.size, defaults)
  claim result.problems.map(problem => problem.line - 1)
    == range_list(0, lines.size).filter(index => is_refused(lines, index, defaults))
  claim result.sprites.all_distinct(sprite => sprite.name) and result.sprites.size <= 1000

  var by_name = Map<Text, Sprite>(), problems = List<Problem>()
  var heading: Heading? = none, ignored = Set<Text>()
  for index, line in text.lines() {
    invariant heading == heading_above(lines, index, defaults)
    invariant by_name.values() == sprites_before(lines, index, defaults)
    invariant by_name.size <= max_sprites and every name, sprite in by_name { sprite.name == name }
    invariant problems.map(problem => problem.line - 1)
      == range_list(0, index).filter(earlier => is_refused(lines, earlier, defaults))

    entry = entry_in(line, index + 1, heading, defaults) else continue
    match entry {
      :heading(next) => {
        match next {
          :usable(titles) => for title in titles.ignored { ignored.add(title) }
          :faulty(_, message) => problems.push(Problem { line: index + 1, message })
          :unrecognized => problems.push(Problem { line: index + 1, message: unrecognized_message })
        }

        heading = next
      }
      :sprites(sprites) => add_all(edit by_name, sprites) catch bad {
        problems.push(Problem { line: index + 1, message: bad.message })
      }
      :unreadable(message) => problems.push(Problem { line: index + 1, message })
    }
  }

  Reading { sprites: by_name.values(), problems, ignored_columns: ignored.keys() }
}

spec fn heading_above(lines: [Str], index: Int, defaults: Defaults) -> Heading? {
  require 0 <= index <= lines.size

  if index == 0 { return none }
  above = heading_above(lines, index - 1, defaults)
  if entry_in(lines[index - 1], index, above, defaults) is some(:heading(next)) {
    next
  } else {
    above
  }
}

spec fn entry_at(lines: [Str], index: Int, defaults: Defaults) -> Entry? {
  require 0 <= index < lines.size

  entry_in(lines[index], index + 1, heading_above(lines, index, defaults), defaults)
}

// A line gives either all of its sprites or none.
spec fn sprites_before(lines: [Str], index: Int, defaults: Defaults) -> [Sprite] {
  require 0 <= index <= lines.size

  if index == 0 { return [] }
  earlier = sprites_before(lines, index - 1, defaults)
  match entry_at(lines, index - 1, defaults) {
    some(:sprites(more)) if is_allowed(earlier + more) => earlier + more
    else => earlier
  }
}

// The owner's limit is written out, so that a slip in max_sprites can't change the claims too.
spec fn is_allowed(sprites: [Sprite]) -> Bool {
  sprites.size <= 1000 and sprites.all_distinct(sprite => sprite.name)
}

spec fn is_refused(lines: [Str], index: Int, defaults: Defaults) -> Bool {
  0 <= index < lines.size and match entry_at(lines, index, defaults) {
    none => false
    some(:heading(heading)) => heading is not :usable(_)
    some(:sprites(more)) => not is_allowed(sprites_before(lines, index, defaults) + more)
    some(:unreadable(_)) => true
  }
}

fn add_all(edit by_name: Map<Text, Sprite>, sprites: [Sprite]) {
  proved require every name, sprite in by_name { sprite.name == name }
  proved require sprites.all_distinct(sprite => sprite.name)
  claim every name, sprite in by_name { sprite.name == name }
  claim succeeds == is_allowed((old by_name).values() + sprites)
  claim if succeeds {
    by_name.values() == (old by_name).values() + sprites
  } else {
    identical(by_name, old by_name)
  }

  if by_name.size + sprites.size > max_sprites {
    fail BadLine { message: "A list can have at most {max_sprites.with_commas()} sprites." }
  }

  if sprites.first_where(sprite => by_name.has(sprite.name)) is some(repeated) {
    fail BadLine { message: "There's already a sprite called {repeated.name}." }
  }

  for sprite in sprites { by_name[sprite.name] = sprite }
}
