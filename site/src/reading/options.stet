// The words that may follow a size, such as "pad 2 rotate x4".
import ./cell_values { BadLine, number_in, padding_of, permission_named }
import ./cells { is_number, is_whole_number, plain_spelling }
import ../sprite { Padding, max_sprites }

pub data Options { padding: Padding? = none, may_rotate: Bool? = none, copies: Int? = none }

// `by_cell` has each cell's words, since "rotate, 2" has a padding and "rotate 2" is refused.
pub fn read_options(by_cell: [List<Text>]) -> Options {
  claim if succeeds and result.copies is some(copies) { copies >= 1 }

  for cell in by_cell { refuse_number_after_permission(cell) }

  words = by_cell.flat_map(cell => cell)
  var options = Options {}
  for at, word in words {
    // One cell may list several options, as in "rotate, x4".
    lower = plain_spelling(word.strip_suffix(",") else word)
    if lower == "pad" {
      if at + 1 == words.size or not is_whole_number(words[at + 1]) {
        fail BadLine { message: "Put a number after pad." }
      }
    } else if permission_named(lower) is some(may_rotate) {
      set_once(edit options.may_rotate, may_rotate, "rotation")
    } else if is_whole_number(word) {
      set_once(edit options.padding, padding_of(word), "padding")
    } else if lower.strip_prefix("x") is some(count) and is_whole_number(count) {
      copies = number_in(count)
      if not (1 <= copies <= max_sprites) {
        fail BadLine { message: "Ask for 1 to {max_sprites.with_commas()} copies." }
      }

      set_once(edit options.copies, copies, "number of copies")
    } else {
      fail BadLine { message: "“{word}” isn't an option. Try pad 2, rotate, fixed or x4." }
    }
  }

  options
}

// The 0 in "rotate 0" could be a padding, a refusal or an angle.
pub fn refuse_number_after_permission(words: [Text]) {
  if has_number_after_permission(words) {
    fail BadLine {
      message: "Write rotate or fixed alone, with no number after it. For a padding, write pad 2.",
    }
  }
}

pub fn has_number_after_permission(words: [Text]) -> Bool {
  for at in 1..words.size {
    if permission_named(words[at - 1].lower_ascii()) is not none and is_number(words[at]) {
      return true
    }
  }

  false
}

fn set_once<T>(edit option: T?, take value: T, what: Str) {
  if option is not none { fail BadLine { message: "The {what} is given twice." } }
  option = value
}
