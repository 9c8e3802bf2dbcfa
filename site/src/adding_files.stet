// Files that are dropped on the list, or chosen by a button.
import widgets/toasts
import ./build { read_build }
import ./edits
import ./png_size { png_line }

// This is many times the size of the longest list that can be packed.
const max_list_bytes = 500_000

// This is enough of a file to give a PNG's size, or to tell JSON from a list.
const start_bytes = 64

// A tab isn't trimmed, since it may mark an empty cell.
const margins = ascii_set(" \r\n")

// What a file that's added to the list turns out to be. An export has no text if it can't be read.
type Kind = sprites(lines: Text) | export(text: Text?) | unusable

type Job = add(List<File>) | load(List<File>)

// Adds a line to the list for each PNG, and the lines of each text file. An export becomes the last
// build, and any other file is named in a notice.
pub fn add_to_list(files: List<File>) { in_turn(:add(files)) }

// Takes each file for an export, whatever it's called or holds.
pub fn load_exports(files: List<File>) { in_turn(:load(files)) }

// Both jobs can set the last build, so they share a queue, and the one that was asked for last
// wins.
action in_turn(job: Job) {
  queue if running

  match job {
    :add(files) => await add(files)
    :load(files) => for file in files { load_build(Files.name(file), await Files.read_text(file)) }
  }
}

fn add(files: List<File>) {
  var added = List<Text>(), unread = List<Text>()
  for file in files {
    match await kind_of(file) {
      :sprites(lines) => added.push(lines.trim_chars(margins))
      :export(text) => load_build(Files.name(file), text)
      :unusable => unread.push(Files.name(file))
    }
  }

  if not added.is_empty() { edits.append_lines(added.join("\n")) }
  if not unread.is_empty() {
    toasts.show("Only PNGs and text lists can be added, and not {unread.join(", ")}.", kind: :error)
  }
}

fn kind_of(file: File) -> Kind {
  name = Files.name(file)
  is_named_json = has_extension(name, ".json")

  // A file that can't be read has no start, and below it has no text either.
  start = (await Files.read_bytes(Files.slice(file, 0, start_bytes))) else []
  if not is_named_json and png_line(name, start) is some(line) { return :sprites(line) }
  if has_extension(name, ".png") { return :unusable }

  is_export = is_named_json or begins_as_json(start)
  if not is_export and Files.size(file) > max_list_bytes { return :unusable }
  match await Files.read_text(file) {
    some(text) if text.is_blank() => :unusable
    text if is_export => :export(text)
    // A lone CR ends no line of a list, so a whole file could pass for one comment or heading.
    some(text) => :sprites(text.replace("\r\n", "\n").replace("\r", "\n"))
    none => :unusable
  }
}

fn has_extension(name: Str, extension: Str) -> Bool { name.lower_ascii().ends_with(extension) }

// A list may begin with a brace, as `{hero} 4x4` does, but not with a brace and a quote.
fn begins_as_json(start: [u8]) -> Bool {
  start.filter(byte => not byte.is_space()) is ['{', '"' | '}', ..]
}

fn load_build(name: Str, contents: Text?) {
  text = contents else return refuse(name, "It can't be read as text.")
  build = read_build(text) catch refusal { return refuse(name, refusal.reason) }
  edits.set_last_build(build)
  toasts.show("{name} is now the last build.", kind: :success)
}

fn refuse(name: Str, reason: Str) {
  toasts.show("{name} can't be the last build. {reason}", kind: :error, duration: 15s)
}
