import widgets/toasts
import ./build { read_build }
import ./edits
import ./png_size { header_size, png_line }
import ./project { Project }
import ./workbench

// This is many times the size of the longest list that can be packed.
const max_list_bytes = 500_000

// A tab isn't trimmed, since it may mark an empty cell.
const margins = ascii_set(" \r\n")

// Adds a line to the list for each PNG, and the lines of each text file. A JSON file becomes the
// last build, and any other file is named in a notice.
pub action add(files: List<File>, are_builds: Bool = false) {
  queue if running

  var added = List<Text>(), unread = List<Text>()
  for file in files {
    if are_builds or await is_json(file) {
      await load_build(file)
      continue
    }

    match await lines_for(file) {
      some(lines) => added.push(lines.trim_chars(margins))
      none => unread.push(Files.name(file))
    }
  }

  if not added.is_empty() { append_lines(added.join("\n")) }
  if not unread.is_empty() {
    toasts.show("Only PNGs and text lists can be added, and not {unread.join(", ")}.", kind: :error)
  }
}

fn has_extension(file: File, extension: Str) -> Bool {
  Files.name(file).lower_ascii().ends_with(extension)
}

// A blank file isn't JSON, whatever its name. A list may begin with a brace, as `{hero} 4x4` does,
// but not with a brace and a quote.
fn is_json(file: File) -> Bool {
  if has_extension(file, ".png") { return false }
  if has_extension(file, ".json") { return (await Files.read_text(file))?.is_blank() != true }
  start = await Files.read_bytes(Files.slice(file, 0, 64)) else return false
  start.filter(byte => not byte.is_space()) is ['{', '"' | '}', ..]
}

fn load_build(file: File) {
  text = await Files.read_text(file) else return refuse(file, "It can't be read as text.")
  build = read_build(text) catch refusal { return refuse(file, refusal.reason) }
  edits.repack(workbench.project.starting_from(build))
  toasts.show("{Files.name(file)} is now the last build.", kind: :success)
}

fn refuse(file: File, reason: Str) {
  toasts.show("{Files.name(file)} can't be the last build. {reason}", kind: :error, duration: 15s)
}

fn lines_for(file: File) -> Text? {
  header = try await Files.read_bytes(Files.slice(file, 0, header_size))
  if png_line(Files.name(file), header) is some(line) { return line }
  if has_extension(file, ".png") or Files.size(file) > max_list_bytes { return none }
  text = try await Files.read_text(file)
  if text.is_blank() { return none }

  // A lone CR ends no line of a list, so a whole file could pass for one comment or heading.
  text.replace("\r\n", "\n").replace("\r", "\n")
}

fn append_lines(lines: Str) {
  list = workbench.project.list
  separator = if list.is_empty() or list.ends_with("\n") { "" } else { "\n" }
  edits.repack(Project { ..workbench.project, list: "{list}{separator}{lines}" })
}
