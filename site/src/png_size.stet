// Turns a PNG file into a line of the sprite list. Its size is in its first few bytes.

const header_size = 24

const signature: [u8; 8] = [0x89, 'P', 'N', 'G', 0x0d, 0x0a, 0x1a, 0x0a]

// Returns none if the file isn't a PNG.
pub fn png_line(file_name: Str, header: [u8]) -> Text? {
  if header.size < header_size or not header.starts_with(signature) { return none }
  if not header[12..].starts_with("IHDR") { return none }

  // As a row of cells, the line reads back even if the name has numbers or a size in it.
  "{name_cell(file_name)}, {try header.be32(16)}x{try header.be32(20)}"
}

// Drops the extension. A name in a list can't have a quote, a tab or a line break.
fn name_cell(file_name: Str) -> Text {
  var name = file_name.cut_last('.').0.replace("\"", "")
  for special in ["\t", "\n", "\r"] { name = name.replace(special, "_") }
  if name.has(',') or name.has('#') { "\"{name}\"" } else { name }
}
