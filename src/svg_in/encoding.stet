// Tells an SVG from a typed design, and decodes it.

// Returns the text if its first character, after any byte order mark and white space, is `<`.
pub fn svg_text(bytes: [u8]) -> Text? {
  text = try decode(bytes)
  if text.trim_prefix("\u{feff}").trim_start().starts_with("<") { text } else { none }
}

fn decode(bytes: [u8]) -> Text? {
  if bytes.utf8() is some(text) { return text }
  if bytes.size % 2 == 0 and bytes is [0xff, 0xfe, ..] | [0xfe, 0xff, ..] {
    units =
      bytes.chunks(2).filter_map(pair => if bytes[0] == 0xff { pair.le16(0) } else { pair.be16(0) })
    return Text.from_utf16(units)
  }

  (declaration, _) = (try bytes.trim_start().strip_prefix("<?xml")).cut('>')
  if declaration.lower_ascii().contains("iso-8859-1") { Text.from_latin1(bytes) } else { none }
}
