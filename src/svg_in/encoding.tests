test "an SVG starts with <, after any byte order mark and white space" {
  text = each("<svg/>", "\u{feff} \r\n\t<html")
  expect svg_text(text) == text
  expect svg_text(each("# <svg/>", "line 0,0 1,1", "")) is none
}

fn utf16(text: Str, is_big_endian: Bool) -> List<u8> {
  var bytes = List<u8>()
  for unit in text.to_utf16() {
    if is_big_endian { bytes.put_be16(unit) } else { bytes.put_le16(unit) }
  }

  bytes
}

test "an SVG can be UTF-16, but a typed design can't" {
  is_big_endian = each(false, true)
  text = "\u{feff}\n<svg id='é🏺'/>"
  expect svg_text(utf16(text, is_big_endian)) == text
  expect svg_text(utf16("\u{feff}line 0,0 1,1", is_big_endian)) is none
}

test "an SVG can be Latin-1, if it says so" {
  declaration = `<?xml version="1.0" encoding="ISO-8859-1"?>`
  svg = concat(["<svg id='", [u8(0xe9)], "'/>"])
  expect svg_text(concat([declaration, svg])) == "{declaration}<svg id='é'/>"
  expect svg_text(svg) is none
}
