// Splits XML into its tags, and checks the syntax of each, and of what's between them.
import scan { Scanner }

pub table Fault      | message: Str {
  cut_short          | "the file ends too soon"
  bad_character      | "a character isn't allowed"
  bad_name           | "a name is missing or malformed"
  bad_tag            | "a tag is malformed"
  bad_attribute      | "an attribute is malformed"
  repeated_attribute | "an attribute is given twice"
  bad_reference      | "an & doesn't start a known entity or character"
  bad_markup         | "a comment, a declaration or text is malformed"
  unknown_prefix     | "a prefix has no namespace"
  wrong_end_tag      | "an end tag doesn't match the element that's open"
  misplaced          | "something is out of place"
}

// A name has any prefix still on it.
pub data Tag { name: Text, attributes: Map<Text, Text>, is_empty: Bool }

pub type Token =
  | start(Tag)
  | end(name: Text)
  | text         // that's more than white space
  | declaration  // <?xml … ?> or a DOCTYPE
  | ignored      // white space, a comment or an instruction

const spaces = ascii_set(" \t\n")

// Lines have to end with LF alone.
pub fn next(edit input: Scanner) -> Token {
  start = input.offset()
  token = read_token(edit input)
  for character in input.text_since(start).chars {
    if not is_allowed(character) { fail Fault.bad_character }
  }

  token
}

fn is_allowed(character: Char) -> Bool {
  character is '\t' | '\n' | '\r' or (character >= ' ' and character is not '\u{fffe}' | '\u{ffff}')
}

fn read_token(edit input: Scanner) -> Token {
  if input.eat("<!--") {
    _ = eat_through(edit input, "--")
    return if input.eat(">") { :ignored } else { fail Fault.bad_markup }
  }

  if input.eat("<![CDATA[") {
    _ = eat_through(edit input, "]]>")
    return :text
  }

  if input.eat("<!DOCTYPE") {
    skip_doctype(edit input)
    return :declaration
  }

  if input.eat("<?") {
    target = eat_name(edit input)
    rest = eat_through(edit input, "?>")
    if rest.get(0) is some(first) and not spaces.has(first) { fail Fault.bad_markup }
    return if target == "xml" { :declaration } else { :ignored }
  }

  if input.eat("</") {
    name = eat_name(edit input)
    return if input.eat_token(">") { :end(name) } else { fail Fault.bad_tag }
  }

  if input.eat("<") { return :start(read_tag(edit input)) }
  text = input.eat_until('<')
  if text.contains("]]>") { fail Fault.bad_markup }
  _ = unescape(text)
  if text.is_blank() { :ignored } else { :text }
}

// Returns what comes before `end`.
fn eat_through(edit input: Scanner, end: Str) -> Text {
  before: Text = input.eat_until_text(end)
  if not input.eat(end) { fail Fault.cut_short }
  before
}

// Its own declarations are nested in it, and anything can be in their quotes and comments.
fn skip_doctype(edit input: Scanner) {
  var depth = 1
  while depth > 0 {
    match input.next() else fail Fault.cut_short {
      '"' => _ = eat_through(edit input, "\"")
      '\'' => _ = eat_through(edit input, "'")
      '<' if input.rest.starts_with("!--") => _ = eat_through(edit input, "-->")
      '<' if input.rest.starts_with("?") => _ = eat_through(edit input, "?>")
      '<' => depth += 1
      '>' => depth -= 1
      else => {}
    }
  }
}

// A name may have one prefix. Any character beyond ASCII counts as a letter.
fn eat_name(edit input: Scanner) -> Text {
  name: Text = input.eat_chars_while(
    c => c is 'a'..='z' | 'A'..='Z' | '0'..='9' | '_' | '-' | '.' | ':' or Int(c) > 127
  )

  is_bad = name.split(':').any(part => part.get(0) is none | some('0'..='9' | '-' | '.'))
  if is_bad or name.count(":") > 1 { fail Fault.bad_name }
  name
}

fn read_tag(edit input: Scanner) -> Tag {
  name = eat_name(edit input)
  var attributes = Map<Text, Text>()
  loop {
    has_space = not input.eat_while(spaces).is_empty()
    if input.eat(">") { return Tag { name, attributes, is_empty: false } }
    if input.eat("/>") { return Tag { name, attributes, is_empty: true } }
    if input.is_at_end() { fail Fault.cut_short }
    if not has_space { fail Fault.bad_tag }
    key = eat_name(edit input)
    if attributes.has(key) { fail Fault.repeated_attribute }
    attributes[key] = read_value(edit input)
  }
}

// Reads `="…"` or `='…'`.
fn read_value(edit input: Scanner) -> Text {
  if not input.eat_token("=") { fail Fault.bad_attribute }
  quote = if input.eat_token("'") { "'" } else { "\"" }
  if quote == "\"" and not input.eat(quote) { fail Fault.bad_attribute }
  value = eat_through(edit input, quote)
  if value.contains("<") { fail Fault.bad_attribute }
  unescape(value.replace("\n", " ").replace("\t", " "))
}

fn unescape(text: Str) -> Text {
  var input = scan.new(text), plain = ""
  loop {
    plain.add(input.eat_until('&'))
    if not input.eat("&") { return plain }
    character = referred_to(input.eat_until(';')) else fail Fault.bad_reference
    if not input.eat(";") or not is_allowed(character) { fail Fault.bad_reference }
    plain.push_char(character)
  }
}

fn referred_to(name: Str) -> Char? {
  match name {
    "amp" => '&'
    "lt" => '<'
    "gt" => '>'
    "quot" => '"'
    "apos" => '\''
    else => {
      digits = try name.strip_prefix("#")
      code = if digits.starts_with("x") {
        digits[1..].parse_digits(16)
      } else {
        digits.parse_digits(10)
      }

      Char.of(try u32.of(try code))
    }
  }
}
