// Fills in the entities that a DOCTYPE spells out, before the tags are read. Illustrator
// writes its namespaces and styles that way. An entity that names another file is never opened.
import scan { Scanner }
import ./mistakes { Mistake }

// A few entities that name each other can stand for gigabytes, or never end.
const most_bytes = 10_000_000

const markup = ascii_set("<&")
const name_ends = ascii_set(" \t\n;<&'\"")

type Entities = Map<Text, Text>

// Every element stays on its own line. Anything that's malformed is left to be found later.
pub fn fill_in(text: Str, limit: Size = most_bytes) -> Text {
  if not text.contains("<!ENTITY") { return text }
  var input = scan.new(text), entities = Entities(), filled = "", room: Int = limit
  while not input.is_at_end() {
    start = input.offset()
    if next_reference(edit input, edit entities) is some(name) and entities.has(name) {
      expand(name, entities, edit filled, edit room)
      if room < 0 {
        line = scan.position(text, start).line
        fail Mistake { line, message: "the entities stand for over 10 MB of text" }
      }
    } else {
      filled.add(input.text_since(start))
    }
  }

  filled
}

// Reads on, past a reference or whatever else comes next. Only a reference has a name to return.
fn next_reference(edit input: Scanner, edit entities: Entities) -> Text? {
  if input.eat("&") {
    name: Text = input.eat_until_one_of(name_ends)
    return if input.eat(";") { name } else { none }
  }

  if input.eat("<!ENTITY") {
    declare(edit input, edit entities)
  } else if input.eat("<!--") {
    _ = input.eat_until_text("-->")
  } else if input.eat("<![CDATA[") {
    _ = input.eat_until_text("]]>")
  } else if input.eat("<?") {
    _ = input.eat_until_text("?>")
  } else {
    _ = input.eat("<")
    _ = input.eat_until_one_of(markup)
  }

  none
}

fn declare(edit input: Scanner, edit entities: Entities) {
  _ = input.skip_to_token()
  name: Text = input.eat_until_one_of(name_ends)
  quote = if input.eat_token("'") { "'" } else if input.eat("\"") { "\"" } else { return }
  value = input.eat_until_text(quote).replace("\n", " ")
  if entities.has(name) { return }

  // Unless it holds elements, it may be put between either kind of quotes.
  entities[name] = if value.contains("<") {
    value
  } else {
    value.replace("\"", "&quot;").replace("'", "&apos;")
  }
}

// Adds the entity's text, and that of those which it names, until there's no room left.
fn expand(name: Str, entities: Entities, edit filled: Text, edit room: Int) {
  reference = "&{name};"
  var waiting: List<Str> = [reference]
  while room >= 0 and waiting.pop() is some(text) {
    (before, after) = text.cut('&')
    filled.add(before)
    rest = after else continue
    end = rest.find_in(name_ends) else rest.size
    if rest[end..].strip_prefix(";") is some(tail) and entities.get(rest[..end]) is some(value) {
      room -= value.size
      waiting.push(tail)
      waiting.push(value)
    } else {
      filled.add("&")
      waiting.push(rest)
    }
  }
}
