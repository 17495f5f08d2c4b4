// Finds whether an element's `display` is `none`. All other CSS is ignored.
import scan
import ./document { Element }

pub fn is_none(element: Element) -> Bool {
  // As in CSS, the style wins over the attribute, and a later value wins unless one is important.
  var value: Text = element.get("display") else "", is_important = false
  for declaration in declarations(element.get("style") else "") {
    (name, some(rest)) = declaration.cut(':') else continue
    (given, priority) = rest.cut('!')
    if not name.trim().equals_no_case_ascii("display") or given.is_blank() { continue }
    if is_important and priority is none { continue }
    value = given
    is_important = priority is not none
  }

  value.trim().equals_no_case_ascii("none")
}

const punctuation = ascii_set(";/'\"(")

// Splits a style at its semicolons. Comments, and whatever is in quotes or parentheses, are
// dropped.
fn declarations(style: Str) -> List<Text> {
  var input = scan.new(style), found = List<Text>(), current = ""
  loop {
    current.add(input.eat_until_one_of(punctuation))
    match input.next() else break {
      ';' => found.push(replace(edit current, ""))
      '/' => if input.eat("*") { skip_past(edit input, "*/") }
      '(' => skip_past(edit input, ")")
      '"' => skip_past(edit input, "\"")
      else => skip_past(edit input, "'")
    }
  }

  found + [current]
}

fn skip_past(edit input: scan.Scanner, end: Str) {
  _ = input.eat_until_text(end)
  _ = input.eat(end)
}
