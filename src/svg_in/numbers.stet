// Reads the numbers in an SVG's attributes.
import scan { Scanner }
import ../design
import ./document { Element }
import ./mistakes { Problem }

const digits = ascii_set("0123456789")

// Reads the longest number that comes next, if one does. So `1.5.5-2` is three numbers.
pub fn eat_number(edit input: Scanner) -> F64? {
  var ahead = input
  _ = ahead.eat("+") or ahead.eat("-")
  whole = ahead.eat_while(digits)
  fraction = if ahead.eat(".") { ahead.eat_while(digits) } else { "" }
  if whole.is_empty() and fraction.is_empty() { return none }

  // An e with no digits isn't an exponent, as in `1em`.
  var exponent = ahead
  if exponent.eat("e") or exponent.eat("E") {
    _ = exponent.eat("+") or exponent.eat("-")
    if not exponent.eat_while(digits).is_empty() { ahead = exponent }
  }

  number = ahead.text_since(input.offset()).to_float() else fail Problem.huge_number
  if number.abs() > design.largest_number { fail Problem.huge_number }
  input = ahead
  number
}

// Returns a position or a size in user units, or none if the element doesn't give it.
pub fn length(element: Element, name: Str) -> F64? {
  var input = scan.new((try element.get(name)).trim())
  number = eat_number(edit input) else fail Problem.bad_number
  if not (input.is_at_end() or input.rest.equals_no_case_ascii("px")) { fail Problem.bad_number }
  number
}
