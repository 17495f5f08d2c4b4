// Reads the numbers in an SVG's attributes.
import scan { Scanner }
import ../design
import ../geometry { Point, point }
import ./document { Element }
import ./mistakes { Problem }

const digits = ascii_set("0123456789")

// Reads the longest number that comes next, if one does. So `1.5.5-2` is three numbers.
fn eat_numeral(edit input: Scanner) -> Text? {
  var ahead = input
  _ = ahead.eat("+") or ahead.eat("-")
  whole = ahead.eat_while(digits)
  fraction = if ahead.eat(".") { ahead.eat_while(digits) } else { "" }
  if whole.is_empty() and fraction.is_empty() { return none }

  // An e with no digits isn't an exponent, as in `1em`.
  var exponent = ahead
  if exponent.eat("e") or exponent.eat("E") {
    _ = exponent.eat("+") or exponent.eat("-")
    if not exponent.eat_while(digits).is_empty() { ahead = exponent }
  }

  numeral: Text = ahead.text_since(input.offset())
  input = ahead
  numeral
}

fn eat_number(edit input: Scanner) -> F64? {
  number = (try eat_numeral(edit input)).to_float() else fail Problem.huge_number
  if number.abs() > design.largest_number { fail Problem.huge_number }
  number
}

const other_units = "% mm cm q in pt pc em rem ex rex ch rch cap ic lh rlh vw vh vi vb vmin vmax"

pub fn has_other_unit(text: Str) -> Bool {
  var input = scan.new(text.trim())
  eat_numeral(edit input) is not none
    and other_units.words().any(unit => input.rest.equals_no_case_ascii(unit))
}

// Returns a position or a size in user units, or none if the element doesn't give it.
pub fn length(element: Element, name: Str) -> F64? {
  var input = scan.new((try element.get(name)).trim())
  number = eat_number(edit input) else fail Problem.bad_number
  if not (input.is_at_end() or input.rest.equals_no_case_ascii("px")) { fail Problem.bad_number }
  number
}

const spaces = ascii_set(" \t\n\r\u{c}")

// Reads numbers that have white space or a comma between them, or nothing if that's clear enough.
// The space after each is read with it, and so is a comma, if another number follows.
pub type Numbers { input: Scanner, problem: Problem }

// `problem` is the failure for text that isn't as expected.
pub fn Numbers.new(text: Str, problem: Problem) -> Numbers {
  Numbers { input: scan.new(text.trim()), problem }
}

pub fn Numbers.is_at_end(self) -> Bool { @input.is_at_end() }

pub fn Numbers.peek(self) -> u8? { @input.peek_byte() }

pub fn Numbers.has_number(self) -> Bool { @peek() is '0'..='9' | '.' | '+' | '-' }

pub fn Numbers.number(edit self) -> F64 {
  number = eat_number(edit @input) else fail @problem
  @skip_separator()
  number
}

pub fn Numbers.point(edit self) -> Point {
  x = @number()
  point(x, @number())
}

// An arc's flag is one digit, so `01.5` is two flags and a number.
pub fn Numbers.flag(edit self) -> Bool {
  is_set = @input.eat("1")
  if not is_set and not @input.eat("0") { fail @problem }
  @skip_separator()
  is_set
}

pub fn Numbers.eat_letter(edit self) -> u8 {
  letter = @peek() else fail @problem
  if not letter.is_letter() { fail @problem }
  _ = @input.next()
  @input.skip_while(spaces)
  letter
}

// Reads a name and its numbers, such as `scale(2, 3)`, and a comma if there's more after it.
pub fn Numbers.call(edit self) -> (Text, List<F64>) {
  name: Text = @input.eat_until('(').trim_end()
  if not @input.eat("(") { fail @problem }
  @input.skip_while(spaces)
  var values = List<F64>()
  while not @input.eat(")") { values.push(@number()) }
  if @input.eat_token(",") and @is_at_end() { fail @problem }
  @input.skip_while(spaces)
  (name, values)
}

fn Numbers.skip_separator(edit self) {
  @input.skip_while(spaces)
  if not @input.eat(",") { return }
  @input.skip_while(spaces)
  if not @has_number() { fail @problem }
}
