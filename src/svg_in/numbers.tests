fn x_of(text: Str) -> F64? {
  length(Element { name: "rect", is_svg: true, line: 1, attributes: [("x", text)] }, "x")
}

test "a length is a number in any of SVG's forms, with or without px" {
  expect ["12", " -.5px ", "+1.E2PX", "25e-1", "007", "-1e300"].filter_map(x_of)
    == [12.0, -0.5, 100.0, 2.5, 7.0, -1e300]
}

test "anything else isn't a length" {
  text = each("", ".", "-", "1e", "1 2", "1,5", "1.2.3", "5 px", "--1", "0x10", "nan", "inf", "3ft")
  expect x_of(text) fails :bad_number
}

test "a number has the same limit as one that's typed" {
  expect x_of(each("1.1e300", "-1e999")) fails :huge_number
}
