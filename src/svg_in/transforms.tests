// Where the point (3, 4) goes.
fn moved(text: Str) -> Text {
  at = (read(text) else return "nowhere").place(point(3, 4)) + point(0, 0)
  "{at.x},{at.y}"
}

test moved {
  ""                                   => "3,4"
  "none"                               => "3,4"
  "translate(10)"                      => "13,4"
  " translate ( 10 , -20 ) "           => "13,-16"
  "scale(0.1)"                         => "0.3,0.4"
  "scale(2-1)"                         => "6,-4"
  "rotate(90)"                         => "-4,3"
  "rotate(-450 1 1)"                   => "4,-1"
  "skewX(45)"                          => "7,4"
  "skewY(-45)"                         => "3,1"
  "matrix(1 2 3 4 5 6)"                => "20,28"
  "translate(1)scale(2)"               => "7,8"
  "scale(2), translate(1)\nrotate(90)" => "-6,6"
  "rotate(30) rotate(60)"              => "-4,3"
  "scale(0)"                           => "nowhere"
  "rotate(30) scale(1 0) rotate(20)"   => "nowhere"
  "matrix(1 3 2 6 0 0)"                => "nowhere"
}

test "a tiny scale doesn't flatten the page" {
  expect read("scale(1e-200)") == scaling(1e-200, 1e-200)
}

test "a transform has to follow SVG's grammar" {
  texts = [
    "scale", "scale()", "scale(1", "scale(1,)", "scale(1 2 3)", "rotate(1 2)", "Scale(1)", "(1)",
    "spin(1)", "scale(1),", ",scale(1)", "scale(1),,scale(1)", "translate(1px)", "scale(0) x",
    "matrix(1 0 0 1 0)", "skewX(1 1)",
  ]

  for text in texts { expect read(text) fails :bad_transform }
}
