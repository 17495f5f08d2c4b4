test "elements are listed in order, with their lines, however lines end" {
  text =
    "\u{feff}<?xml version='1.0'?>\n<!-- <a/> -->\n<svg>\n<g\nid='A&amp;&#66;'><a/></g>\n<b/></svg>"
  elements = read(text.replace("\n", each("\n", "\r\n", "\r")))
  expect elements.map(one => "{one.name} {one.line} {one.children}")
    == ["svg 3 [1, 3]", "g 4 [2]", "a 5 []", "b 6 []"]
  expect elements[1].get("id") == "A&B" and elements[1].get("d") is none
}

test "elements and attributes go by their namespaces, and not by their prefixes" {
  elements = read("""
    <s:svg xmlns:s="http://www.w3.org/2000/svg" xmlns:app="urn:app">
    <s:line app:x2="5"/><app:line/><line/><g xmlns="http://www.w3.org/2000/svg"/></s:svg>
    """)

  expect elements.map(one => one.is_svg) == [true, true, false, false, true]
  expect elements[1].get("x2") is none
}

test "broken XML is reported with the line on which its element starts" {
  (text, line) = each(
    ("<svg>\n<line\n x2=5/></svg>", 2),
    ("<svg>\n<line\n x2='1'\n x2='1'/></svg>", 2),
    ("<svg>\n<line\n x2='&nothing;'/></svg>", 2),
    ("<svg>\n<line\n x2='1", 2),
    ("<svg>\n<app:view/></svg>", 2),
    ("<svg>\n<g>\n<line/>\n</svg>", 2),
    ("<svg>\n<g>\n<line/>\n", 2),
    ("<svg>\n<title>\nPot & band</title></svg>", 2),
    ("<svg/>\n\n<svg/>", 3),
    ("\n<!-- nothing else -->", 2),
    ("<", 1),
  )

  expect read(text) fails mistake
    and mistake.line == line
    and mistake.message.starts_with("broken XML: ")
}

test "the outer element has to be svg" {
  expect read(each("\n<html><svg/></html>", "\n<svg xmlns='urn:other'/>", "\n<SVG/>")) fails mistake
    and mistake == Mistake { line: 2, message: "the outer element isn't SVG's <svg>" }
}

test "a namespace only lasts to the end of the element that declares it" {
  elements = read("<svg><g xmlns='urn:app' xml:space='preserve'><line/></g><line/></svg>")
  expect elements.map(one => one.is_svg) == [true, false, false, true]
  expect read("<svg><g xmlns:a='urn:a'/><g a:b=''/></svg>") fails mistake
    and mistake.message == "broken XML: a prefix has no namespace"
}

test "nothing in a DOCTYPE, a comment, an instruction or CDATA is an element" {
  elements = read("""
    <!DOCTYPE svg [<!-- it's ]> --><?app '?><!ATTLIST svg a CDATA "]>">]>
    <svg id = '&#x41;&lt;>"\t'><!-- <g> --><?app <g>?><![CDATA[<g> & ]]><é-1 /></svg\n> <!---->
    """)

  expect elements.map(one => one.name) == ["svg", "é-1"] and elements[0].get("id") == `A<>" `
}

test "XML's syntax is checked throughout" {
  for body in [
    "<1g/>",
    "<a:b:c/>",
    "< g/>",
    "<g a/>",
    "<g a='<'/>",
    "<g a='1'b='2'/>",
    "<g/ >",
    "<g></g a>",
    "&#0;",
    "&#xd800;",
    "&#;",
    "&amp",
    "\u{1}",
    "]]>",
    "<!-- a -- b -->",
    "<!g>",
    "<![CDATA[",
    "<?app",
    "<?app>?>",
    "<?xml version='1.0'?>",
    "<!DOCTYPE svg>",
    "</svg>text<svg>",
    "</svg></svg>",
  ] {
    expect read("<svg>{body}</svg>") fails mistake and mistake.message.starts_with("broken XML: ")
  }
}

test "a wrong end tag is reported with both lines" {
  expect read("<svg>\n<g>\n</svg>") fails mistake
    and mistake == Mistake {
      line: 2,
      message: "broken XML: an end tag doesn't match the element that's open, on line 3",
    }
}
