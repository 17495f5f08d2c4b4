import ./document

fn with_doctype(declarations: Str, svg: Str) -> Text { "<!DOCTYPE svg [{declarations}]>\n{svg}" }

test "entities are filled in, and every element keeps its line" {
  declarations = """
    <!ENTITY ns "http://www.w3.org/2000/svg"><!-- <!ENTITY font "other"> -->
    <!ENTITY font "'A'\n&amp; B"><!ENTITY font "later"><!ENTITY style 'font:&font;;'>
    <!ENTITY tick "<line id='&ns;'/>">
    """

  svg = "<svg xmlns='&ns;' style='&style;'>\n&tick;<![CDATA[&tick;]]><!-- &tick; --></svg>"
  [outer, tick] = document.read(with_doctype(declarations, svg)) else panic("there are two")
  expect outer.get("style") == "font:'A' & B;" and outer.line == 5
  expect tick.get("id") == "http://www.w3.org/2000/svg" and tick.line == 6
}

test "an entity from another file is a mistake, if it's used" {
  declaration = `<!ENTITY more SYSTEM "more.svg">`
  expect document.read(with_doctype(declaration, "<svg/>")).size == 1
  expect document.read(with_doctype(declaration, "<svg>&more;</svg>")) fails mistake
    and mistake.line == 2
}

test "entities that stand for too much, or never end, are refused" {
  declarations = each(`<!ENTITY a "&a;">`, `<!ENTITY a "&b;&b;&b;"><!ENTITY b "1234567">`)
  expect fill_in(with_doctype(declarations, "<svg>&a;</svg>"), limit: 29) fails mistake
    and mistake == Mistake { line: 2, message: "the entities stand for over 10 MB of text" }
}
