import ./reading { read_outline }

fn written_out(declarations: Str, body: Str) -> Text {
  with_entities_written_out(declarations + body).text.trim()
}

test "a file may grow by 2 MB, and no more" {
  // Each reference grows by 1,000 bytes, or the last by one.
  declarations = "<!ENTITY a \"{"x'".repeat(500)}xxx\"><!ENTITY b 'xxxx'>"
  expect not written_out(declarations, "&a;".repeat(2000)).contains("&a;")
  expect written_out(declarations, "&a;".repeat(2000) + "&b;") fails Problem {
    reason: "This SVG would grow by over 2 MB with its entities written out.",
    ..,
  }
}

// Each entity is ten of the one before.
fn laughs(first: Str) -> Text {
  rest = List.filled_by(30, i => "<!ENTITY e{i + 1} '{"&e{i};".repeat(10)}'>")
  "<!ENTITY e0 '{first}'>{rest.join("")}"
}

test "entities that multiply are refused at once, unless they're unused or come to nothing" {
  expect written_out(laughs("ha"), "&e30;") fails Problem { .. }
  expect written_out(laughs("ha"), "&e1;") == "ha".repeat(10)
  expect written_out(laughs(""), "a&e30;b") == "ab"
}

test "entities that go round in a circle are refused" {
  expect written_out("<!ENTITY a 'x&b;'><!ENTITY b '&a;'>", "&a;") fails Problem { .. }
}

test "anything but a reference to a known entity is left as it is" {
  body = each("&amp;a;", "&b;", "&a", "é& a;é", "<!-- &a; -->", "<![CDATA[&a;]]>", "<?x &a; ?>")
  expect written_out("<!ENTITY a 'x'><!ENTITY b SYSTEM 'b.xml'>", body) == body
}

test "a fault is reported where it is in the file" {
  top =
    "<!DOCTYPE svg [<!ENTITY a '{"é".repeat(40)}'><!ENTITY bad '<path d=\"M\"/>'>]><svg id='&a;'>"
  at = top.size
  expect read_outline(top + each("<path d='M'/>", "&bad;") + "&a;</svg>") fails Problem {
    reason: "In this <path>: A number is missing.",
    at: some(at),
  }
}

test "no text makes it panic" (pieces: List<u8>) {
  words: List<Text> = [
    "<!ENTITY", " ", "a", "é", "'", "\"", ">", "&a;", "&", "<!--", "<?", "<", "%",
  ]
  _ = written_out("", pieces.map(it => words[Int(it) % words.size]).join("")) catch _ { return }
}
