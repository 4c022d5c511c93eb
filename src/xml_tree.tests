// These tests call the real Python, in its sandbox.

test "elements come back with their attributes, in order" {
  root = XmlTree.parse(`<a x="1 &amp; 2"><!-- note --><b/>words<c/></a>`, 2)
  expect root.tag == "a" and root.attributes == Map.of_pairs([("x", "1 & 2")])
  expect root.children.map(child => child.tag) == ["b", "c"]
}

test "a document's own encoding is followed" {
  document = concat([`<?xml version="1.0" encoding="windows-1252"?><a x="`, [0xe9], `"/>`])
  expect XmlTree.parse(document, 1).attributes.get("x") == "é"
}

test "malformed XML is refused with its place" {
  expect XmlTree.parse("<a>\n<b></a>", 2) fails InvalidXml {
    reason: "mismatched tag: line 2, column 5",
  }
}

test "an encoding that can't be read is refused" {
  encoding = each("runes", "shift_jis", "hex")
  expect XmlTree.parse("<?xml version='1.0' encoding='{encoding}'?><a/>", 1) fails InvalidXml { .. }
}

test "deep nesting is refused" {
  expect XmlTree.parse("<a>".repeat(5000) + "</a>".repeat(5000), 3) fails InvalidXml {
    reason: "<a> is nested too deeply",
  }
}

test "an entity can't read a file" {
  document = `<!DOCTYPE a [<!ENTITY e SYSTEM "secret.txt">]><a>&e;</a>`
  expect XmlTree.parse(document, 1) fails InvalidXml { .. }
}

test "entities can't swell to a billion copies" {
  var entities = `<!ENTITY e0 "ha">`
  for level in 1..10 {
    entities.add("<!ENTITY e{level} '{"&e{level - 1};".repeat(10)}'>")
  }

  expect XmlTree.parse("<!DOCTYPE a [{entities}]><a x='&e9;'/>", 1) fails InvalidXml { .. }
}
