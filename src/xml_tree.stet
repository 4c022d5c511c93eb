// Parses XML with Python's xml.etree.ElementTree. xml_tree.py answers the port. It knows nothing
// about lamps, so that every rule about them is in Stet.

pub data Element { tag: Text, attributes: Map<Text, Text>, children: List<Element> }
pub data InvalidXml { reason: Text }

pub port XmlTree {
  // Returns the root element. `levels` is how deeply elements may nest, counting the root.
  parse(document: [u8], levels: u8) readonly -> Element fails InvalidXml
}
