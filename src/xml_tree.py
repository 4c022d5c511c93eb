"""The Python side of xml_tree.stet."""
from xml.etree import ElementTree

from stet import Element, InvalidXml


def convert(node, levels):
    if levels == 0:
        raise InvalidXml(f"<{node.tag}> is nested too deeply")
    return Element(node.tag, dict(node.attrib), [convert(child, levels - 1) for child in node])


def parse(document, levels):
    try:
        root = ElementTree.fromstring(document)
    # The last two are what an unknown or unsupported encoding raises.
    except (ElementTree.ParseError, LookupError, ValueError) as error:
        raise InvalidXml(str(error)) from error
    return convert(root, levels)
