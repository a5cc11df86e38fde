"""Works out how a page's elements look and where they are, from the page's own style sheet."""
import colorsys
import functools
import re
import xml.etree.ElementTree as xml

SVG = "{http://www.w3.org/2000/svg}"

# The characters of each width, in thousandths of the size. These come from the files of the font
# Liberation Sans, and not from the program's table. A Chinese character is square in any font.
REGULAR = {
    191: "'", 222: "ijl", 260: "|", 278: " !,./:;I[\\]ft·", 333: "()-`r“”", 334: "{}", 355: '"',
    389: "*", 469: "^", 500: "Jcksvxyz", 556: "#$0123456789?L_abdeghnopquü", 584: "+<=>~",
    611: "FTZ", 667: "&ABEKPSVXY", 722: "CDHNRUw", 750: "ю", 778: "GOQ", 781: "ωώ", 802: "ш",
    812: "њ", 823: "щф", 833: "Mm", 889: "%æǽ", 906: "љ", 944: "Wœ", 1000: "水位", 1015: "@"}
# That font lacks these, so they're as wide as Chromium draws them in its other fonts.
REGULAR |= {0: "\ufe0f", 1154: "ǆ", 1248: "⚠", 1434: "⟶"}
BOLD = {
    278: " ,.ijl", 333: "-:ft", 389: "r", 549: "≥", 556: "0123456789aceksvxy", 584: "+",
    611: "FLbdghnopqu", 667: "PSY", 722: "ACN", 778: "w", 889: "m", 944: "W"}
WIDTHS = {weight: {char: width for width, chars in font.items() for char in chars}
          for weight, font in (("normal", REGULAR), ("bold", BOLD))}


@functools.cache
def rules_of(sheet):
    """Each selector's steps with its properties, from the weakest rule to the strongest."""
    rules, on_screen = [], re.sub(r"/\*.*?\*/|@media print \{.*", "", sheet)
    for selectors, body in re.findall(r"([^{}]+)\{([^}]*)\}", on_screen):
        properties = dict(re.findall(r"([\w-]+): ([^;]+);", body))
        for selector in selectors.split(","):
            assert re.fullmatch(r"(\s*\.?\w+)+\s*", selector), "a kind of selector that's new here"
            rules.append((selector.split(), properties))
    return sorted(rules, key=lambda rule: (sum(step[0] == "." for step in rule[0]), len(rule[0])))


@functools.cache
def style_at(sheet, path):
    """`path` has the tag and the classes of each element, from the root down to this one."""
    style = {}
    for (*outer, last), properties in rules_of(sheet):
        ancestors = iter(path[:-1])
        if last in path[-1] and all(any(step in each for each in ancestors) for step in outer):
            style.update(properties)
    return style


def bounds_of(element):
    """The left, top, right and bottom of a rectangle or a line of text."""
    x, y = int(element.get("x", 0)), int(element.get("y", 0))
    if element.tag == SVG + "rect":
        return (x, y, x + int(element.get("width")), y + int(element.get("height")))
    size = int(element.get("font-size").removesuffix("px"))
    widths = WIDTHS[element.get("font-weight", "normal")]
    width = sum(widths[char] for char in "".join(element.itertext())) * size / 1000
    left = x - width * {"start": 0, "middle": 0.5, "end": 1}[element.get("text-anchor", "start")]
    return (left, y - 0.9 * size, left + width, y + 0.22 * size)


def load(file):
    """Returns the page's root. Each element's style is added to its attributes, and so is the
    "area" that a rectangle or a line of text takes on the page."""
    root = xml.parse(file).getroot()
    sheet = root.find(SVG + "style").text

    def visit(element, path, x, y, scale):
        classes = ["." + name for name in element.get("class", "").split()]
        path += ((element.tag.removeprefix(SVG), *classes),)
        element.attrib.update(style_at(sheet, path))
        for kind, amounts in re.findall(r"(\w+)\((.*?)\)", element.get("transform", "")):
            if kind == "scale":
                scale *= float(amounts)
            else:
                right, down = map(int, amounts.split())
                x, y = x + scale * right, y + scale * down
        if element.tag in (SVG + "rect", SVG + "text"):
            element.set("area", tuple(origin + scale * edge for origin, edge
                                      in zip((x, y, x, y), bounds_of(element))))
        for child in element:
            visit(child, path, x, y, scale)

    visit(root, (), 0, 0, 1)
    return root


def hue_of(color):
    """Returns "red", "blue", or None for a gray."""
    hue, saturation, _ = colorsys.rgb_to_hsv(*bytes.fromhex(color[1:]))
    if saturation < 0.5:
        return None
    assert hue < 0.05 or 0.55 < hue < 0.7, f"{color} is neither red nor blue"
    return "red" if hue < 0.05 else "blue"


def of_class(element, name):
    return [each for each in element.iter() if name in each.get("class", "").split()]


def text_of(elements):
    return " ".join("".join(text.itertext())
                    for element in elements for text in element.iter(SVG + "text"))


def numbers(text):
    return [int(number) for number in re.findall(r"-?\d+", text)]


def frame_of(group):
    return group.find(SVG + "rect").get("area")


def text_areas(elements):
    return [text.get("area") for element in elements for text in element.iter(SVG + "text")]
