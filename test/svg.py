"""Works out how a page's elements look, from the page's own style sheet."""
import colorsys
import functools
import re
import xml.etree.ElementTree as xml

SVG = "{http://www.w3.org/2000/svg}"


@functools.cache
def rules_of(sheet):
    """Each selector's steps with its properties, from the weakest rule to the strongest."""
    rules = []
    for selectors, body in re.findall(r"([^{}]+)\{([^}]*)\}", sheet):
        properties = dict(re.findall(r"([\w-]+): ([^;]+);", body))
        for selector in selectors.split(","):
            assert re.fullmatch(r"(\s*\.?\w+)+\s*", selector), "a kind of selector that's new here"
            rules.append((selector.split(), properties))
    return sorted(rules, key=lambda rule: (sum(step[0] == "." for step in rule[0]), len(rule[0])))


@functools.cache
def style_at(sheet, path):
    """`path` has the tag and the classes of each element, from the root down to this one."""
    style = {}
    for (*outer, last), properties in rules_of(sheet):
        ancestors = iter(path[:-1])
        if last in path[-1] and all(any(step in each for each in ancestors) for step in outer):
            style.update(properties)
    return style


def load(file):
    """Returns the page's root. Each element's style is added to its attributes."""
    root = xml.parse(file).getroot()
    sheet = root.find(SVG + "style").text

    def visit(element, path):
        classes = ["." + name for name in element.get("class", "").split()]
        path += ((element.tag.removeprefix(SVG), *classes),)
        element.attrib.update(style_at(sheet, path))
        for child in element:
            visit(child, path)

    visit(root, ())
    return root


def hue_of(color):
    """Returns "red", "blue", or None for a gray."""
    hue, saturation, _ = colorsys.rgb_to_hsv(*bytes.fromhex(color[1:]))
    if saturation < 0.5:
        return None
    assert hue < 0.05 or 0.55 < hue < 0.7, f"{color} is neither red nor blue"
    return "red" if hue < 0.05 else "blue"
