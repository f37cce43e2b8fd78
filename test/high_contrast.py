#!/usr/bin/env -S python3 -B
"""With forced colors, light and dark, every word can be read and every state can be seen.

It goes by the pixels, since Chromium can paint text in another color than its styles give."""
import collections
import itertools
import sys

from chromium import open_tab

# These are WCAG's least contrasts, for text and for shapes.
TEXT_CONTRAST = 4.5
SHAPE_CONTRAST = 3

# The box of each piece of text that's drawn in the elements, unless it's meant to be faint.
TEXT_BOXES = """selector => [...document.querySelectorAll(selector)].flatMap(element => {
  const texts = document.createTreeWalker(element, NodeFilter.SHOW_TEXT), found = []
  while (texts.nextNode()) {
    const range = new Range(), text = texts.currentNode
    if (text.parentElement.closest(".sr-only, .unlikely")) continue
    range.selectNode(text)
    const box = range.getBoundingClientRect()
    if (text.data.trim() && box.width) found.push([text.data, [box.x, box.y, box.width, box.height]])
  }
  return found
})"""

faults = []


def expect(is_true, fault):
    if not is_true:
        faults.append(f"{theme}: {fault}")


def luminance(color):
    parts = [part / 255 for part in color]
    red, green, blue = [p / 12.92 if p <= 0.04045 else ((p + 0.055) / 1.055) ** 2.4 for p in parts]
    return 0.2126 * red + 0.7152 * green + 0.0722 * blue


def contrast(first, second):
    darker, lighter = sorted([luminance(first), luminance(second)])
    return (lighter + 0.05) / (darker + 0.05)


def colors_in(picture):
    """The commonest comes first, and is the ground."""
    counted = collections.Counter(tuple(pixel) for row in picture for pixel in row)
    return [color for color, _ in counted.most_common()]


def expect_readable(tab, selector):
    texts = tab.run(TEXT_BOXES, selector)
    assert texts, f"{selector} has no text"

    # A line's top and bottom are left out, where a border could pass for a letter.
    middles = [[x, y + height / 4, width, height / 2] for _, (x, y, width, height) in texts]
    for (text, _), picture in zip(texts, tab.pixels(middles)):
        colors = colors_in(picture)
        best = max(contrast(colors[0], color) for color in colors)
        expect(best >= TEXT_CONTRAST, f"“{text}” in {selector} has a contrast of {best:.1f}")


def is_crossed(picture):
    """Whether a stroke runs along both diagonals, with the ground showing above and below."""
    def at(x, y):
        return picture[int(y * len(picture))][int(x * len(picture[0]))]

    def stands_out(x, y):
        nearby = [at(x + shift, y) for shift in (-0.02, 0, 0.02)]
        return any(contrast(pixel, at(0.5, 0.14)) >= SHAPE_CONTRAST for pixel in nearby)

    return all(stands_out(x, y) for x in (0.16, 0.22, 0.78, 0.84) for y in (x, 1 - x))


def expect_crossed(tab, selector, pattern):
    found = "".join("x" if is_crossed(cell) else "-" for cell in tab.pixels(tab.boxes(selector)))
    expect(found == pattern, f"the crosses of {selector} are {found}, and not {pattern}")


def expect_unlike(tab, selectors):
    """Each two differ plainly in a tenth of their pixels, without counting their figures."""
    boxes = [tab.boxes(selector)[0] for selector in selectors]
    pictures = dict(zip(selectors, tab.pixels(boxes)))
    for first, second in itertools.combinations(selectors, 2):
        rows = list(zip(pictures[first], pictures[second]))
        margins = rows[:len(rows) // 4] + rows[-len(rows) // 4:]
        pairs = [pair for one, other in margins for pair in zip(one, other)]
        differing = sum(contrast(*pair) >= SHAPE_CONTRAST for pair in pairs)
        expect(differing >= len(pairs) / 10, f"{first} looks like {second}")


def seat(name):
    return f"button[data-seat={name}]"


def sprocket(count):
    return f"[data-teeth='{count}']"


def cell(name, count):
    return f".chart [data-row={name}] [data-count='{count}']"


def check_chart_and_reading(tab):
    tab.open_empty("whisk-1", theme)
    tab.click(sprocket(6), seat("B1"), seat("C1"), "[aria-label='Has 3']", ".chart-switch")
    tab.click(cell("C1", 9), ".chart [data-row=A2] .whole-row button")
    expect_crossed(tab, ".chart [data-row=C1] .cell", "--x----")
    expect_crossed(tab, ".notebook .cell", "--x----")
    expect_crossed(tab, ".chart [data-row=A2] .cell", "xxxxxxx")
    expect_unlike(tab, [cell("C1", 9), cell("C1", 8), cell("C1", 18), cell("B1", 6)])
    expect_unlike(tab, [f".chart [data-row={name}] th" for name in ["C1", "A2", "A1"]])
    tab.click("[aria-label^='B reads 28']", seat("A1"))
    for count, state in [(None, ""), (14, ".agrees"), (16, ".differs")]:
        if count:
            tab.click(sprocket(count))
        expect_readable(tab, f".line{state}[aria-pressed=true]")


def expect_change(tab, selector, act):
    """Doing this plainly changes a twentieth of the pixels in and just round the element."""
    x, y, width, height = tab.boxes(selector)[0]
    around = [[x - 3, y - 3, width + 6, height + 6]]
    [before] = tab.pixels(around)
    act()
    [after] = tab.pixels(around)
    pairs = [pair for one, other in zip(before, after) for pair in zip(one, other)]
    changed = sum(one != other and contrast(one, other) >= SHAPE_CONTRAST for one, other in pairs)
    expect(changed >= len(pairs) / 20, f"{selector} looks the same afterward")


def check_every_state(tab):
    # With the lever down this jams. With it up, one reading agrees and another doesn't.
    tab.open_empty("loom-2", theme)
    for pair in "A1=14 A2=27 A3=10 B1=7 B3=9 D1=15 D2=18 D3=25 E1=30 E2=24 E3=20 B2=8 C1=12".split():
        name, count = pair.split("=")
        tab.click(sprocket(count), seat(name))
    tab.click(".chart-switch")
    expect_readable(tab, "body")

    # Each kind of thing that can be chosen is pressed, and then pressed again.
    rows = [".agrees", ".differs", "button.stuck"]
    for selector in rows + [".circuits button", sprocket(14), ".stock:not(.used)", seat("A1")]:
        expect_change(tab, selector, lambda: tab.click(selector))
        expect_readable(tab, f"{selector}[aria-pressed=true], .gauge")
        tab.click(selector)

    tab.click(seat("F1"))
    for selector in ["[aria-label='Has 3']", "[aria-label='Lacks 2']"]:
        expect_change(tab, selector, lambda: tab.click(selector))
    tab.click(".notebook .kind-open", ".chart [data-row=F2] .whole-row button")
    expect_readable(tab, ".board, .chart, .notebook")

    # The sprocket that's carried is hidden, or it would pass for the mark on the seat under it.
    tab.mouse("mousePressed", sprocket(14))
    tab.mouse("mouseMoved", "h1")
    tab.run("() => { document.querySelector('.carried').style.opacity = 0 }")
    expect_change(tab, f"{seat('F2')} .hub", lambda: tab.mouse("mouseMoved", seat("F2")))


with open_tab(seconds_allowed=400) as tab:
    for theme in ["light", "dark"]:
        check_chart_and_reading(tab)
        check_every_state(tab)

sys.exit("\n".join(faults) or None)
