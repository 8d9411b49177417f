#!/usr/bin/env python3
"""Checks, from pictures of the built site, that what it shows can be read."""
import sys
from itertools import combinations

sys.dont_write_bytecode = True
from lib.chromium import Tab

faults = []


def expect(is_right, fault):
    if not is_right:
        faults.append(fault)


def luminance(color):
    linear = [c / 12.92 if c <= 0.04045 else ((c + 0.055) / 1.055) ** 2.4 for c in (n / 255 for n in color)]
    return 0.2126 * linear[0] + 0.7152 * linear[1] + 0.0722 * linear[2]


def contrast(a, b):
    darker, lighter = sorted([luminance(a), luminance(b)])
    return (lighter + 0.05) / (darker + 0.05)


def expect_readable(tab, selector, when):
    """Each match's words, or else its icon, need a contrast of 4.5 to 1 with what's behind them."""
    tab.run("document.getAnimations().forEach(it => it.finish())")
    count = tab.run(f"document.querySelectorAll({selector!r}).length")
    expect(count > 0, f"{when}: there's no {selector}")
    for index in range(count):
        name, box = tab.run(f"""{{
          const element = document.querySelectorAll({selector!r})[{index}]
          element.scrollIntoView({{ block: "nearest" }})
          const texts = document.createTreeWalker(element, NodeFilter.SHOW_TEXT)
          while (texts.nextNode() && !texts.currentNode.data.trim()) {{}}
          const range = new Range()
          range.selectNode(element.textContent.trim() ? texts.currentNode : element.querySelector("svg"));
          [element.ariaLabel ?? element.textContent, range.getBoundingClientRect().toJSON()]
        }}""")
        colors = sorted((color for row in tab.pixels(box) for color in row), key=luminance)
        paper = colors[len(colors) // 2]
        ratio = max(contrast(colors[0], paper), contrast(colors[-1], paper))
        expect(ratio >= 4.5, f'{when}: "{name}" has a contrast of {ratio:.1f}')


def fail_to_save(tab):
    tab.run("""Storage.prototype.setItem = () => { throw new DOMException("", "QuotaExceededError") }""")
    tab.fire(after=300, hold=80)
    tab.wait(400)
    tab.wait_for("[role=alert]")


def check_notice(width, height, scheme):
    with Tab(width, height, scheme, is_forced=False) as tab:
        fail_to_save(tab)
        when = f"{width} wide, {scheme}"
        expect_readable(tab, "[role=alert] span, button", when)
        tab.press("?")
        expect_readable(tab, "dialog button", f"{when}, in the help")


def difference(a, b):
    """The share of two pictures' pixels that differ plainly in lightness, whatever their hues."""
    pairs = [pair for rows in zip(a, b) for pair in zip(*rows)]
    return sum(contrast(*pair) >= 3 for pair in pairs) / len(pairs)


def notch(tab, number, margin=0):
    box = tab.box(f".key li:nth-child({number + 1})")
    return tab.pixels({"x": box["x"] - margin, "y": box["y"] - margin,
                       "width": box["width"] + 2 * margin, "height": box["height"] + 2 * margin})


def bar_between(tab, first_bit, last_bit):
    box = tab.box(".bar")
    per_bit = box["width"] / 400
    return tab.pixels({**box, "x": box["x"] + first_bit * per_bit, "width": (last_bit - first_bit) * per_bit})


def try_two_notches(tab):
    """Leaves notch 0 tried, notch 3 gold with 30 bits collected, and the key on notch 4."""
    tab.press("r")
    tab.click("The Winding Key")
    tab.wait(1)
    tab.fire(after=99, hold=20)
    tab.wait(600)
    tab.press("sddd")
    tab.fire(after=99, hold=30)
    tab.wait(500)
    tab.press("dh")
    assert tab.run("[...document.querySelectorAll('.gauges dd')].map(it => +it.textContent)") == [30, 0, 0, 370]


def check_forced_colors(scheme):
    with Tab(1280, 800, scheme, is_forced=True) as tab:
        try_two_notches(tab)

        # The numerals alone make notches differ by a tenth.
        for a, b in combinations([0, 1, 3], 2):
            share = difference(notch(tab, a), notch(tab, b))
            expect(share >= 0.25, f"{scheme}: notches {a} and {b} differ by {share:.0%}")

        share = difference(bar_between(tab, 8, 28), bar_between(tab, 100, 120))
        expect(share >= 0.25, f"{scheme}: the bar's collected share differs from the rest by {share:.0%}")
        expect_readable(tab, ".tools [aria-pressed=true]", scheme)


check_forced_colors("light")
check_forced_colors("dark")
check_notice(375, 553, "light")
check_notice(1280, 800, "dark")
sys.exit("\n".join(faults) or None)
