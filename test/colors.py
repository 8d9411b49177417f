#!/usr/bin/env python3
"""Checks, from pictures of the built site, that what it shows can be read."""
import sys
from itertools import combinations

sys.dont_write_bytecode = True
from lib.chromium import Tab

faults = []


def expect(is_right, fault):
    if not is_right:
        faults.append(fault)


def luminance(color):
    linear = [c / 12.92 if c <= 0.04045 else ((c + 0.055) / 1.055) ** 2.4 for c in (n / 255 for n in color)]
    return 0.2126 * linear[0] + 0.7152 * linear[1] + 0.0722 * linear[2]


def contrast(a, b):
    darker, lighter = sorted([luminance(a), luminance(b)])
    return (lighter + 0.05) / (darker + 0.05)


def expect_readable(tab, selector, when):
    """Each match's words, or else its icon, need a contrast of 4.5 to 1 with what's behind them."""
    tab.run("document.getAnimations().forEach(it => it.finish())")
    count = tab.run(f"document.querySelectorAll({selector!r}).length")
    expect(count > 0, f"{when}: there's no {selector}")
    for index in range(count):
        name, box = tab.run(f"""{{
          const element = document.querySelectorAll({selector!r})[{index}]
          element.scrollIntoView({{ block: "nearest" }})
          const texts = document.createTreeWalker(element, NodeFilter.SHOW_TEXT)
          while (texts.nextNode() && !texts.currentNode.data.trim()) {{}}
          const range = new Range()
          range.selectNode(element.textContent.trim() ? texts.currentNode : element.querySelector("svg"));
          [element.ariaLabel ?? element.textContent, range.getBoundingClientRect().toJSON()]
        }}""")
        colors = sorted((color for row in tab.pixels(box) for color in row), key=luminance)
        paper = colors[len(colors) // 2]
        ratio = max(contrast(colors[0], paper), contrast(colors[-1], paper))
        expect(ratio >= 4.5, f'{when}: "{name}" has a contrast of {ratio:.1f}')


def fail_to_save(tab):
    tab.run("""Storage.prototype.setItem = () => { throw new DOMException("", "QuotaExceededError") }""")
    tab.fire(after=300, hold=80)
    tab.wait(400)
    tab.wait_for("[role=alert]")


def check_notice(width, height, scheme):
    with Tab(width, height, scheme, is_forced=False) as tab:
        fail_to_save(tab)
        when = f"{width} wide, {scheme}"
        expect_readable(tab, "[role=alert] span, button", when)
        tab.press("?")
        expect_readable(tab, "dialog button", f"{when}, in the help")


def difference(a, b):
    """The share of two pictures' pixels that differ plainly in lightness, whatever their hues."""
    pairs = [pair for rows in zip(a, b) for pair in zip(*rows)]
    return sum(contrast(*pair) >= 3 for pair in pairs) / len(pairs)


def notch(tab, number, margin=0):
    box = tab.box(f".key li:nth-child({number + 1})")
    return tab.pixels({"x": box["x"] - margin, "y": box["y"] - margin,
                       "width": box["width"] + 2 * margin, "height": box["height"] + 2 * margin})


def bar_between(tab, first_bit, last_bit):
    box = tab.box(".bar")
    per_bit = box["width"] / 400
    return tab.pixels({**box, "x": box["x"] + first_bit * per_bit, "width": (last_bit - first_bit) * per_bit})


def counts(tab):
    return tab.run("[...document.querySelectorAll('.gauges dd')].map(it => +it.textContent)")


def try_two_notches(tab):
    """Leaves notch 0 tried, notch 3 gold with 30 bits collected, and the key on notch 4."""
    tab.press("r")
    tab.click("The Winding Key")
    tab.wait(1)
    tab.fire(after=99, hold=20)
    tab.wait(600)
    tab.press("sddd")
    tab.fire(after=99, hold=30)
    tab.wait(500)
    tab.press("dh")
    assert counts(tab) == [30, 0, 0, 370]


def expect_distinct(pictures, when):
    # Their numerals alone make two notches differ by a tenth.
    for (a, first), (b, second) in combinations(pictures.items(), 2):
        share = difference(first, second)
        expect(share >= 0.2, f"{when}: {a} and {b} differ by {share:.0%}")


def check_forced_notches(tab, scheme):
    kinds = {"a tried notch": 0, "an untried notch": 1, "a gold notch": 3}
    expect_distinct({kind: notch(tab, number) for kind, number in kinds.items()}, scheme)
    expect_readable(tab, ".key li", scheme)

    # Each kind still shows when it's the present notch, and being that shows too.
    here, away = {}, {kind: notch(tab, number, margin=4) for kind, number in kinds.items()}
    for kind, turns in zip(kinds, ["aaaa", "d", "dd"]):
        tab.press(turns)
        here[kind] = notch(tab, kinds[kind])
        expect_distinct({kind: away[kind], "the present one": notch(tab, kinds[kind], margin=4)}, scheme)
    expect_distinct(here, f"{scheme}, as the present notch")


def check_forced_bar(tab, scheme):
    expect_distinct({"collected": bar_between(tab, 8, 28), "unfired": bar_between(tab, 100, 120)}, scheme)

    # This leaves 30 bits collected, 40 lost and 40 traveling.
    tab.press("aaa")
    tab.fire(after=0, hold=40)
    tab.wait(700)
    tab.fire(after=0, hold=40)
    assert counts(tab) == [30, 40, 40, 290]
    starts = {"collected": 8, "lost": 40, "traveling": 80, "unfired": 200}
    expect_distinct({share: bar_between(tab, bit, bit + 20) for share, bit in starts.items()}, scheme)


def check_forced_buttons(tab, scheme):
    expect_readable(tab, "button", f"{scheme}, with the hint on and the key locked")
    tab.press("sh")
    tab.click("Sound")
    expect_readable(tab, "button", f"{scheme}, with the sound on and the key free")
    tab.click("Sound")

    for label, selector in [("firing", ".fire"), ("hurrying", ".tools button")]:
        box = tab.box(selector)
        spot = {"x": box["x"] + 20, "y": box["y"] + 20, "button": "left"}
        tab.send("Input.dispatchMouseEvent", type="mousePressed", **spot)
        expect_readable(tab, "[aria-pressed=true]", f"{scheme}, while {label}")
        tab.send("Input.dispatchMouseEvent", type="mouseReleased", **spot)

    tab.fire(after=0, hold=400)
    expect_readable(tab, ".fire", f"{scheme}, with an empty lantern")
    tab.press("r")
    expect_readable(tab, "dialog button", f"{scheme}, in the tray")
    tab.click("The First Mirror")
    tab.wait(1)
    fail_to_save(tab)
    expect_readable(tab, "[role=alert] span, button", f"{scheme}, at a verdict")


for theme in ["light", "dark"]:
    with Tab(1280, 800, theme, is_forced=True) as forced:
        try_two_notches(forced)
        check_forced_notches(forced, theme)
        check_forced_bar(forced, theme)
        check_forced_buttons(forced, theme)

check_notice(375, 553, "light")
check_notice(1280, 800, "dark")
sys.exit("\n".join(faults) or None)
