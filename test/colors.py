#!/usr/bin/env python3
"""Checks, from pictures of the built site, that what it shows can be read."""
import sys

sys.dont_write_bytecode = True
from lib.chromium import Tab

faults = []


def expect(is_right, fault):
    if not is_right:
        faults.append(fault)


def luminance(color):
    linear = [c / 12.92 if c <= 0.04045 else ((c + 0.055) / 1.055) ** 2.4 for c in (n / 255 for n in color)]
    return 0.2126 * linear[0] + 0.7152 * linear[1] + 0.0722 * linear[2]


def contrast(a, b):
    darker, lighter = sorted([luminance(a), luminance(b)])
    return (lighter + 0.05) / (darker + 0.05)


def expect_readable(tab, selector, when):
    """Each match's words, or else its icon, need a contrast of 4.5 to 1 with what's behind them."""
    tab.run("document.getAnimations().forEach(it => it.finish())")
    count = tab.run(f"document.querySelectorAll({selector!r}).length")
    expect(count > 0, f"{when}: there's no {selector}")
    for index in range(count):
        name, box = tab.run(f"""{{
          const element = document.querySelectorAll({selector!r})[{index}]
          element.scrollIntoView({{ block: "nearest" }})
          const texts = document.createTreeWalker(element, NodeFilter.SHOW_TEXT)
          while (texts.nextNode() && !texts.currentNode.data.trim()) {{}}
          const range = new Range()
          range.selectNode(element.textContent.trim() ? texts.currentNode : element.querySelector("svg"));
          [element.ariaLabel ?? element.textContent, range.getBoundingClientRect().toJSON()]
        }}""")
        colors = sorted((color for row in tab.pixels(box) for color in row), key=luminance)
        paper = colors[len(colors) // 2]
        ratio = max(contrast(colors[0], paper), contrast(colors[-1], paper))
        expect(ratio >= 4.5, f'{when}: "{name}" has a contrast of {ratio:.1f}')


def fail_to_save(tab):
    tab.run("""Storage.prototype.setItem = () => { throw new DOMException("", "QuotaExceededError") }""")
    tab.fire(after=300, hold=80)
    tab.wait(400)
    tab.wait_for("[role=alert]")


def check_notice(width, height, scheme):
    with Tab(width, height, scheme, is_forced=False) as tab:
        fail_to_save(tab)
        when = f"{width} wide, {scheme}"
        expect_readable(tab, "[role=alert] span, button", when)
        tab.press("?")
        expect_readable(tab, "dialog button", f"{when}, in the help")


check_notice(375, 553, "light")
check_notice(1280, 800, "dark")
sys.exit("\n".join(faults) or None)
