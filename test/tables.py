#!/usr/bin/env python3
"""Every table shows all its words, and nothing scrolls sideways, at any width from 320 px."""
from chromium import expect_equal, open_page

# Each width on either side of a breakpoint, and enough between them to catch one that's added.
WIDTHS = sorted({*range(320, 1700, 23), 768, 769, 800, 801, 1151, 1152, 2560})

# The first words of whatever is wider than its room, or reaches past the window's edge.
CUT_OFF = """[document.documentElement, ...document.querySelectorAll(".data-table, .data-table :is(th, td, th *, td *)")]
  .filter(it => it.checkVisibility() && it.clientWidth > 1)
  .filter(it => it.scrollWidth > it.clientWidth || it.getBoundingClientRect().right > innerWidth)
  .map(it => it.textContent.slice(0, 40))"""


def resize(tab, width):
    tab.call("Emulation.setDeviceMetricsOverride", width=width, height=800, deviceScaleFactor=1, mobile=False)
    tab.run_for(0)


def check_table(tab, rows):
    for has_touch in [False, True]:
        tab.call("Emulation.setTouchEmulationEnabled", enabled=has_touch)
        expect_equal(tab.evaluate("matchMedia('(pointer: coarse)').matches"), has_touch)
        for width in WIDTHS:
            resize(tab, width)
            expect_equal(tab.evaluate("document.querySelectorAll('.data-table .verdict, .progress tbody tr').length"), rows)
            expect_equal((width, has_touch, tab.evaluate(CUT_OFF)), (width, has_touch, []))


# Whistling twice a second all through a National play gives the longest table, with every kind of wrong guess.
with open_page() as tab:
    tab.evaluate("[...document.querySelectorAll('button')].find(it => it.textContent.includes('National')).click()")
    tab.click("button.start")
    for _ in range(73):
        tab.key_down(" ", "Space")
        tab.key_up(" ", "Space")
        tab.run_for(500)
    tab.run_for(1000)
    check_table(tab, rows=73)
    tab.click(".debrief button.primary")
    check_table(tab, rows=1)
