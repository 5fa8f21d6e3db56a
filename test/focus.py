#!/usr/bin/env python3
"""A play pauses when its window loses the focus, even though it stays on screen."""
from chromium import expect_equal, open_page

is_paused = "document.querySelector('.paused') != null"
time_left = "document.querySelector('[role=timer]').textContent"
umpire_x = "document.querySelector('.umpire').transform.baseVal[0].matrix.e"

with open_page() as tab:
    tab.click("button.start")
    tab.key_down("d", "KeyD")
    tab.run_for(2000)
    expect_equal(tab.evaluate(is_paused), False)

    # She starts at 1530, and the key went down during the first of these 40 ticks.
    expect_equal(tab.evaluate(umpire_x), 1530 + 39 * 20)

    # There's no other window to go to, so a frame takes the focus from this one.
    tab.evaluate("document.body.appendChild(document.createElement('iframe')).contentWindow.focus()")
    tab.run_for(3000)
    expect_equal(tab.evaluate("document.visibilityState"), "visible")
    expect_equal(tab.evaluate(is_paused), True)
    expect_equal(tab.evaluate(time_left), "29 s left")

    # The page never hears D being let go. She ends the step that she had begun, and takes no more.
    tab.evaluate("document.querySelector('iframe').remove(); window.focus()")
    tab.click(".paused .primary")
    tab.run_for(2000)
    expect_equal(tab.evaluate(is_paused), False)
    expect_equal(tab.evaluate(time_left), "27 s left")
    expect_equal(tab.evaluate(umpire_x), 1530 + 40 * 20)
