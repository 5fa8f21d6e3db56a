#!/usr/bin/env python3
"""Hidden players fade. This reads the opacity that Chromium works out from all the style sheets."""
from chromium import expect_equal, open_page


def faded(tab, selector):
    """The opacity of each player who isn't drawn in full, once the fading has finished."""
    tab.wait_until("document.getAnimations().every(it => it.transitionProperty != 'opacity')")
    return tab.evaluate(f"""Object.fromEntries(
      [...document.querySelectorAll("{selector}")]
        .map(it => [
          (it.classList.contains("gold") ? "Gold " : "Green ") + it.textContent,
          Number(getComputedStyle(it).opacity),
        ])
        .filter(([name, opacity]) => opacity != 1)
    )""")


# At 18.70 s in Schools 1, Gold C hides Green C, and Green GD is behind them both. The other two are
# at the far end, outside the view.
in_view = ["Green C", "Green GD"]
hidden = in_view + ["Gold GK", "Green GS"]


def check_fading(tab, is_guided):
    if is_guided:
        tab.click("[role=switch]")
    tab.click("button.start")
    tab.run_for(18_700)
    expect_equal(tab.evaluate("document.querySelector('.cue') != null"), is_guided)
    expect_equal(faded(tab, ".athlete"), dict.fromkeys(in_view, 0.25))
    expect_equal(faded(tab, ".map .player"), dict.fromkeys(hidden, 0))

    # The debrief goes back to that moment, and its map shows where the hidden players were.
    tab.run_for(12_000)
    tab.click("[role=tab]:nth-of-type(3)")
    expect_equal(tab.evaluate("document.querySelector('.clock').textContent"), "18.70 s")
    expect_equal(faded(tab, "figure:not(.suggested) .athlete"), dict.fromkeys(in_view, 0.25))
    expect_equal(faded(tab, ".map .player"), dict.fromkeys(hidden, 0.5))


for is_guided in [False, True]:
    with open_page() as tab:
        check_fading(tab, is_guided)
