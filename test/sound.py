#!/usr/bin/env python3
"""A whistle sounds exactly when the sound is on. This goes by the samples that the page makes."""
from chromium import expect_equal, open_page

# The page's audio goes to a recording of ten seconds, by the play's clock, and not to a speaker.
RECORDER = """
  window.recordings = [];
  window.AudioContext = class extends OfflineAudioContext {
    constructor() {
      super(1, 10 * 44100, 44100);
      recordings.push(this);
    }

    get currentTime() { return window.clock / 1000; }
  };
"""


def seconds_with_sound(tab):
    return tab.evaluate("""(async () => {
      const seconds = new Set();
      for (const recording of recordings) {
        (await recording.startRendering()).getChannelData(0).forEach((sample, index) => {
          if (Math.abs(sample) > 0.05) seconds.add(Math.floor(index / 44100));
        });
      }
      return [...seconds].sort();
    })()""")


with open_page(before_loading=RECORDER) as tab:
    tab.click("button.start")

    # She whistles at 1, 3, 5 and 7 s. The sound starts on, and she switches it after each whistle.
    for is_on in ["true", "false", "true", "false"]:
        expect_equal(tab.evaluate("document.querySelector('[aria-label=Sound]').ariaPressed"), is_on)
        tab.run_for(1000)
        tab.key_down(" ", "Space")
        tab.key_up(" ", "Space")
        tab.run_for(1000)
        tab.click("[aria-label=Sound]")

    expect_equal(tab.evaluate("document.querySelector('main [role=status]').textContent"), "4 whistles")
    expect_equal(seconds_with_sound(tab), [1, 5])
