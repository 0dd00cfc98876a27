#!/usr/bin/env -S python3 -B
"""Plans over a chart that's sounded from bank to bank, and sails a passage in real time."""
import math

from chromium import HERE, open_tab
from voyages import EAST, FINISHED, LONGEST_CAST, SOUTH, START, STEPS, cast, spot_after, square_around, wait

PERIOD = 744

# Gives the milliseconds that choosing a goal takes.
CHOOSE = """(async () => {
    const start = performance.now()
    document.getElementById('goal-%d').click()
    for (let turn = 0; turn < 100; turn++) await null
    return performance.now() - start
})()"""


def sounded_throughout(acts):
    """After each move, casts at every new spot within reach, and waits for the same tide."""
    boat, sounded, longer = START, set(), []
    for act in acts:
        longer.append(act)
        if act in STEPS:
            boat = spot_after([act], start=boat)
            new = [spot for spot in square_around(*boat)
                   if math.dist(spot, boat) <= LONGEST_CAST and spot not in sounded]
            sounded.update(new)
            if new:
                longer += [cast(*spot) for spot in new] + [wait(PERIOD - 2 * len(new))]
    return longer


def text(tab, selector):
    return tab.run(f"document.querySelector('{selector}').innerText")


with open_tab() as tab:
    there = sounded_throughout(FINISHED["acts"])
    slowest = 0
    for hours in range(0, 12, 2):
        tab.open([{"number": 1, "acts": there + [wait(1 + 62 * hours)]}])
        tab.click("Passage")
        slowest = max(slowest, min(tab.run(CHOOSE % goal) for goal in [1, 2, 0]))
        assert "at the latest" in text(tab, ".terms")

    # It takes about 10 ms, with 3,472 figures.
    assert slowest < 500, f"a plan took {slowest:.0f} ms"

    # He goes home round the shoal at low water, with no figure hidden by the course or the track.
    tab.before_each_page(HERE / "watch_figures.js")
    tab.open([{"number": 1, "acts": [EAST] * 4 + [SOUTH, wait(553)]}])
    for button in ["Zoom in", "Zoom in", "Passage", "The start", "Go"]:
        tab.click(button)
    tab.wait_for("!document.querySelector('.promise')")
    tab.draw()
    assert text(tab, ".hour") == "Day 1, 19:14" and "arrived" in text(tab, ".remark")
    assert tab.run("painting.length") and not tab.run("faults"), tab.run("faults")
