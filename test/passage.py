#!/usr/bin/env -S python3 -B
"""Plans over a chart that's sounded from bank to bank, and sails a passage in real time."""
import math

from chromium import HERE, open_tab
from voyages import (
    EAST, FINISHED, LONGEST_CAST, SOUTH, START, STEPS, cast, spot_after, square_around, wait,
)

PERIOD = 744

# Gives the milliseconds that choosing a goal takes.
CHOOSE = """(async () => {
    const start = performance.now()
    document.getElementById('goal-%d').click()
    for (let turn = 0; turn < 100; turn++) await null
    return performance.now() - start
})()"""


def sounded_throughout(acts):
    """After each move, casts at every new spot within reach, and waits for the same tide."""
    boat, sounded, longer = START, set(), []
    for act in acts:
        longer.append(act)
        if act in STEPS:
            boat = spot_after([act], start=boat)
            new = [spot for spot in square_around(*boat)
                   if math.dist(spot, boat) <= LONGEST_CAST and spot not in sounded]
            sounded.update(new)
            if new:
                longer += [cast(*spot) for spot in new] + [wait(PERIOD - 2 * len(new))]
    return longer


def a_plan_is_quick_on_a_crowded_chart(tab):
    there = sounded_throughout(FINISHED["acts"])
    slowest = 0
    for hours in range(0, 12, 2):
        tab.open([{"number": 1, "acts": there + [wait(1 + 62 * hours)]}])
        tab.click("Passage")
        slowest = max(slowest, min(tab.run(CHOOSE % goal) for goal in [1, 2, 0]))
        assert "at the latest" in tab.text(".terms")

    # It takes about 10 ms, with 3,472 figures.
    assert slowest < 500, f"a plan took {slowest:.0f} ms"


def the_course_and_the_track_hide_no_figure(tab):
    # At low water he goes home round a shoal, casting as he goes.
    tab.open([{"number": 1, "acts": [EAST] * 4 + [SOUTH, wait(553)]}])
    for button in ["Zoom in", "Zoom in", "Passage", "The start", "Go"]:
        tab.click(button)
    tab.wait_for("!document.querySelector('.promise')")
    tab.draw()
    assert tab.text(".hour") == "Day 1, 19:14" and "arrived" in tab.text(".remark")
    assert tab.run("painting.length") and not tab.run("faults"), tab.run("faults")


with open_tab() as tab:
    a_plan_is_quick_on_a_crowded_chart(tab)

    # This slows the painting, so it comes after the timing.
    tab.before_each_page(HERE / "watch_figures.js")
    the_course_and_the_track_hide_no_figure(tab)
