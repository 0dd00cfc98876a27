#!/usr/bin/env -S python3 -B
"""Plans over a chart that's sounded from bank to bank, and sails a passage in real time."""
from chromium import FINISHED, HERE, open_tab

STEPS = [(0, -1), (1, 0), (0, 1), (-1, 0)]
PERIOD = 744

# Gives the milliseconds that choosing a goal takes.
CHOOSE = """(async () => {
    const start = performance.now()
    document.getElementById('goal-%d').click()
    for (let turn = 0; turn < 100; turn++) await null
    return performance.now() - start
})()"""


def sounded_throughout(acts):
    """After each move, casts at every new spot within reach, and waits for the same tide."""
    x, y, sounded, longer = 56, 118, set(), []
    for act in acts:
        longer.append(act)
        if 0 <= act < 4:
            x, y = x + STEPS[act][0], y + STEPS[act][1]
            near = {(x + dx, y + dy) for dx in range(-7, 8) for dy in range(-7, 8)
                    if dx * dx + dy * dy <= 49 and 0 <= x + dx < 112 and 0 <= y + dy < 128}
            casts = [4 + row * 112 + column for column, row in sorted(near - sounded)]
            sounded |= near
            longer += casts + [2 * len(casts) - PERIOD] if casts else []
    return longer


def text(tab, selector):
    return tab.run(f"document.querySelector('{selector}').innerText")


with open_tab() as tab:
    there = sounded_throughout(FINISHED["acts"])
    slowest = 0
    for hours in range(0, 12, 2):
        tab.open([{"number": 1, "acts": there + [-1 - 62 * hours]}])
        tab.click("Passage")
        slowest = max(slowest, min(tab.run(CHOOSE % goal) for goal in [1, 2, 0]))
        assert "at the latest" in text(tab, ".terms")

    # It takes about 10 ms, with 3,472 figures.
    assert slowest < 500, f"a plan took {slowest:.0f} ms"

    # The ticket's fourth case, with no figure hidden by the course or the track.
    tab.before_each_page(HERE / "watch_figures.js")
    tab.open([{"number": 1, "acts": [1, 1, 1, 1, 2, -553]}])
    for button in ["Zoom in", "Zoom in", "Passage", "The start", "Go"]:
        tab.click(button)
    tab.wait_for("!document.querySelector('.promise')")
    tab.draw()
    assert text(tab, ".hour") == "Day 1, 19:14" and "arrived" in text(tab, ".remark")
    assert tab.run("painting.length") and not tab.run("faults"), tab.run("faults")
