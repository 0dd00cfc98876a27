#!/usr/bin/env -S python3 -B
"""Reads back a named chart's title, on the screen and in the download, and measures its ink."""
import json

from chromium import HERE, open_tab
from voyages import FINISHED, cast, shelf_text

CHART = "document.querySelector('.chart canvas')"
UNNAMED = ["A chart of", "Delta no. 1", "Inches below low water"]

# A boat's length in the download, in pixels.
SCALE = 2 * 1330 / 133

# Gives the outermost columns of the download that have ink in them, on the name's line. The
# reeds are as dark, but greener.
FIND_INK = """((x, y, scale) => {
    const [left, width] = [Math.round(x - 10 * scale), Math.round(20 * scale)]
    const { data } = exported.getContext('2d').getImageData(left, y - scale, width, 2 * scale)
    const inked = Array(width).fill(false)
    for (let at = 0; at < data.length / 4; at++) {
        const [red, green] = data.slice(at * 4, at * 4 + 2)
        inked[at %% width] ||= green < 130 && red > green
    }
    return [left + inked.indexOf(true), left + inked.lastIndexOf(true) + 1]
})(%f, %f, %f)"""


def give_name(tab, name):
    tab.click("Another delta")
    tab.run("document.querySelector('.naming input').focus(); document.activeElement.select()")
    tab.send("Input.insertText", text=name)
    tab.click("Save name")
    tab.click("Stay here")


def title(tab, canvas):
    """The first three texts on the canvas, from the top."""
    return [text for text, _, _ in sorted(tab.run(f"written({canvas})")[:3], key=lambda it: it[2])]


def expect_title(tab, lines):
    tab.run("window.offered = null")
    tab.click("Download chart")
    tab.wait_for("window.offered")
    for canvas in [CHART, "exported"]:
        assert title(tab, canvas) == lines, title(tab, canvas)


def the_name_is_the_title(tab):
    tab.open([{"number": 1, "acts": [cast(54, 114)]}])
    expect_title(tab, UNNAMED)
    for name, least in [("Heron Reach", 8), ("W" * 30, 15), ("f" * 30, 10), ("fW" * 14 + "Wf", 15)]:
        give_name(tab, f"  {name} ")
        expect_title(tab, ["Delta no. 1", name, "Inches below low water"])
        _, x, y = tab.run("written(exported)")[1]
        left, right = tab.run(FIND_INK % (x, y, SCALE))
        assert least < (right - left) / SCALE <= 16, (name, (right - left) / SCALE)

    give_name(tab, "   ")
    expect_title(tab, UNNAMED)


def the_title_follows_another_tab(tab):
    tab.open([{"number": 1, "name": "Heron Reach", "named_at": 1}])
    assert title(tab, CHART)[1] == "Heron Reach"
    renamed = shelf_text([{"number": 1, "name": "Slack Water", "named_at": 2}])

    # A frame's writes are heard as another tab's are.
    tab.run(f"""document.body.appendChild(document.createElement('iframe'))
        .contentWindow.localStorage.voyages = {json.dumps(renamed)}""")
    tab.wait_for(f"written({CHART})[1][0] == 'Slack Water'")


def every_delta_can_have_a_name(tab):
    tab.open([{**FINISHED, "number": n, "name": "W" * 30, "named_at": 1} for n in range(999, 0, -1)])
    give_name(tab, "Mud")
    tab.click("Another delta")
    listed = tab.run("[...document.querySelectorAll('.named li')].map(row => row.textContent)")
    assert listed == ["No. 1: Mud"] + [f"No. {n}: {'W' * 30}" for n in range(2, 1000)]
    tab.click("No. 999:")
    assert tab.run("location.search") == "?delta=999"
    assert title(tab, CHART)[:2] == ["Delta no. 999", "W" * 30]


with open_tab() as tab:
    tab.before_each_page(HERE / "watch_text.js")
    the_name_is_the_title(tab)
    the_title_follows_another_tab(tab)
    every_delta_can_have_a_name(tab)
