#!/usr/bin/env -S python3 -B
"""Runs the track up to a figure from the west, where it mustn't look like a minus sign."""
from chromium import HERE, open_tab
from voyages import EAST, NORTH, WEST, cast, wait

CAST = cast(57, 118)

# Whether there's any track along the middle of a stretch of row 118. The title is at column 37.5, so
# that and the figure at (57, 118) give the scale.
HAS_TRACK = """((from, to) => {
    const texts = written(document.querySelector('.chart canvas'))
    const [title, figure] = [texts[0], texts.find(([text]) => text == '87')]
    const scale = (figure[1] - title[1]) / (57 - 37.5)
    const [left, right] = [from, to].map(column => Math.round(figure[1] + (column - 57) * scale))
    return track.getImageData(left, figure[2], right - left, 1).data.some(value => value > 100)
})(%f, %f)"""


def the_track_stops_short_of_a_figure(tab):
    # The track is solid at 07:10, and mostly broken at low water.
    for waits in [[], [wait(548)]]:
        for size in [(1280, 800), (1920, 1200), (390, 844), (844, 390)]:
            tab.resize(*size)
            tab.open([{"number": 1, "acts": [CAST] + [WEST] * 2 + [EAST] * 3 + [NORTH] * 3 + waits}])
            for zoom in range(3):
                where = (waits, size, zoom)
                assert tab.run("painting.map(figure => figure.text)") == ["87"], where
                assert not tab.run("faults"), (where, tab.run("faults"))
                assert tab.run(HAS_TRACK % (54, 55)), where
                tab.click("Zoom in")


def a_figure_that_is_left_out_leaves_no_gap(tab):
    # The figure has given way to the boat, so the track should be as it is with no figure.
    pictures = []
    for first in [CAST, wait(2)]:
        tab.open([{"number": 1, "acts": [first] + [WEST] * 2 + [EAST] * 3}])
        assert not tab.run("painting.length")
        pictures.append(tab.run("track.getImageData(0, 0, 2000, 2000).data.reduce((a, b) => a + b)"))
    assert pictures[0] == pictures[1] > 0, pictures


with open_tab() as tab:
    tab.before_each_page(HERE / "watch_text.js")
    tab.before_each_page(HERE / "watch_figures.js")
    the_track_stops_short_of_a_figure(tab)
    a_figure_that_is_left_out_leaves_no_gap(tab)
