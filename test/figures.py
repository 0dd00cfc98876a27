#!/usr/bin/env -S python3 -B
"""Crowds each kind of mark with figures, and checks that none is hidden at any zoom."""
from chromium import HERE, open_tab, wait_until
from voyages import EAST, FINISHED, NORTH, WEST, cast, spot_after, square_around, wait


def sounded_all_round(acts):
    """Adds a cast at every spot within reach of where these acts leave the boat."""
    return acts + [cast(*spot) for spot in square_around(*spot_after(acts))]


def check(tab, what, may_be_bare=False):
    assert may_be_bare or tab.run("painting.length"), f"{what}: nothing was lettered"
    faults = tab.run("[...new Set(faults)]")
    assert not faults, f"{what}: {', '.join(faults)}"


VOYAGES = {
    "the rumor": sounded_all_round(FINISHED["acts"][:56]),
    "Saltpost": sounded_all_round(FINISHED["acts"][:71]),
    "the sea": sounded_all_round(FINISHED["acts"]),
    "the buoy": sounded_all_round(FINISHED["acts"]) + [EAST] * 5,
    "red crosses": sounded_all_round([]) + [wait(620)]
    + [EAST] * 5 + [WEST] * 9 + [EAST] * 3 + [NORTH] * 7,
}


def no_mark_hides_a_figure_at_any_scale(tab):
    heading = 0
    for name, acts in VOYAGES.items():
        for size in [(1280, 800), (844, 390), (1920, 1200)]:
            heading += 0.55
            tab.resize(*size)
            tab.open([{"number": 1, "heading": heading, "acts": acts}])
            for button in ["Zoom in", "Show all"] + ["Zoom in"] * 3:
                tab.click(button)
                # From furthest out on a phone, there may be room for no figure.
                is_tiny = size[1] == 390 and button == "Show all"
                check(tab, f"{name}, at {size}, by {button}", may_be_bare=is_tiny)
        tab.click("Download chart")
        check(tab, f"{name}, in the download")

        # The opening zoom has another scale in each window, and so other figures by each mark.
        tab.open([{"number": 1, "heading": heading, "acts": acts}])
        for width in range(900, 2100, 80):
            tab.resize(width, width * 3 // 4)
            tab.draw()
            check(tab, f"{name}, at a width of {width}")


def the_pilots_dots_hide_no_figure(tab):
    # They lie over the water that has been sounded.
    tab.open([{"number": 1, "acts": sounded_all_round([wait(186)])}])
    x, y = tab.run("""{
        const box = document.querySelector('.chart canvas').getBoundingClientRect();
        [box.x + box.width / 2, box.y + box.height / 2]
    }""")
    for event in ["mousePressed", "mouseReleased"]:
        tab.send("Input.dispatchMouseEvent", type=event, x=x, y=y, button="left", clickCount=1)
    wait_until(lambda: tab.text(".hour") >= "Day 1, 15:08")
    check(tab, "under the pilot")


with open_tab() as tab:
    tab.before_each_page(HERE / "watch_figures.js")
    no_mark_hides_a_figure_at_any_scale(tab)
    the_pilots_dots_hide_no_figure(tab)
