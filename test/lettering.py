#!/usr/bin/env -S python3 -B
"""Reads back the very text that the canvases are given."""
import collections
import re

from chromium import HERE, open_tab, wait_until
from voyages import FINISHED

CHART = "document.querySelector('.chart canvas')"
VIEW = "document.querySelector('.lookout canvas')"


def texts(tab, canvas):
    return [text for text, _, _ in tab.run(f"written({canvas})")]


def figures(tab, canvas):
    return [text for text in texts(tab, canvas) if re.fullmatch(r"−?\d+", text)]


def a_figure_has_its_own_digits(tab):
    tab.open([])
    tab.click("Cast left")
    assert "111 in on the line − 24 of tide" in tab.text(".remark")
    assert figures(tab, CHART) == ["87"], figures(tab, CHART)


def every_figure_is_one_that_the_log_gives(tab):
    tab.open([FINISHED])
    tab.click("Download chart")
    tab.wait_for("window.exported")
    lettered = figures(tab, "exported")
    assert set("".join(lettered)) == set("−0123456789")

    tab.click("Log")
    logged = []
    while True:
        logged += tab.run("[...document.querySelectorAll('td strong')].map(cell => cell.textContent)")
        if tab.run("""document.querySelector('[aria-label="Next page"]')
                .matches(':disabled, [aria-disabled=true]')"""):
            break
        tab.click("Next page")
    strays = collections.Counter(lettered) - collections.Counter(logged)
    assert not strays, strays


def a_tag_gives_the_water_that_is_there_now(tab):
    tab.open([])
    tab.click("Cast ahead")
    assert texts(tab, VIEW) == ["65 in"], texts(tab, VIEW)
    for tide, hour, tag in [("high", "10:06", "89 in"), ("low", "16:18", "41 in")]:
        tab.click(f"Wait for {tide} water")
        wait_until(lambda: tab.text(".hour") == f"Day 1, {hour}")
        tab.draw()
        assert texts(tab, VIEW) == [tag], texts(tab, VIEW)


with open_tab() as tab:
    tab.before_each_page(HERE / "watch_text.js")
    a_figure_has_its_own_digits(tab)
    every_figure_is_one_that_the_log_gives(tab)
    a_tag_gives_the_water_that_is_there_now(tab)
