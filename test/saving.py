#!/usr/bin/env -S python3 -B
"""Saves with a hundred long voyages on the shelf, and then with every delta and no room."""
import time

from chromium import FAILURE_NOTICE, open_tab, wait_until
from voyages import FINISHED

# Leaving the window saves at once. This gives the milliseconds that it takes.
SAVE = """(async () => {
    const start = performance.now()
    dispatchEvent(new Event('blur'))
    for (let turn = 0; turn < 100; turn++) await null
    return performance.now() - start
})()"""

# The same for the browser's own reading and writing of the whole shelf.
REWRITE = """{
    const start = performance.now()
    localStorage.spare = JSON.stringify(JSON.parse(localStorage.voyages))
    localStorage.removeItem('spare')
    performance.now() - start
}"""


def a_save_is_quick_beside_a_hundred_long_voyages(tab):
    # A person takes about three times as many acts as the old hand.
    others = [{"number": n, "heading": 0, "acts": FINISHED["acts"] * 3} for n in range(2, 102)]
    tab.open(others)
    saves, rewrites = [], []
    for casts in range(1, 21):
        tab.click("Cast ahead")
        saves.append(tab.run(SAVE))
        assert len(tab.stored_journals()[-1]["acts"]) == casts
        rewrites.append(tab.run(REWRITE))
    assert tab.stored_journals()[:100] == others

    # The fifth quickest of each is compared, so that a slow or busy machine doesn't matter. A save
    # takes about 0.9 rewrites, and would take 3 if it wrote every journal afresh.
    save, rewrite = sorted(saves)[4], sorted(rewrites)[4]
    assert save < 1.7 * rewrite, f"a save took {save:.0f} ms, and a rewrite {rewrite:.0f}"


def a_full_storage_drops_nothing_and_tearing_up_makes_room(tab):
    every = [{**FINISHED, "number": n} for n in range(999, 0, -1)]
    tab.open(every)
    tab.fill_storage()
    tab.click("Cast ahead")
    wait_until(lambda: tab.shows(FAILURE_NOTICE))
    assert tab.stored_journals() == every

    tab.tear_up()
    wait_until(lambda: not tab.shows(FAILURE_NOTICE))
    left = tab.stored_journals()
    for stamp in ["named_at", "steered_at"]:
        assert abs(left[-1].pop(stamp) / 1000 - time.time()) < 300
    assert left == every[:998] + [{"number": 1, "heading": 0, "acts": [], "serial": 1}]


with open_tab() as tab:
    a_save_is_quick_beside_a_hundred_long_voyages(tab)
    a_full_storage_drops_nothing_and_tearing_up_makes_room(tab)
