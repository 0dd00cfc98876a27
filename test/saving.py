#!/usr/bin/env -S python3 -B
"""Saves with a hundred long voyages on the shelf, and then with every delta and no room."""
import json
import time

from chromium import open_tab
from voyages import FINISHED

NOTICE = "document.body.innerText.includes(`Your changes couldn't be saved on this device.`)"

# Leaving the window saves at once. This gives the milliseconds that it takes.
SAVE = """(async () => {
    const start = performance.now()
    dispatchEvent(new Event('blur'))
    for (let turn = 0; turn < 100; turn++) await null
    return performance.now() - start
})()"""

# The same for the browser's own reading and writing of the whole shelf.
REWRITE = """{
    const start = performance.now()
    localStorage.spare = JSON.stringify(JSON.parse(localStorage.voyages))
    localStorage.removeItem('spare')
    performance.now() - start
}"""


def saved(tab):
    return json.loads(tab.run("localStorage.voyages"))["journals"]


with open_tab() as tab:
    # A person takes about three times as many acts as the old hand.
    others = [{"number": n, "heading": 0, "acts": FINISHED["acts"] * 3} for n in range(2, 102)]
    tab.open(others)
    saves, rewrites = [], []
    for casts in range(1, 21):
        tab.click("Cast ahead")
        saves.append(tab.run(SAVE))
        assert tab.run("JSON.parse(localStorage.voyages).journals.at(-1).acts.length") == casts
        rewrites.append(tab.run(REWRITE))
    assert saved(tab)[:100] == others

    # The fifth quickest of each is compared, so that a slow or busy machine doesn't matter. A save
    # takes about 0.9 rewrites, and would take 3 if it wrote every journal afresh.
    save, rewrite = sorted(saves)[4], sorted(rewrites)[4]
    assert save < 1.7 * rewrite, f"a save took {save:.0f} ms, and a rewrite {rewrite:.0f}"

    every = [{**FINISHED, "number": n} for n in range(999, 0, -1)]
    tab.open(every)
    tab.fill_storage()
    tab.click("Cast ahead")
    tab.wait_for(NOTICE)
    assert saved(tab) == every

    # Tearing up a chart makes room.
    for button in ["Another delta", "Start no. 1 again", "Tear it up"]:
        tab.click(button)
    tab.wait_for(f"!{NOTICE}")
    left = saved(tab)
    for stamp in ["named_at", "steered_at"]:
        assert abs(left[-1].pop(stamp) / 1000 - time.time()) < 300
    assert left == every[:998] + [{"number": 1, "heading": 0, "acts": [], "serial": 1}]
