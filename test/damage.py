#!/usr/bin/env -S python3 -B
"""Goes on saving beside a damaged chart, within the browser's real quota."""
from chromium import DAMAGE_NOTICE, FAILURE_NOTICE, open_tab
from voyages import FINISHED, NORTH, as_text, cast, shelf_text

ONE_CAST = {"number": 1, "acts": [cast(56, 114)]}


def spoil(journals, number):
    """Changes the first digit of one chart's acts. Gives the shelf's text, and that chart's."""
    whole = as_text(next(it for it in journals if it["number"] == number))
    digit = next(at for at in range(whole.index("["), len(whole)) if whole[at].isdigit())
    spoiled = whole[:digit] + "x" + whole[digit + 1:]
    return shelf_text(journals).replace(whole, spoiled), spoiled


def reopened(tab, number):
    tab.visit(number)
    return tab.text(".hour") + ". " + tab.run("document.querySelector('.chart canvas').ariaLabel")


def others_saved(tab):
    return [it for it in tab.stored_journals() if it["number"] != 1]


def acts_saved(tab):
    return len(tab.stored_journals()[-1]["acts"])


def one_chart_of_999_is_damaged(tab):
    others = [{**FINISHED, "number": n} for n in range(2, 1000)]
    text, spoiled = spoil([ONE_CAST] + others, 500)
    tab.store(text)
    tab.visit(1)
    assert tab.shows(DAMAGE_NOTICE)
    tab.click("Cast left")
    assert (seen := reopened(tab, 1)) == "Day 1, 07:04. Your chart, with 2 depths", seen
    tab.tear_up()
    for number in [1, 500]:
        assert (seen := reopened(tab, number)) == "Day 1, 07:00. Your chart, with 0 depths", seen
    assert spoiled in tab.unread_text()
    assert others_saved(tab) == [it for it in others if it["number"] != 500]


def check_with_room(tab, text, spoiled, others, room):
    """A cast needs under 200 characters, and tearing up a finished chart needs none."""
    tab.store(text)
    tab.fill_storage(room)
    tab.visit(1)
    assert tab.shows(DAMAGE_NOTICE)
    for casts in [1, 2]:
        tab.click("Cast left")
        tab.run("dispatchEvent(new Event('blur'))")
        tab.draw()
        assert tab.shows(FAILURE_NOTICE) == (room < 200), (room, casts)
        if room < 200:
            assert tab.stored_text() == text
        else:
            assert acts_saved(tab) == len(FINISHED["acts"]) + casts, (room, casts)

        # Whatever room a copy of the whole text has left may run out later.
        if room > 2 * len(text):
            assert casts == 2 or tab.unread_text() == text
            tab.run("localStorage.removeItem('filler')")
            tab.fill_storage()

    tab.tear_up()
    assert not tab.shows(FAILURE_NOTICE) and acts_saved(tab) == 0, room
    assert tab.unread_text().count(spoiled) == 1 and others_saved(tab) == others, room


def damage_never_takes_the_room_that_a_save_needs(tab):
    readable = [{**FINISHED, "number": n} for n in [3, 4, 1]]
    for acts in [[NORTH], FINISHED["acts"] * 10]:
        text, spoiled = spoil([{"number": 2, "acts": acts}] + readable, 2)
        copy = len("voyages.unread") + len(text)
        for room in [0, 200, len(spoiled) + 200, copy - 1, copy, 3 * copy]:
            check_with_room(tab, text, spoiled, readable[:2], room)


with open_tab() as tab:
    one_chart_of_999_is_damaged(tab)
    damage_never_takes_the_room_that_a_save_needs(tab)
