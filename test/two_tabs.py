#!/usr/bin/env python3
"""One tab stamps on roster 8 while another is busy elsewhere, and neither loses anything.

Tabs in a page test take turns, but these really do run at once. An argument gives the seconds
between presses.
"""
import concurrent.futures
import itertools
import sys
import time

from support.chromium import Tab, browser

PAUSE = float(sys.argv[1]) if len(sys.argv) > 1 else 0.02
EDIE_ON_TUESDAY_NIGHT = "#square-4-3"


def holds_rest(tab, square):
    return tab.attribute(square, "aria-label").endswith(": rest")


def toggle_rest(tab, square, press):
    """Makes a square's nth press, and sees that it has stuck."""
    tab.click(square)
    time.sleep(PAUSE)
    assert holds_rest(tab, square) == (press % 2 == 1), f"press {press} was lost"
    assert tab.attribute("[aria-label=Undo]", "disabled") is None, f"press {press} can't be undone"


def keep_stamping(tab):
    for press in range(1, 352):
        toggle_rest(tab, EDIE_ON_TUESDAY_NIGHT, press)


def open_rosters(tab, is_over):
    for seed in itertools.takewhile(lambda _: not is_over(), itertools.count()):
        tab.visit(f"small-apprentice-{seed}")


def mark_and_ask_for_hints(tab, is_over):
    tab.visit(7)
    tab.press("r")
    square = "#" + tab.attribute(".cell:not(.inked, .echo) button", "id")

    # It ends on an odd press, which leaves a rest. Each hint counts, since the sheet has changed.
    presses = 0
    while presses % 2 == 0 or not is_over():
        presses += 1
        toggle_rest(tab, square, presses)
        tab.click("#hint")

    tab.visit(7)
    assert holds_rest(tab, square), "the second tab's rest wasn't saved"
    hints = presses
    while not tab.text(".verdict"):
        tab.press("h")
        tab.press("h")
        hints += 1

    assert tab.text(".verdict").endswith(f"with {hints} hints."), (hints, tab.text(".verdict"))


for meanwhile in [open_rosters, mark_and_ask_for_hints]:
    with browser() as chromium, concurrent.futures.ThreadPoolExecutor() as threads:
        first, second = Tab(chromium), Tab(chromium)
        first.visit(8)
        first.press("r")
        stamping = threads.submit(keep_stamping, first)
        meanwhile(second, stamping.done)
        stamping.result()
        first.visit(8)
        assert holds_rest(first, EDIE_ON_TUESDAY_NIGHT), "the rest wasn't saved"
