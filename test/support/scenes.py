"""Brings the page to states that are worth looking at."""
from .pictures import keep_still


def square(worker, shift):
    return f"#square-{worker}-{shift}"


def cell(worker, shift):
    return f".cell:has({square(worker, shift)})"


def open_blank(tab, roster):
    tab.run("() => { if (origin != 'null') localStorage.clear() }")
    tab.visit(roster)
    keep_still(tab)


def stamp(tab, key, squares):
    tab.press(key)
    for worker, shift in squares:
        tab.click(square(worker, shift))


def two_wrong_rests(tab):
    open_blank(tab, 1)
    stamp(tab, "r", [(worker, shift) for worker in range(3) for shift in [4, 6]])
    tab.click("#hint")


def fault_and_roll_call(tab):
    open_blank(tab, 3)
    stamp(tab, "d", [(3, 5)])
    stamp(tab, "2", [(0, 8)])
    tab.click("#heading-0")
