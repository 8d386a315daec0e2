"""Brings the page to states that are worth looking at."""
from .pictures import keep_still


def square(worker, shift):
    return f"#square-{worker}-{shift}"


def cell(worker, shift):
    return f".cell:has({square(worker, shift)})"


def open_blank(tab, roster):
    tab.run("() => { if (origin != 'null') localStorage.clear() }")
    tab.visit(roster)
    keep_still(tab)


def stamp(tab, key, squares):
    tab.press(key)
    for worker, shift in squares:
        tab.click(square(worker, shift))


def two_wrong_rests(tab):
    open_blank(tab, 1)
    stamp(tab, "r", [(worker, shift) for worker in range(3) for shift in [4, 6]])
    tab.click("#hint")


def fault_and_roll_call(tab):
    open_blank(tab, 3)
    stamp(tab, "d", [(3, 5)])
    stamp(tab, "2", [(0, 8)])
    tab.click("#heading-0")


def shortage_with_no_room(tab):
    open_blank(tab, 1)
    stamp(tab, "r", [(worker, shift) for worker in range(3) for shift in [6, 7, 8]])
    stamp(tab, "1", [(0, 4)])


def wrong_mark_at_fault(tab):
    fault_and_roll_call(tab)
    tab.click("#hint")


def dotted_squares(tab):
    open_blank(tab, 6)
    for _ in range(29):
        tab.press("h")

    assert tab.text(".hint-text").startswith("Edie still owes 5 shifts")


def contradicted_remark(tab):
    open_blank(tab, 4)
    stamp(tab, "r", [(2, 6)])


def running_mill(tab):
    open_blank(tab, 1)
    for _ in range(10):
        tab.press("h")

    tab.run("""async () => {
        while (!document.querySelector(".cell.now")) await new Promise(requestAnimationFrame)
    }""")


def mended_badge(tab):
    running_mill(tab)
    tab.visit(2)
    keep_still(tab)


ALL = [
    fault_and_roll_call,
    two_wrong_rests,
    shortage_with_no_room,
    wrong_mark_at_fault,
    dotted_squares,
    contradicted_remark,
    running_mill,
    mended_badge,
]
