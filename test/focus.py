#!/usr/bin/env python3
"""The keyboard's ring shows on the square that has the focus, which only a picture can tell."""
import concurrent.futures

from support import scenes
from support.chromium import Tab, browser
from support.faults import expect, report
from support.pictures import changes, picture, set_theme, with_and_without
from support.scenes import square

BLUE, BLACK, WHITE = map(bytes.fromhex, ["2f5f9c", "000000", "ffffff"])

# The pixels across the ring, from the outside in. In a contrast theme it's the color of so much
# else that it needs a clear line round it.
RINGS = {"usual": [BLUE] * 3, "light": [WHITE] + [BLACK] * 3, "dark": [BLACK] + [WHITE] * 3}
MARGIN = 4
EDIE = 4


def focus(tab, selector):
    tab.run("selector => document.querySelector(selector).focus()", selector)


def has_ring(tab, theme, selector):
    """Whether an unbroken band, three pixels thick, runs along each of a square's sides."""
    rows = picture(tab, selector, margin=MARGIN)
    columns = list(zip(*rows))

    def is_crossed(line):
        inward = list(line[:MARGIN + 3])
        return any(inward[at:at + len(RINGS[theme])] == RINGS[theme] for at in range(MARGIN))

    lines = rows[MARGIN:-MARGIN] + columns[MARGIN:-MARGIN]
    return all(is_crossed(line) and is_crossed(line[::-1]) for line in lines)


def is_dotted(tab, theme, id):
    """Whether dots plainly show, over at least half as many pixels as there are round the square."""
    dotted, bare = with_and_without(tab, f".cell:has(#{id})", "dotted")

    # The usual dots are brown, and on a phone they lie over the colored edge of an advised mark.
    least_contrast = 2 if theme == "usual" else 3
    return len(changes(dotted, bare, least_contrast)) >= len(dotted) + len(dotted[0])


def check_along_dotted_squares(tab, theme, onward):
    scenes.dotted_squares(tab)
    dotted = tab.run("() => [...document.querySelectorAll('.dotted button')].map(it => it.id)")
    assert len(dotted) == 8
    way = [square(EDIE, shift) for shift in [8, 9, 10]]
    focus(tab, square(EDIE, 7))
    for here in way:
        tab.press(onward)
        assert "#" + tab.run("() => document.activeElement.id") == here
        ringed = [it for it in way if has_ring(tab, theme, it)]
        expect(ringed == [here], f"{theme}: the focus is on {here}, and the ring on {ringed}")
        for id in dotted:
            expect(is_dotted(tab, theme, id), f"{theme}: {id} has no dots while the focus is on {here}")


LOOKS = "() => [...document.querySelectorAll('.cell:not(.echo)')].map(it => it.className)"
DRESS = "look => { for (const it of document.querySelectorAll('.cell:not(.echo)')) it.className = look }"


def check_every_look(tab, theme):
    """Gives a square and its neighbors each look that any scene has, and looks for the ring."""
    looks = set()
    for scene in scenes.ALL:
        scene(tab)
        looks.update(tab.run(LOOKS))

    # The first of these is blank, and the second has a mark.
    scenes.fault_and_roll_call(tab)
    for here in [square(1, 8), square(2, 9)]:
        for look in sorted(looks):
            tab.run(DRESS, look)
            tab.run("() => document.activeElement.blur()")
            expect(not has_ring(tab, theme, here), f"{theme}: {look} passes for the ring")
            focus(tab, here)
            expect(has_ring(tab, theme, here), f"{theme}: no ring on {look}")


def check_in(theme):
    with browser() as chromium:
        tab = Tab(chromium)
        set_theme(tab, theme)
        for width, onward in [(1280, "ArrowRight"), (390, "ArrowDown")]:
            tab.resize(width, 1400)
            check_along_dotted_squares(tab, theme, onward)
            check_every_look(tab, theme)


with concurrent.futures.ThreadPoolExecutor() as threads:
    list(threads.map(check_in, RINGS))

report()
