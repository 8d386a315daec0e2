#!/usr/bin/env python3
"""The keyboard's ring shows on the square that has the focus, which only a picture can tell."""
import concurrent.futures

from support import scenes
from support.chromium import Tab, browser
from support.pictures import CONTRAST_THEMES, changes, picture, set_theme, with_and_without
from support.scenes import square

THEMES = ["usual", *CONTRAST_THEMES]
BLUE = bytes.fromhex("2f5f9c")
EDIE = 4

faults = []


def expect(is_right, fault):
    if not is_right:
        faults.append(fault)


def focus(tab, selector):
    tab.run("selector => document.querySelector(selector).focus()", selector)


def is_ring(changed, width, height):
    """Whether the changes run all along each edge of a picture, corners apart."""
    sides = [
        ({x for x, y in changed if y < 6}, width),
        ({x for x, y in changed if y >= height - 6}, width),
        ({y for x, y in changed if x < 6}, height),
        ({y for x, y in changed if x >= width - 6}, height),
    ]
    return all(side >= set(range(8, length - 8)) for side, length in sides)


def has_ring(theme, plain, focused):
    """The usual ring is known by its blue, and a contrast theme's has to stand out by its shade."""
    if theme == "usual":
        changed = [(x, y) for x, y in changes(plain, focused, 1) if focused[y][x] == BLUE]
    else:
        changed = changes(plain, focused)

    return is_ring(changed, len(plain[0]), len(plain))


def is_dotted(tab, id):
    """Whether dots plainly show, over at least half as many pixels as there are round the square."""
    dotted, bare = with_and_without(tab, f".cell:has(#{id})", "dotted")
    return len(changes(dotted, bare)) >= len(dotted) + len(dotted[0])


def check_along_dotted_squares(tab, theme, onward):
    scenes.dotted_squares(tab)
    dotted = tab.run("() => [...document.querySelectorAll('.dotted button')].map(it => it.id)")
    assert len(dotted) == 8
    way = [square(EDIE, shift) for shift in [8, 9, 10]]
    plain = {selector: picture(tab, selector, margin=2) for selector in way}
    focus(tab, square(EDIE, 7))
    for here in way:
        tab.press(onward)
        assert "#" + tab.run("() => document.activeElement.id") == here
        ringed = [it for it in way if has_ring(theme, plain[it], picture(tab, it, margin=2))]
        expect(ringed == [here], f"{theme}: the focus is on {here}, and the ring on {ringed}")
        for id in dotted:
            expect(is_dotted(tab, id), f"{theme}: {id} has no dots while the focus is on {here}")


LOOKS = "() => [...document.querySelectorAll('.cell:not(.echo)')].map(it => it.className)"
DRESS = "look => { for (const it of document.querySelectorAll('.cell:not(.echo)')) it.className = look }"


def check_every_look(tab, theme):
    """Gives a square and its neighbors each look that any scene has, and looks for the ring."""
    looks = set()
    for scene in scenes.ALL:
        scene(tab)
        looks.update(tab.run(LOOKS))

    # The first of these is blank, and the second has a mark.
    scenes.fault_and_roll_call(tab)
    for here in [square(1, 8), square(2, 9)]:
        for look in sorted(looks):
            tab.run(DRESS, look)
            tab.run("() => document.activeElement.blur()")
            plain = picture(tab, here, margin=2)
            focus(tab, here)
            focused = picture(tab, here, margin=2)
            expect(has_ring(theme, plain, focused), f"{theme}: no ring on {look}")


def check_in(theme):
    with browser() as chromium:
        tab = Tab(chromium)
        set_theme(tab, theme)
        for width, onward in [(1280, "ArrowRight"), (390, "ArrowDown")]:
            tab.resize(width, 1400)
            check_along_dotted_squares(tab, theme, onward)
            check_every_look(tab, theme)


with concurrent.futures.ThreadPoolExecutor() as threads:
    list(threads.map(check_in, THEMES))

assert not faults, "\n".join(["", *sorted(set(faults))])
