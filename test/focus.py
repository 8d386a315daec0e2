#!/usr/bin/env python3
"""The keyboard's ring shows on the square that has the focus, which only a picture can tell."""
from support import scenes
from support.chromium import Tab, browser
from support.pictures import CONTRAST_THEMES, changes, picture, set_theme, with_and_without
from support.scenes import square

THEMES = ["usual", *CONTRAST_THEMES]
EDIE = 4

faults = []


def expect(is_right, fault):
    if not is_right:
        faults.append(fault)


def focus(tab, selector):
    tab.run("selector => document.querySelector(selector).focus()", selector)


def is_ring(changed, width, height):
    """Whether the changes run all along each edge of a picture, corners apart."""
    sides = [
        ({x for x, y in changed if y < 6}, width),
        ({x for x, y in changed if y >= height - 6}, width),
        ({y for x, y in changed if x < 6}, height),
        ({y for x, y in changed if x >= width - 6}, height),
    ]
    return all(side >= set(range(8, length - 8)) for side, length in sides)


def has_ring(plain, focused):
    return is_ring(changes(plain, focused), len(plain[0]), len(plain))


def is_dotted(tab, id):
    """Whether the dots are there to see, which is when about half of the way round is drawn."""
    dotted, bare = with_and_without(tab, f".cell:has(#{id})", "dotted")
    return len(changes(dotted, bare)) >= len(dotted) + len(dotted[0])


def check_along_dotted_squares(tab, theme):
    scenes.dotted_squares(tab)
    dotted = tab.run("() => [...document.querySelectorAll('.dotted button')].map(it => it.id)")
    assert len(dotted) == 8
    way = [square(EDIE, shift) for shift in [8, 9, 10]]
    plain = {selector: picture(tab, selector, margin=2) for selector in way}
    focus(tab, square(EDIE, 7))
    for here in way:
        tab.press("ArrowRight")
        assert "#" + tab.run("() => document.activeElement.id") == here
        ringed = [it for it in way if has_ring(plain[it], picture(tab, it, margin=2))]
        expect(ringed == [here], f"{theme}: the focus is on {here}, and the ring on {ringed}")
        for id in dotted:
            expect(is_dotted(tab, id), f"{theme}: {id} has no dots while the focus is on {here}")


with browser() as chromium:
    tab = Tab(chromium)
    for theme in THEMES:
        set_theme(tab, theme)
        check_along_dotted_squares(tab, theme)

assert not faults, "\n".join(["", *faults])
