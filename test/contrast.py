#!/usr/bin/env python3
"""The board and the slip keep their meaning with forced colors, which a page test can't turn on."""
from support import scenes
from support.chromium import Tab, browser
from support.pictures import CONTRAST_THEMES, changes, picture, set_theme, with_and_without
from support.scenes import cell

# Fewer changed pixels than this might be overlooked.
PLAIN_TO_SEE = 16

faults = []


def expect(is_right, fault):
    if not is_right:
        faults.append(fault)


def shows(tab, selector, *classes):
    return len(changes(*with_and_without(tab, selector, *classes))) >= PLAIN_TO_SEE


def is_readable(tab, selector):
    fade = "(selector, opacity) => { document.querySelector(selector).style.opacity = opacity }"
    drawn = picture(tab, selector)
    tab.run(fade, selector, "0")
    hidden = picture(tab, selector)
    tab.run(fade, selector, "")
    return len(changes(drawn, hidden, least_contrast=4.5)) >= 4


def check_wrong_marks(tab, theme):
    scenes.two_wrong_rests(tab)
    for worker in range(3):
        for shift in [4, 6]:
            stands_out = shows(tab, cell(worker, shift), "advised")
            expect(stands_out == (worker == 1), f"{theme}: the hint and rest {worker}-{shift}")
            expect(not shows(tab, cell(worker, shift), "inked", "solid"), f"{theme}: a rest is in ink")

    expect(shows(tab, cell(0, 2), "inked", "solid"), f"{theme}: a rest in ink looks stamped")


def check_fault_and_roll_call(tab, theme):
    scenes.fault_and_roll_call(tab)
    lamps = "[role=row]:last-child > :nth-child(3)"
    for selector, classes, is_shown in [
        (cell(3, 5), ["blamed"], True),
        (cell(3, 6), ["blamed"], True),
        (cell(0, 0), ["inked", "solid"], True),
        (cell(0, 8), ["inked", "solid"], False),
        (cell(0, 1), ["off"], True),
        (cell(0, 4), ["off"], False),
        (".heading:has(#heading-0)", ["called"], True),
        (cell(3, 0), ["called"], True),
        (f"{lamps} [data-machine=spinner]", ["lit"], True),
        (f"{lamps} [data-machine=loom]", ["lit"], False),
    ]:
        expect(shows(tab, selector, *classes) == is_shown, f"{theme}: {selector} as {classes[0]}")

    assert tab.text(".who:last-of-type") == "Edie"
    expect(is_readable(tab, ".who:last-of-type"), f"{theme}: Edie can't be read")


with browser() as chromium:
    tab = Tab(chromium)
    for theme in CONTRAST_THEMES:
        set_theme(tab, theme)
        check_wrong_marks(tab, theme)
        check_fault_and_roll_call(tab, theme)

assert not faults, "\n".join(["", *faults])
