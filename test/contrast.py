#!/usr/bin/env python3
"""The board and the slip keep their meaning with forced colors, which a page test can't turn on."""
import concurrent.futures
import itertools

from support import scenes
from support.chromium import Tab, browser
from support.faults import expect, report
from support.pictures import CONTRAST_THEMES, changes, picture, set_theme, with_and_without
from support.scenes import cell

# Fewer changed pixels than this might be overlooked.
PLAIN_TO_SEE = 16


def shows(tab, selector, *classes):
    return len(changes(*with_and_without(tab, selector, *classes))) >= PLAIN_TO_SEE


def is_readable(tab, selector):
    fade = "(selector, opacity) => { document.querySelector(selector).style.opacity = opacity }"
    drawn = picture(tab, selector, margin=1)
    tab.run(fade, selector, "0")
    hidden = picture(tab, selector, margin=1)
    tab.run(fade, selector, "")
    return len(changes(drawn, hidden, least_contrast=4.5)) >= 4


def check_wrong_marks(tab, theme):
    scenes.two_wrong_rests(tab)
    for worker in range(3):
        for shift in [4, 6]:
            stands_out = shows(tab, cell(worker, shift), "advised")
            expect(stands_out == (worker == 1), f"{theme}: the hint and rest {worker}-{shift}")
            expect(not shows(tab, cell(worker, shift), "inked", "solid"), f"{theme}: a rest is in ink")

    expect(shows(tab, cell(0, 2), "inked", "solid"), f"{theme}: a rest in ink looks stamped")


def check_fault_and_roll_call(tab, theme):
    scenes.fault_and_roll_call(tab)
    lamps = "[role=row]:last-child > :nth-child(3)"
    for selector, classes, is_shown in [
        (cell(3, 5), ["blamed"], True),
        (cell(3, 6), ["blamed"], True),
        (cell(0, 0), ["inked", "solid"], True),
        (cell(0, 8), ["inked", "solid"], False),
        (cell(0, 1), ["off"], True),
        (cell(0, 4), ["off"], False),
        (".heading:has(#heading-0)", ["called"], True),
        (cell(3, 0), ["called"], True),
        (f"{lamps} [data-machine=spinner]", ["lit"], True),
        (f"{lamps} [data-machine=loom]", ["lit"], False),
    ]:
        expect(shows(tab, selector, *classes) == is_shown, f"{theme}: {selector} as {classes[0]}")

    assert tab.text(".who:last-of-type") == "Edie"
    expect(is_readable(tab, ".who:last-of-type"), f"{theme}: Edie can't be read")


# Each part is tried in every look that any scene gives it, so a new class is tested unasked.
PARTS = [
    ".cell:not(.echo):has(.preview)",
    ".cell:not(.echo):has(button > .machine)",
    ".cell:not(.echo):has(button > .rest)",
    ".cell.echo",
    ".cell .machine",
    ".cell .rest",
    ".heading:not(.echo)",
    ".worker",
    ".tally",
    ".lamps span",
    ".stamp",
    ".remarks li",
    "nav a",
]

LOOKS = """part => [...document.querySelectorAll(part)].map(it => JSON.stringify(
    ["class", "aria-pressed", "aria-current", "data-standing"].map(name => [name, it.getAttribute(name)])
))"""

# A copy of the page stays as it's put, while the mill runs on.
FREEZE = "() => { const wall = document.querySelector('.wall'); wall.replaceWith(wall.cloneNode(true)) }"

CHOOSE = """part => {
    document.querySelector("[data-tried]")?.removeAttribute("data-tried")
    document.querySelector(part).dataset.tried = ""
}"""

DRESS = """look => {
    const it = document.querySelector("[data-tried]")
    for (const [name, value] of JSON.parse(look)) {
        if (value) it.setAttribute(name, value); else it.removeAttribute(name)
    }
}"""

# Sorts the words and symbols into kinds, by the classes on them and round them.
WORDS_AND_SYMBOLS = """() => {
    const kind = it => it.matches(".wall") ? "" : `${kind(it.parentElement)} ${it.localName}.${it.classList}`
        + (it.ariaPressed ?? it.ariaCurrent ?? it.dataset.standing ?? "")
    const has_words = it => [...it.childNodes].some(node => node instanceof Text && node.data.trim())
    const found = [...document.querySelectorAll(".board *, .slip *, .stamps *, header *, .remarks *")]
        .filter(it => it.checkVisibility() && !it.closest(".face, .sr-only"))
        .filter(it => it.matches("svg:not(.cover), line, .missing") || has_words(it))
    for (const it of found) it.dataset.kind = kind(it)
    return found.map(it => it.dataset.kind)
}"""


def check_all_is_readable(tab, already_read):
    for kind in sorted(set(tab.run(WORDS_AND_SYMBOLS)) - already_read):
        already_read.add(kind)
        for theme in CONTRAST_THEMES:
            set_theme(tab, theme)
            expect(is_readable(tab, f'[data-kind="{kind}"]'), f"{theme}:{kind} can't be read")


def check_looks_differ(tab, part, looks):
    own_look = tab.run(LOOKS, part)[0]
    tab.run(CHOOSE, part)
    pictures = {}
    for theme in ["usual", *CONTRAST_THEMES]:
        set_theme(tab, theme)
        for look in looks:
            tab.run(DRESS, look)
            pictures[theme, look] = picture(tab, "[data-tried]", margin=4)

    tab.run(DRESS, own_look)
    for one, other in itertools.combinations(looks, 2):
        if pictures["usual", one] == pictures["usual", other]:
            continue
        for theme in CONTRAST_THEMES:
            changed = changes(pictures[theme, one], pictures[theme, other])
            expect(len(changed) >= PLAIN_TO_SEE, f"{theme}: {part} is alike as {one} and {other}")


def check_every_scene(tab):
    """Whatever differs in the usual colors differs plainly in both themes, and all can be read."""
    looks = {part: set() for part in PARTS}
    already_read = set()
    for scene in scenes.ALL:
        scene(tab)
        tab.run(FREEZE)
        check_all_is_readable(tab, already_read)
        for part in PARTS:
            looks[part].update(tab.run(LOOKS, part))

    for scene in scenes.ALL:
        scene(tab)
        tab.run(FREEZE)
        for part in [part for part in looks if tab.run(LOOKS, part)]:
            check_looks_differ(tab, part, sorted(looks.pop(part)))

    assert not looks, f"no scene has {list(looks)}"


def check_at(width):
    with browser() as chromium:
        tab = Tab(chromium)
        tab.resize(width, 1400)
        for theme in CONTRAST_THEMES:
            set_theme(tab, theme)
            check_wrong_marks(tab, theme)
            check_fault_and_roll_call(tab, theme)

        check_every_scene(tab)


# On a phone the board is turned on its side.
with concurrent.futures.ThreadPoolExecutor() as threads:
    list(threads.map(check_at, [1280, 390]))

report()
