"""Takes pictures of parts of the page, in the usual colors or a contrast theme, and compares them."""
import base64
import functools
import struct
import zlib

CONTRAST_THEMES = ["light", "dark"]


def set_theme(tab, theme):
    forced = "none" if theme == "usual" else "active"
    features = {"forced-colors": forced, "prefers-color-scheme": "dark" if theme == "dark" else "light"}
    tab.send("Emulation.setEmulatedMedia", features=[{"name": n, "value": v} for n, v in features.items()])


def keep_still(tab):
    tab.run("""() => {
        const sheet = new CSSStyleSheet()
        sheet.replaceSync("* { animation: none !important; transition: none !important }")
        document.adoptedStyleSheets = [sheet]
    }""")


def picture(tab, selector, margin=0):
    """The rows of an element's pixels, each of which is its red, green and blue."""
    clip = tab.run("""(selector, margin) => {
        const box = document.querySelector(selector).getBoundingClientRect()
        const [left, top, right, bottom] = [box.left, box.top, box.right, box.bottom].map(Math.round)
        return {
            x: left + scrollX - margin,
            y: top + scrollY - margin,
            width: right - left + 2 * margin,
            height: bottom - top + 2 * margin,
            scale: 1,
        }
    }""", selector, margin)
    shot = tab.send("Page.captureScreenshot", clip=clip, optimizeForSpeed=True)
    return read_png(base64.b64decode(shot["data"]))


def read_png(png):
    width, height, _, kind = struct.unpack(">IIBB", png[16:26])
    size = {2: 3, 6: 4}[kind]
    packed, at = b"", 8
    while at < len(png):
        length, name = struct.unpack(">I4s", png[at:at + 8])
        if name == b"IDAT":
            packed += png[at + 8:at + 8 + length]
        at += length + 12

    data, stride = zlib.decompress(packed), 1 + width * size
    rows, line = [], bytes(stride - 1)
    for start in range(0, height * stride, stride):
        assert data[start] == 2, "Chromium's quick pictures give each row as a change from the last"
        line = bytes((a + b) % 256 for a, b in zip(line, data[start + 1:start + stride]))
        rows.append([line[x:x + 3] for x in range(0, len(line), size)])

    return rows


@functools.cache
def luminance(pixel):
    red, green, blue = (c / 3294.6 if c <= 10 else ((c / 255 + 0.055) / 1.055) ** 2.4 for c in pixel)
    return 0.2126 * red + 0.7152 * green + 0.0722 * blue


def contrast(one, other):
    """WCAG's ratio, from 1 to 21. It asks for 3 for a shape, and 4.5 for text."""
    darker, lighter = sorted([luminance(one), luminance(other)])
    return (lighter + 0.05) / (darker + 0.05)


def changes(one, other, least_contrast=3):
    """The x and y of each pixel that's plainly different in two pictures."""
    return [
        (x, y)
        for y, rows in enumerate(zip(one, other))
        for x, (a, b) in enumerate(zip(*rows))
        if a != b and contrast(a, b) >= least_contrast
    ]


def with_and_without(tab, selector, *classes):
    """Pictures of an element as it is, and with some classes taken off it and what's in it."""
    before = picture(tab, selector)
    tab.run("""(selector, classes) => {
        const element = document.querySelector(selector)
        window.undressed = [element, ...element.querySelectorAll("*")]
            .filter(it => classes.some(name => it.classList.contains(name)))
            .map(it => [it, it.className])
        for (const [it] of undressed) it.classList.remove(...classes)
    }""", selector, classes)
    after = picture(tab, selector)
    tab.run("() => { for (const [it, classes] of undressed) it.className = classes }")
    return before, after
