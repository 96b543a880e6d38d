"""Prints the built site to PDF, for screens.py, and measures what's on the paper."""

import base64
import math

import chromium
import pdf
from chromium import Tab
from results import report

# In inches, and upright, since it's the page that has to ask for landscape.
PAPERS = {"A4": (8.27, 11.69), "US Letter": (8.5, 11)}
MIDNIGHT = "#171c3a"
GREETINGS = "Happy_60th.2C.0AYou.27re_60_.2D_well.2C_well.21"
MESSAGES = {
    "five lines": "Dear_Mom.2C.0A.0ASixty_years.2C_and_you_still_turn_every_day_upside_down.2E"
    ".0ALove.2C_Zoe_.26_Sam",
    "the longest message": ".0A".join(["W" * 36] * 6),
    "no message": "",
}

# The color of each stroke in a drawing on the page, and where it starts in that drawing.
STROKES = """selector => [...document.querySelectorAll(`${selector} path`)].map(path => {
    const matrix = document.querySelector(selector).getCTM().inverse().multiply(path.getCTM())
    const { x, y } = path.getPointAtLength(0).matrixTransform(matrix)
    return [path.closest("[stroke]").getAttribute("stroke"), x, y]
})"""

# The card shrinks as it turns on end.
START_TURNING = """async () => {
    document.querySelector(".stage .controls button").click()
    do await new Promise(requestAnimationFrame)
    while (document.querySelector("#card").getAttribute("transform").endsWith("scale(1)"))
}"""

TYPE = """(selector, text) => {
    const field = document.querySelector(selector)
    field.value = text
    field.dispatchEvent(new InputEvent("input", { bubbles: true }))
}"""


def print_page(tab, paper, with_extras):
    options = {"printBackground": with_extras, "displayHeaderFooter": with_extras}
    reply = tab.call("Page.printToPDF", paperWidth=paper[0], paperHeight=paper[1], **options)
    return pdf.read_only_page(base64.b64decode(reply["data"]))


def is_in_quarter(page, shape, column, row):
    """Whether it keeps 8 mm from the edges and folds, with half a millimeter for the pen."""
    across, down = page.width / 2, page.height / 2
    return all(
        8.5 <= x - column * across <= across - 8.5 and 8.5 <= y - row * down <= down - 8.5
        for x, y in shape.points
    )


def is_fold_mark(page, shape):
    is_faint = all(level >= 0xB0 for level in bytes.fromhex(shape.color[1:]))
    return is_faint and (
        all(abs(x - page.width / 2) < 0.5 for x, _ in shape.points)
        or all(abs(y - page.height / 2) < 0.5 for _, y in shape.points)
    )


def is_drawing(shapes, strokes, middle, scale):
    """Whether the shapes are those strokes and no others. A negative scale turns them over."""
    return len(shapes) == len(strokes) and all(
        shape.color == color
        and math.dist(shape.points[0], (middle[0] + scale * x, middle[1] + scale * y)) < 0.5
        for shape, (color, x, y) in zip(shapes, strokes)
    )


def faults(page, front, inside):
    """Compares a sheet with the two drawings on the page, and names what's wrong with it."""
    [paper, _border, *on_front] = [it for it in page.shapes if is_in_quarter(page, it, 1, 1)]
    message = [it for it in page.shapes if is_in_quarter(page, it, 0, 0)]
    marks = [it for it in page.shapes if is_fold_mark(page, it)]
    width = max(x for x, _ in paper.points) - min(x for x, _ in paper.points)
    x, y, scale = page.width / 4, page.height / 4, width / 700
    checks = {
        "it's landscape": page.width > page.height,
        "the front is 120 mm wide": width >= 120,
        "the front is on its paper": paper.color == MIDNIGHT,
        "the front is the card, upright": is_drawing(on_front, front, (3 * x, 3 * y), scale),
        "the message is upside down": is_drawing(message, inside, (x, y), -scale),
        "the message is dark": all(max(bytes.fromhex(it.color[1:])) < 0x40 for it in message),
        "the folds are marked": len(marks) == 4,
        "nothing else prints": not page.has_text
        and len(page.shapes) == 2 + len(on_front) + len(message) + len(marks),
    }
    return [name for name, holds in checks.items() if not holds]


def check(browser, home):
    for name, message in MESSAGES.items():
        link = f"?card=mom-wow-0.50-0.50-0.50-{GREETINGS}.0A{message}-quill-midnight-hints"
        tab = Tab(browser, home + link, scheme="dark")
        tab.wait_for("#card .greetings")
        front, inside = tab.run(STROKES, "#front"), tab.run(STROKES, "#inside")
        report(bool(inside) == bool(message), f"the page shows {name}")

        # This leaves a notice on the page, which mustn't be printed.
        tab.click("Copy link")
        tab.wait_for(".toast")
        for paper, size in PAPERS.items():
            for with_extras in [False, True]:
                tab.run(START_TURNING)
                wrong = faults(print_page(tab, size, with_extras), front, inside)
                extras = "with" if with_extras else "without"
                report(not wrong, f"{name} on {paper}, {extras} backgrounds {wrong or ''}")

    check_mistake(tab)


def check_mistake(tab):
    tab.run("() => { window.dialogs = 0; window.print = () => window.dialogs++ }")
    tab.run(TYPE, "#first_greeting", "Hi :)")
    tab.wait_for("#save-problem:not(:empty)")
    tab.click("Print card")
    page = print_page(tab, PAPERS["A4"], True)
    report(page.has_text and not page.shapes, "during a mistake, only text is printed")

    tab.run(TYPE, "#first_greeting", "Hi")
    tab.wait_for("#save-problem:empty")
    tab.click("Print card")
    dialogs = chromium.wait_for("the print dialog", lambda: tab.run("() => window.dialogs"))
    report(dialogs == 1, "Print card opens the dialog, but not during the mistake")
