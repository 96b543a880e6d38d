#!/usr/bin/env python3
"""Looks at the built site in high contrast (forced colors), which a page test can't turn on."""

import sys

sys.dont_write_bytecode = True
import chromium
from chromium import Tab
from picture import Picture, columns, contrast, points, rows

BALANCED = "?card=home-away-0.50-0.61-0.50-0.64-quill-cream-hints"
PAPERS = ["fbf4e4", "171c3a", "fbdcd9", "1f4537", "c93a26", "ffffff"]
failures = []


def report(is_right, what):
    print(f"{'ok' if is_right else 'FAILED'}: {what}")
    if not is_right:
        failures.append(what)


def open_card(browser, home, **device):
    """The whole page is in the window, and the card is still."""
    tab = Tab(browser, home + BALANCED, height=1800, **device)
    tab.wait_for("#card")
    tab.click("Balance")
    tab.wait_for("#card[transform='rotate(0) scale(1)']")
    return tab


def boxes(tab, selector):
    script = "s => [...document.querySelectorAll(s)].map(it => it.getBoundingClientRect().toJSON())"
    return tab.run(script, selector)


def check_bench(tab, page):
    ground = page.background(tab.box(".tile"))

    def is_ink(x, y):
        return contrast(page[x, y], ground) >= 3

    for box, lean in zip(boxes(tab, ".tile input"), [61, 64], strict=True):
        ink = [sum(is_ink(x, y) for y in rows(box)) for x in columns(box)]
        thumb = [100 * x / len(ink) for x, height in enumerate(ink) if height > 12]
        has_thumb = len(thumb) > 8 and abs(sum(thumb) / len(thumb) - lean) < 4
        report(min(ink) >= 2 and has_thumb, f"a slider has a track, and its thumb at {lean}")

    script = "() => [...document.querySelectorAll('.clarity span')].map(it => it.style.width)"
    lengths = [int(width[:-1]) for width in tab.run(script)]
    seen = []
    for box in boxes(tab, ".clarity"):
        middle = rows(box)[len(rows(box)) // 2]
        seen.append(round(100 * sum(is_ink(x, middle) for x in columns(box)) / box["width"]))
    is_right = len(seen) == 8 and all(abs(a - b) <= 3 for a, b in zip(seen, lengths))
    report(is_right, f"the meters show {seen}, for {lengths}")


def check_partners(tab, page):
    def strongest(partner, part):
        """For each such part of a partner's row, how well it stands out."""
        row = f".choice[aria-label={partner}]"
        ground = page.background(tab.box(row))
        parts = boxes(tab, f"{row} {part}")
        return [max(contrast(page[point], ground) for point in points(box)) for box in parts]

    partners = tab.run("() => [...document.querySelectorAll('.choice')].map(it => it.ariaLabel)")
    bars = [bar for partner in partners for bar in strongest(partner, ".bar")]
    report(len(bars) == 48 and min(bars) >= 3, f"the faintest partner's bar is {min(bars):.1f}")
    for part in [".name", "svg"]:
        [away], [sway] = strongest("away", part), strongest("sway", part)
        report(away >= 0.95 * sway, f"the chosen {part} is {away:.1f}, and the next is {sway:.1f}")
    away, sway = (page.background(tab.box(f"[aria-label={it}]")) for it in ["away", "sway"])
    report(contrast(away, sway) >= 3, "the chosen partner stands out")


def check_card(tab, page, downloads, svg):
    papers = [page.background(box).hex() for box in boxes(tab, ".swatch")]
    report(papers == PAPERS, f"the swatches are {papers}")
    colors = [color.hex() for color in page.colors(tab.box("#card .lettering"))[:2]]
    report(colors == ["fbf4e4", "23203a"], f"the card has its own paper and ink, {colors}")
    report(tab.save("Save SVG", downloads / "home-away.svg").read_text() == svg, "the SVG is the same file")


def main():
    with chromium.open_site() as (browser, home, downloads):
        for scheme in ["light", "dark"]:
            print(f"In a {scheme} theme:")
            plain = open_card(browser, home, scheme=scheme)
            svg = plain.save("Save SVG", downloads / "home-away.svg").read_text()

            tab = open_card(browser, home, scheme=scheme, forced=True)
            page = Picture(tab, tab.box("main"))
            check_bench(tab, page)
            check_partners(tab, page)
            check_card(tab, page, downloads, svg)

    return 1 if failures else 0


sys.exit(main())
