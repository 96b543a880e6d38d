#!/usr/bin/env python3
"""Looks at the built site in high contrast (forced colors), which a page test can't turn on."""

import sys

sys.dont_write_bytecode = True
import chromium
from chromium import Tab
from picture import Picture, columns, contrast, grown, points, rows
from results import exit_code, report

BALANCED = "?card=home-away-0.50-0.61-0.50-0.64-quill-cream-hints"
PAPERS = ["fbf4e4", "171c3a", "fbdcd9", "1f4537", "c93a26", "ffffff"]


def open_card(browser, home, **device):
    """The whole page is in the window, and the card is still."""
    tab = Tab(browser, home + BALANCED, height=1800, **device)
    tab.wait_for("#card")
    tab.click("Balance")
    tab.wait_for("#card[transform='rotate(0) scale(1)']")
    tab.run("() => document.querySelectorAll('main *').forEach(it => it.style.transition = 'none')")
    return tab


def boxes(tab, selector):
    script = "s => [...document.querySelectorAll(s)].map(it => it.getBoundingClientRect().toJSON())"
    return tab.run(script, selector)


def check_bench(tab, page):
    ground = page.background(tab.box(".tile"))

    def is_ink(x, y):
        return contrast(page[x, y], ground) >= 3

    for box, lean in zip(boxes(tab, ".tile input"), [61, 64], strict=True):
        ink = [sum(is_ink(x, y) for y in rows(box)) for x in columns(box)]
        thumb = [100 * x / len(ink) for x, height in enumerate(ink) if height > 12]
        has_thumb = len(thumb) > 8 and abs(sum(thumb) / len(thumb) - lean) < 4
        report(min(ink) >= 2 and has_thumb, f"a slider has a track, and its thumb at {lean}")

    script = "() => [...document.querySelectorAll('.clarity span')].map(it => it.style.width)"
    lengths = [int(width[:-1]) for width in tab.run(script)]
    seen = []
    for box in boxes(tab, ".clarity"):
        middle = rows(box)[len(rows(box)) // 2]
        seen.append(round(100 * sum(is_ink(x, middle) for x in columns(box)) / box["width"]))
    is_right = len(seen) == 8 and all(abs(a - b) <= 3 for a, b in zip(seen, lengths))
    report(is_right, f"the meters show {seen}, for {lengths}")


def check_partners(tab, page):
    def strongest(partner, part):
        """For each such part of a partner's row, how well it stands out."""
        row = f".choice[aria-label={partner}]"
        ground = page.background(tab.box(row))
        parts = boxes(tab, f"{row} {part}")
        return [max(contrast(page[point], ground) for point in points(box)) for box in parts]

    partners = tab.run("() => [...document.querySelectorAll('.choice')].map(it => it.ariaLabel)")
    bars = [bar for partner in partners for bar in strongest(partner, ".bar")]
    report(len(bars) == 48 and min(bars) >= 3, f"the faintest partner's bar is {min(bars):.1f}")
    for part in [".name", "svg"]:
        [away], [sway] = strongest("away", part), strongest("sway", part)
        report(away >= 0.95 * sway, f"the chosen {part} is {away:.1f}, and the next is {sway:.1f}")
    away, sway = (page.background(tab.box(f"[aria-label={it}]")) for it in ["away", "sway"])
    report(contrast(away, sway) >= 3, "the chosen partner stands out")


def check_card(tab, page, downloads, svg):
    papers = [page.background(box).hex() for box in boxes(tab, ".swatch")]
    report(papers == PAPERS, f"the swatches are {papers}")
    middle = grown(tab.box("#card .paper"), -40)
    colors = [color.hex() for color in page.colors(middle)[:2]]
    report(colors == ["fbf4e4", "23203a"], f"the card has its own paper and ink, {colors}")
    report(tab.save("Save SVG", downloads / "home-away.svg").read_text() == svg, "the SVG is the same file")


# The smallest things that the page draws. Those that are unavailable are meant to be faint.
PARTS = """() => window.parts = [...document.querySelectorAll("main *")].filter(it =>
    it.checkVisibility() && !it.closest("svg *, :disabled, [aria-disabled=true], .sr-only")
        && (it.matches("svg") || !it.firstElementChild))"""


def strengths(tab):
    """For each part, its name and the most contrast that it has with what's behind it."""
    found = tab.run(
        f"""() => ({PARTS})().map(it => [
            [it.parentElement, it].map(at => [at.localName, ...at.classList].join(".")).join(" "),
            it.getBoundingClientRect().toJSON(),
        ])"""
    )
    shown = Picture(tab, tab.box("main"))
    tab.run("() => parts.forEach(it => it.style.opacity = 0)")
    hidden = Picture(tab, tab.box("main"))
    tab.run("() => parts.forEach(it => it.style.opacity = '')")
    return [
        (name, max((contrast(shown[at], hidden[at]) for at in points(box)), default=1))
        for name, box in found
    ]


def check_nothing_fades(tab, plain):
    pairs = list(zip(strengths(plain), strengths(tab), strict=True))
    faded = {name for (name, usual), (_, now) in pairs if now < min(usual, 3)}
    report(len(pairs) > 150 and not faded, f"of {len(pairs)} parts, these fade: {sorted(faded)}")


def check_focus(tab, colors):
    """Each control that Tab reaches has to get most of a ring around it, or around its thumb."""
    tab.run("() => document.querySelectorAll('[data-tip]').forEach(it => delete it.dataset.tip)")
    before, unmarked, stops = Picture(tab, tab.box("main")), [], 0
    while True:
        for kind in ["rawKeyDown", "keyUp"]:
            tab.call("Input.dispatchKeyEvent", type=kind, key="Tab", windowsVirtualKeyCode=9)
        stops += 1
        name = tab.run("() => (it => it.ariaLabel || it.id || it.innerText)(document.activeElement)")
        box = tab.box(":focus")
        around = grown(box, 8)
        after = Picture(tab, around)
        changed = sum(contrast(before[at], after[at]) >= 3 for at in points(around))
        ring = 80 if name.startswith("Lean of") else 2 * (box["width"] + box["height"])
        if changed < 0.75 * ring:
            unmarked.append(name)
        if name == "Keep on shelf":
            break
    report(not unmarked, f"{colors}, of {stops} controls, these hide the focus: {unmarked}")


def check_stage(tab):
    """The card stays in the window as the page scrolls, and mustn't be mixed up with the rest."""
    size = {"width": 1280, "height": 800, "deviceScaleFactor": 1, "mobile": False}
    tab.call("Emulation.setDeviceMetricsOverride", **size)
    top = tab.run("() => { scrollTo(0, 600); return scrollY }")
    box = tab.box(".stage")
    clip = {"x": box["x"], "y": top + box["y"] + 24, "width": box["width"], "scale": 1}
    shots = [tab.screenshot(height=box["height"] - 48, **clip)]
    tab.run("() => document.querySelectorAll('.stage ~ *').forEach(it => it.style.opacity = 0)")
    shots.append(tab.screenshot(height=box["height"] - 48, **clip))
    report(shots[0] == shots[1], "nothing shows through from behind the card's table")


def main():
    with chromium.open_site() as (browser, home, downloads):
        for scheme in ["light", "dark"]:
            print(f"In a {scheme} theme:")
            plain = open_card(browser, home, scheme=scheme)
            svg = plain.save("Save SVG", downloads / "home-away.svg").read_text()

            tab = open_card(browser, home, scheme=scheme, forced=True)
            page = Picture(tab, tab.box("main"))
            check_bench(tab, page)
            check_partners(tab, page)
            check_card(tab, page, downloads, svg)
            check_nothing_fades(tab, plain)
            check_focus(plain, "in the usual colors")
            check_focus(tab, "in high contrast")
            check_stage(tab)

    return exit_code()


sys.exit(main())
