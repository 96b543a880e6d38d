#!/usr/bin/env python3
"""Checks what the built site really shows, style sheets and all, which a page test can't see.

Each view of the card is compared with the saved PNG, whose own pixels are checked by
site/src/page/downloads.tests. A view has to match it the right way up, and no other way.
Kept cards with nearly the same writing have to look different.
The printed sheet is checked by sheet.py. "Balance" is timed here too, since it needs a real clock.
"""

import base64
import math
import sys
import time
from pathlib import Path

sys.dont_write_bytecode = True
import chromium
import sheet
from chromium import Tab
from results import exit_code, report

UPRIGHT, TURNED = (1, 1), (-1, -1)
POSES = {UPRIGHT: "upright", TURNED: "turned", (-1, 1): "mirrored", (1, -1): "flipped"}
COMPARE = Path(__file__).with_name("compare.js").read_text()


def as_address(kind, contents):
    return f"data:{kind};base64,{base64.b64encode(contents).decode()}"


class Judge:
    def __init__(self, browser):
        self.tab = Tab(browser, "about:blank")

    def expect(self, name, tab, selector, size, reference, zoom, pose):
        """Looks at the middle of an element, where `reference` should be, `zoom` times its size."""
        box = tab.box(selector)
        x, y = box["x"] + box["width"] / 2, box["y"] + box["height"] / 2

        # Chromium only clips at whole pixels.
        left, top = math.ceil(x - size[0] / 2), math.ceil(y - size[1] / 2)
        width, height = int(size[0]) - 1, int(size[1]) - 1

        # Both pictures are at least the reference's size, so that a thin line has its full color.
        scale = math.ceil(1 / zoom)
        shot = tab.screenshot(x=left, y=top, width=width, height=height, scale=scale)
        placing = [scale * (x - left), scale * (y - top)], scale * zoom, scale // 2 + 2

        wrong = {each: self.tab.run(COMPARE, shot, reference, *placing, each) for each in POSES}
        is_right = [each for each in POSES if wrong[each] == 0] == [pose]
        counts = ", ".join(f"{wrong[each]} if {POSES[each]}" for each in POSES)
        report(is_right, f"{name} is {POSES[pose]}. Wrong pixels: {counts}")

    def expect_card(self, name, tab, selector, png, pose):
        """Looks at the card in an <svg>, short of its rounded corners."""
        view_width = tab.run("s => document.querySelector(s).viewBox.baseVal.width", selector)
        unit = tab.box(selector)["width"] / view_width
        self.expect(name, tab, selector, (688 * unit, 408 * unit), png, unit / 3, pose)

    def expect_specimen(self, name, tab, selector, pose):
        """Compares an <svg> with its own strokes, drawn upright and with no style sheet."""
        markup = tab.run(
            """s => {
                const svg = document.querySelector(s), box = svg.getBoundingClientRect()
                return `<svg xmlns="http://www.w3.org/2000/svg"
                    viewBox="${svg.getAttribute("viewBox")}" stroke="${getComputedStyle(svg).color}"
                    width="${Math.round(4 * box.width)}" height="${Math.round(4 * box.height)}">
                    ${svg.firstElementChild.innerHTML}</svg>`
            }""",
            selector,
        )
        box, reference = tab.box(selector), as_address("image/svg+xml", markup.encode())
        self.expect(name, tab, selector, (box["width"], box["height"]), reference, 1 / 4, pose)


def wait_for_rest(tab, degrees):
    """The card swings past its goal before it settles, so one frame there isn't enough."""
    stays = """async pose => {
        for (let frame = 0; frame < 5; frame++) {
            await new Promise(requestAnimationFrame)
            if (document.querySelector("#card").getAttribute("transform") != pose) return false
        }
        return true
    }"""
    chromium.wait_for("the card to rest", lambda: tab.run(stays, f"rotate({degrees}) scale(1)"))


def check_page(judge, tab, downloads):
    # Tuning stops the card from spinning.
    tab.wait_for("#card")
    tab.click("Draw shape 2 in way 2")
    wait_for_rest(tab, 0)
    png = as_address("image/png", tab.save("Save PNG", downloads / "home-away.png").read_bytes())

    judge.expect_card("the card", tab, ".near svg", png, UPRIGHT)
    judge.expect_card("the turned view", tab, ".far svg", png, TURNED)
    is_phone = tab.box(".preview")["width"] > 0
    if is_phone:
        judge.expect_card("the preview", tab, ".preview", png, UPRIGHT)
    tile = ".tile:nth-child(4) .side"
    judge.expect_specimen("a tile's first view", tab, f"{tile}:first-child svg", UPRIGHT)
    judge.expect_specimen("a tile's second view", tab, f"{tile}:last-child svg", TURNED)
    judge.expect_specimen("a partner's picture", tab, "[aria-label=sway] svg", TURNED)

    tab.click("Turn it over")
    wait_for_rest(tab, 180)
    judge.expect_card("after a turn, the card", tab, ".near svg", png, TURNED)
    judge.expect_card("after a turn, the turned view", tab, ".far svg", png, UPRIGHT)
    if is_phone:
        judge.expect_card("after a turn, the card in step 4", tab, ".writing .front", png, UPRIGHT)
        judge.expect_card("after a turn, the preview", tab, ".preview", png, TURNED)
    return png


def check_shelf(judge, tab, png):
    count = "() => document.querySelectorAll('.picture').length"
    earlier = tab.run(count)
    tab.click("Keep on shelf")
    chromium.wait_for("the kept card", lambda: tab.run(count) > earlier)
    judge.expect_card("a kept card", tab, ".picture svg", png, UPRIGHT)
    box = tab.box(".picture svg")
    tab.call("Input.dispatchMouseEvent", type="mouseMoved", x=box["x"] + 20, y=box["y"] + 20)
    tab.wait_for(".picture:hover")
    tab.run("() => document.querySelector('.picture svg').getAnimations().forEach(a => a.finish())")
    judge.expect_card("under the pointer, a kept card", tab, ".picture svg", png, TURNED)


def check_lookalikes(browser, home):
    """Keeps cards that would print nearly alike, and looks at each in the same spot on the shelf."""
    greetings = ["Hi.0A", "Hi.2E.0A", "Hi.2C.0A", ".0AHi", "Hi.0AHi"]
    messages = ["Il", "lI", "O0", "0O", "a.2Db", "a.2D_b", "W" * 20]

    # Wherever the shelf wraps a line, that mustn't look like a space or a break that was typed.
    for gap in ["_", ".0A", ".0A.0A"]:
        messages += ["W" * at + gap + "W" * (20 - at) for at in range(6, 16)]
    writings = [f"{it}.0A" for it in greetings] + [f".0A.0A{it}" for it in messages]
    codes = [f"no-on-0.50-0.50-{it}-quill-cream-hints" for it in writings]

    tab = Tab(browser, home, width=390, height=4000)
    tab.wait_for("#card")
    tab.run("codes => localStorage.setItem('shelf', JSON.stringify({ codes }))", codes)
    tab.call("Page.reload")
    tab.wait_for(f".shelf li:nth-child({len(codes)})")
    show_only = """place => document.querySelectorAll(".shelf li")
        .forEach((it, i) => it.style.display = i == place ? "" : "none")"""
    looks = set()
    for place in range(len(codes)):
        tab.run(show_only, place)
        box = tab.box(".shelf ul")
        looks.add(tab.screenshot(x=box["x"], y=box["y"], width=box["width"], height=300, scale=1))
    report(len(looks) == len(codes), f"{len(codes)} kept cards have {len(looks)} looks")
    tab.run("() => localStorage.clear()")


def check_files(judge, tab, downloads, png):
    still = tab.save("Save SVG", downloads / "home-away.svg")
    spinning = tab.save("Save spinning SVG", downloads / "home-away-spinning.svg")

    viewer = Tab(tab.browser, still.as_uri())
    viewer.wait_for("path")
    judge.expect_card("the SVG", viewer, "svg", png, UPRIGHT)

    viewer = Tab(tab.browser, spinning.as_uri())
    viewer.wait_for("path")
    for seconds, pose in [(1, UPRIGHT), (4, TURNED), (7, UPRIGHT)]:
        stop_at = "ms => document.getAnimations().forEach(a => { a.pause(); a.currentTime = ms })"
        viewer.run(stop_at, 1000 * seconds)
        judge.expect_card(f"after {seconds} s, the spinning SVG", viewer, "svg", png, pose)


def check_balance(browser, home):
    link = f"?card=congratulate-perseverance-{'0.50-' * 12}quill-cream-hints"
    tab = Tab(browser, home + link, width=390)
    tab.wait_for("#card")
    start = time.monotonic()
    tab.click("Balance")

    # The second frame only starts once the first has been drawn.
    leans = tab.run(
        """async () => {
            for (const _ of [1, 2]) await new Promise(requestAnimationFrame)
            return [...document.querySelectorAll(".tile input")].map(slider => slider.valueAsNumber)
        }"""
    )
    seconds = time.monotonic() - start
    report(leans == [59, 74, 61, 50, 36, 47, 56, 45, 48, 51, 49], f"the leans are {leans}")
    report(seconds < 1, f"twelve letters took {seconds:.2f} s, of the 1 s allowed")


def main():
    with chromium.open_site() as (browser, home, downloads):
        judge = Judge(browser)

        print("On a desk:")
        tab = Tab(browser, home)
        png = check_page(judge, tab, downloads)
        check_shelf(judge, tab, png)
        check_files(judge, tab, downloads, png)

        print("On a phone, in dark mode:")
        link = "?card=home-away-brush-midnight-hints-0.50-0.30-0.50-0.65"
        tab = Tab(browser, home + link, width=390, height=3200, scheme="dark")
        check_page(judge, tab, downloads)

        print("With greetings:")
        writing = "Welcome.0AWe_missed_you_while_you_were.0ANot_on_the_front"
        link = f"?card=home-away-0.50-0.50-0.50-0.50-{writing}-quill-rose-hints"
        tab = Tab(browser, home + link)
        png = check_page(judge, tab, downloads)
        check_shelf(judge, tab, png)
        check_files(judge, tab, downloads, png)

        print("With nearly the same writing:")
        check_lookalikes(browser, home)

        print("Balancing:")
        check_balance(browser, home)

        print("On paper:")
        sheet.check(browser, home)

    return exit_code()


sys.exit(main())
