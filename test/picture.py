"""Reads the pixels of a screenshot, for contrast.py."""

import base64
import collections
import functools

DECODE = """async address => {
    const image = await createImageBitmap(new Blob([Uint8Array.fromBase64(address.split(",")[1])]))
    const pen = new OffscreenCanvas(image.width, image.height).getContext("2d")
    pen.drawImage(image, 0, 0)
    return new Uint8Array(pen.getImageData(0, 0, image.width, image.height).data).toBase64()
}"""


@functools.cache
def luminance(color):
    levels = [level / 255 for level in color]
    r, g, b = [it / 12.92 if it <= 0.04045 else ((it + 0.055) / 1.055) ** 2.4 for it in levels]
    return 0.2126 * r + 0.7152 * g + 0.0722 * b


def contrast(one, other):
    """WCAG's ratio, from 1 to 21. It asks for 3 in a control or a chart."""
    darker, lighter = sorted([luminance(one), luminance(other)])
    return (lighter + 0.05) / (darker + 0.05)


def grown(box, by):
    signs = {"left": -1, "top": -1, "right": 1, "bottom": 1}
    return {side: box[side] + sign * by for side, sign in signs.items()}


def columns(box):
    return range(round(box["left"]), round(box["right"]))


def rows(box):
    return range(round(box["top"]), round(box["bottom"]))


def points(box):
    return [(x, y) for x in columns(box) for y in rows(box)]


class Picture:
    """What's in a box of a page that isn't scrolled."""

    def __init__(self, tab, box):
        self.xs, self.ys = columns(box), rows(box)
        size = {"width": len(self.xs), "height": len(self.ys), "scale": 1}
        shot = tab.screenshot(x=self.xs.start, y=self.ys.start, **size)
        self.levels = base64.b64decode(tab.run(DECODE, shot))

    def __getitem__(self, point):
        at = 4 * (self.ys.index(point[1]) * len(self.xs) + self.xs.index(point[0]))
        return self.levels[at : at + 3]

    def colors(self, box):
        """The commonest is first."""
        return [it for it, _ in collections.Counter(self[at] for at in points(box)).most_common()]

    def background(self, box):
        return self.colors(box)[0]
