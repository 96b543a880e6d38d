"""Reads the shapes in a PDF that Chromium printed, for sheet.py. Lengths are in millimeters, from
the top left of the page."""

import re
import zlib
from dataclasses import dataclass

MM = 25.4 / 72


@dataclass
class Shape:
    color: str
    points: list


@dataclass
class Page:
    width: float
    height: float
    shapes: list
    has_text: bool


def moved(matrix, x, y):
    a, b, c, d, e, f = matrix
    return a * x + c * y + e, b * x + d * y + f


def read_only_page(file):
    """Fails unless there's just one page."""
    [size] = re.findall(rb"/MediaBox ?\[0 0 ([\d.]+) ([\d.]+)\]", file)
    assert b"/XObject" not in file, "The page has a picture or a layer, which this can't read."
    [number] = re.findall(rb"/Contents (\d+) 0 R", file)
    start = file.index(b"stream\n", file.index(b"\n" + number + b" 0 obj")) + len(b"stream\n")
    steps = zlib.decompressobj().decompress(file[start:]).decode("latin-1")
    width, height = (float(side) * MM for side in size)
    return Page(width, height, read_shapes(steps, height), "BT" in steps.split())


def read_shapes(steps, height):
    state = {"matrix": (MM, 0, 0, -MM, 0, height), "RG": "#000000", "rg": "#000000"}
    saved, numbers, points, shapes = [], [], [], []
    for word in steps.split():
        if re.fullmatch(r"-?[\d.]+", word):
            numbers.append(float(word))
            continue

        matrix = state["matrix"]
        match word:
            case "q":
                saved.append(dict(state))
            case "Q":
                state = saved.pop()
            case "cm":
                linear = (*matrix[:4], 0, 0)
                columns = moved(linear, *numbers[:2]) + moved(linear, *numbers[2:4])
                state["matrix"] = columns + moved(matrix, *numbers[4:])
            case "RG" | "rg":
                state[word] = "#" + "".join(f"{round(255 * level):02x}" for level in numbers)
            case "m" | "l" | "c":
                points.append(moved(matrix, *numbers[-2:]))
            case "re":
                x, y, across, down = numbers
                points += [moved(matrix, x, y), moved(matrix, x + across, y + down)]
            case "S" | "f" | "f*" | "B":
                shapes.append(Shape(state["RG" if word == "S" else "rg"], points))
                points = []
            case "n":
                points = []
        numbers = []
    return shapes
