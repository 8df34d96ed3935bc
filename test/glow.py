#!/usr/bin/env python3
"""Checks in screenshots that a lit tube is bright and a dark one is dim, and that the chart's line
dims once he has traveled it.

A page test can't see a color, so it would pass with any style sheet.
"""
import re
import struct
import subprocess
import sys
import zlib

# One tube of each kind, with the picture in which it's lit and the one in which it's dark.
TUBES = [
    ("the bus's window", "[data-tube='9'] .gas-gold", "tick-6", "tick-0"),
    ("a line in a shop's window", "[data-tube='2'] .lettering", "tick-6", "tick-0"),
    ("a fine steady tube", "#bus .steady .gas-blue", "tick-6", "switch-open"),
    ("the title", "h1 .neon", "tick-6", "switch-open"),
]

# Marks on the chart that are still to come at tick 6, and behind him at tick 24.
MARKS = [
    ("his step into tube 3", ".trace[d^='M344 57 V']"),
    ("his first fall", ".fall[d^='M443 ']"),
]


def take_pictures():
    """Saves the pictures, and returns each tube's box and then each mark's."""
    tubes = ", ".join(f'tab.bounding_box(css("{tube[1]} .glass"))' for tube in TUBES)
    marks = ", ".join(f'tab.bounding_box(css("{mark[1]}"))' for mark in MARKS)
    steps = [
        'tab = open_tab("/")',
        'tab.click("Stop the motor")',
        'tab.screenshot("glow-tick-0")',
        'for _ in 0..6 { tab.press(".") }',
        'tab.screenshot("glow-tick-6")',
        'tab.click("Knife switch for the steady tubes")',
        'tab.screenshot("glow-switch-open")',
        f"tubes = [{tubes}]",
        "tab.resize(1280, 1250)",
        'tab.screenshot("glow-chart-6")',
        'for _ in 0..18 { tab.press(".") }',
        'tab.screenshot("glow-chart-24")',
        f"marks = [{marks}]",
        '(tubes[..] + marks).map(it => "box {it.x.round()} {it.y.round()} {it.height.round()}")',
    ]
    printed = subprocess.check_output(
        ["stet", "eval", "site/src/app.stet"], input="; ".join(steps), encoding="utf-8"
    )
    return [tuple(map(int, box)) for box in re.findall(r"box (\d+) (\d+) (\d+)", printed)]


def read_png(path):
    """Returns rows of brightnesses, from 0 to 255."""
    with open(path, "rb") as file:
        data = file.read()
    width, height, depth, color_type = struct.unpack(">IIBB", data[16:26])
    assert depth == 8
    step = {2: 3, 6: 4}[color_type]

    packed, at = b"", 8
    while at < len(data):
        size, kind = struct.unpack(">I4s", data[at : at + 8])
        if kind == b"IDAT":
            packed += data[at + 8 : at + 8 + size]
        at += size + 12

    filtered, stride = zlib.decompress(packed), width * step + 1
    rows, above = [], bytes(stride - 1)
    for y in range(height):
        method, row = filtered[y * stride], bytearray(filtered[y * stride + 1 : (y + 1) * stride])
        for i, up in enumerate(above):
            left, corner = (row[i - step], above[i - step]) if i >= step else (0, 0)
            if method == 4:
                guess = min(left, up, corner, key=lambda near: abs(left + up - corner - near))
            else:
                guess = (0, left, up, (left + up) // 2)[method]
            row[i] = (row[i] + guess) % 256
        rows.append([max(row[i : i + 3]) for i in range(0, len(row), step)])
        above = row
    return rows


def brightness(picture, box):
    """The brightest pixel on a box's left edge. Other tubes may be inside the box."""
    x, y, height = box
    return max(max(row[x - 2 : x + 3]) for row in picture[y : y + height + 1])


def main():
    boxes = take_pictures()
    assert len(boxes) == len(TUBES) + len(MARKS)
    names = ["tick-0", "tick-6", "switch-open", "chart-6", "chart-24"]
    pictures = {name: read_png(f"tmp/screenshots/glow-{name}.png") for name in names}
    for (tube, _, lit_in, dark_in), box in zip(TUBES, boxes):
        lit, dark = brightness(pictures[lit_in], box), brightness(pictures[dark_in], box)
        print(f"{tube}: {lit} when lit, {dark} when dark")
        if lit < 200 or dark > 128:
            sys.exit(f"{tube} should be at least 200 when it's lit, and at most 128 when it's dark")

    # The line runs over the blocks, whose color shows through it when it's dim.
    for (mark, _), box in zip(MARKS, boxes[len(TUBES) :]):
        ahead, behind = brightness(pictures["chart-6"], box), brightness(pictures["chart-24"], box)
        print(f"{mark}: {ahead} when it's to come, {behind} when it's past")
        if ahead < 240 or behind > 190:
            sys.exit(f"{mark} should be at least 240 when it's to come, and at most 190 afterward")


main()
