#!/usr/bin/env python3
"""Checks in screenshots that a lit tube is bright and a dark one is dim, that the chart's line
dims once he has traveled it, and that the dotted route and the fallen hawker stand out.

A page test can't see a color, so it would pass with any style sheet.
"""
import re
import struct
import subprocess
import sys
import zlib

# One tube of each kind, with the picture in which it's lit and the one in which it's dark.
TUBES = [
    ("the bus's window", "[data-tube='9'] .gas-gold", "tick-6", "tick-0"),
    ("a line in a shop's window", "[data-tube='2'] .lettering", "tick-6", "tick-0"),
    ("a fine steady tube", "#bus .steady .gas-blue", "tick-6", "switch-open"),
    ("the title", "h1 .neon", "tick-6", "switch-open"),
]

# Marks on the chart that are still to come at tick 6, and behind him at tick 24.
MARKS = [
    ("his step into tube 3", ".trace[d^='M344 57 V']"),
    ("his first fall", ".fall[d^='M443 ']"),
]

# Dotted lines on Diversion Road, each with nothing lit near its middle.
ROUTES = [
    ("the way from the toaster", ".route:nth-child(3)"),
    ("the way into the arrow", ".fork.dead-end"),
    ("the way past the arrow", ".fork:not(.dead-end)"),
]


def take_pictures():
    """Saves the pictures, and returns each tube's box and then each mark's."""
    tubes = ", ".join(f'tab.bounding_box(css("{tube[1]} .glass"))' for tube in TUBES)
    marks = ", ".join(f'tab.bounding_box(css("{mark[1]}"))' for mark in MARKS)
    steps = [
        'tab = open_tab("/")',
        'tab.click("Stop the motor")',
        'tab.screenshot("glow-tick-0")',
        'for _ in 0..6 { tab.press(".") }',
        'tab.screenshot("glow-tick-6")',
        'tab.click("Knife switch for the steady tubes")',
        'tab.screenshot("glow-switch-open")',
        f"tubes = [{tubes}]",
        "tab.resize(1280, 1250)",
        'tab.screenshot("glow-chart-6")',
        'for _ in 0..18 { tab.press(".") }',
        'tab.screenshot("glow-chart-24")',
        f"marks = [{marks}]",
        "boxes = tubes[..] + marks",
    ]
    return boxes_after(steps)


def take_street_pictures():
    """Saves the pictures, and returns the fallen hawker's box and then each route's."""
    routes = ", ".join(f'tab.bounding_box(css("{route[1]}"))' for route in ROUTES)
    steps = [
        'tab = open_tab("/")',
        'tab.click("Stop the motor")',
        'for _ in 0..23 { tab.press(".") }',
        "wait(1s)",
        'tab.screenshot("glow-fallen")',
        'him = tab.bounding_box(css(".hawker .backing"))',
        'tab.store(:local, "progress", `{"streets_done": 2}`)',
        "tab.reload()",
        'tab.click("Stop the motor")',
        'tab.click("Knife switch for the steady tubes")',
        'tab.screenshot("glow-routes")',
        f"boxes = [him, {routes}]",
    ]
    return boxes_after(steps)


def boxes_after(steps):
    """Runs steps that end by naming some `boxes`, and returns each as (x, y, width, height)."""
    sides = " ".join(f"{{it.{side}.round()}}" for side in ["x", "y", "width", "height"])
    steps = steps + [f'boxes.map(it => "box {sides}")']
    printed = subprocess.check_output(
        ["stet", "eval", "site/src/app.stet"], input="; ".join(steps), encoding="utf-8"
    )
    return [tuple(map(int, box)) for box in re.findall(r"box (\d+) (\d+) (\d+) (\d+)", printed)]


def read_png(path):
    """Returns rows of brightnesses, from 0 to 255."""
    with open(path, "rb") as file:
        data = file.read()
    width, height, depth, color_type = struct.unpack(">IIBB", data[16:26])
    assert depth == 8
    step = {2: 3, 6: 4}[color_type]

    packed, at = b"", 8
    while at < len(data):
        size, kind = struct.unpack(">I4s", data[at : at + 8])
        if kind == b"IDAT":
            packed += data[at + 8 : at + 8 + size]
        at += size + 12

    filtered, stride = zlib.decompress(packed), width * step + 1
    rows, above = [], bytes(stride - 1)
    for y in range(height):
        method, row = filtered[y * stride], bytearray(filtered[y * stride + 1 : (y + 1) * stride])
        for i, up in enumerate(above):
            left, corner = (row[i - step], above[i - step]) if i >= step else (0, 0)
            if method == 4:
                guess = min(left, up, corner, key=lambda near: abs(left + up - corner - near))
            else:
                guess = (0, left, up, (left + up) // 2)[method]
            row[i] = (row[i] + guess) % 256
        rows.append([max(row[i : i + 3]) for i in range(0, len(row), step)])
        above = row
    return rows


def brightness(picture, box):
    """The brightest pixel on a box's left edge. Other tubes may be inside the box."""
    x, y, _, height = box
    return brightest_in(picture, (x - 2, y, 4, height))


def brightest_in(picture, box):
    x, y, width, height = box
    return max(max(row[x : x + width + 1]) for row in picture[y : y + height + 1])


def check_the_street():
    him, *routes = take_street_pictures()
    assert len(routes) == len(ROUTES)

    # He's lying over a lit line in the noodle shop's window, which would be brighter than he is.
    fallen = brightest_in(read_png("tmp/screenshots/glow-fallen.png"), him)
    print(f"the fallen hawker: {fallen}")
    if not 170 <= fallen <= 210:
        sys.exit("the fallen hawker should be from 170 to 210, with no lettering showing through")

    picture = read_png("tmp/screenshots/glow-routes.png")
    for (route, _), (x, y, width, height) in zip(ROUTES, routes):
        dots = brightest_in(picture, (x + width // 2 - 4, y + height // 2 - 4, 8, 8))
        print(f"{route}: {dots}")
        if dots < 200:
            sys.exit(f"{route} should be at least 200")


def main():
    boxes = take_pictures()
    assert len(boxes) == len(TUBES) + len(MARKS)
    names = ["tick-0", "tick-6", "switch-open", "chart-6", "chart-24"]
    pictures = {name: read_png(f"tmp/screenshots/glow-{name}.png") for name in names}
    for (tube, _, lit_in, dark_in), box in zip(TUBES, boxes):
        lit, dark = brightness(pictures[lit_in], box), brightness(pictures[dark_in], box)
        print(f"{tube}: {lit} when lit, {dark} when dark")
        if lit < 200 or dark > 128:
            sys.exit(f"{tube} should be at least 200 when it's lit, and at most 128 when it's dark")

    # The line runs over the blocks, whose color shows through it when it's dim.
    for (mark, _), box in zip(MARKS, boxes[len(TUBES) :]):
        ahead, behind = brightness(pictures["chart-6"], box), brightness(pictures["chart-24"], box)
        print(f"{mark}: {ahead} when it's to come, {behind} when it's past")
        if ahead < 240 or behind > 190:
            sys.exit(f"{mark} should be at least 240 when it's to come, and at most 190 afterward")

    check_the_street()


main()
