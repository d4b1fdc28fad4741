#!/usr/bin/env python3
"""Reads screenshots, to catch what's in its place but can't be seen."""
import functools
import json
import re
import struct
import subprocess
import unittest
import zlib


def photograph(*poses):
    """Runs lines of Stet in poses.tests, and gives a picture's name and a box for each match."""
    command = ["stet", "eval", "site/src/poses.tests", "--json", "--for", "10m", *poses]
    report = json.loads(subprocess.run(command, stdout=subprocess.PIPE, check=True).stdout)
    assert len(report["lines"]) == len(poses), report
    for line in report["lines"]:
        [case] = line["cases"]
        matches = re.findall(r"<([\w-]+) ([-\d. ]+)>", "".join(case["results"]))
        assert case["ending"] == "finished" and matches, line
        for name, box in matches:
            yield name, [float(number) for number in box.split()]


def paeth(left, up, corner):
    guess = left + up - corner
    return min(left, up, corner, key=lambda byte: abs(guess - byte))


@functools.lru_cache(maxsize=1)
def read_png(name):
    """Gives the rows of a screenshot, each a list of (red, green, blue)."""
    with open(f"tmp/screenshots/{name}.png", "rb") as file:
        png = file.read()
    width, height, depth, colors = struct.unpack_from(">IIBB", png, 16)
    step = {(8, 2): 3, (8, 6): 4}[depth, colors]
    at, packed = 8, b""
    while at < len(png):
        size, kind = struct.unpack_from(">I4s", png, at)
        if kind == b"IDAT":
            packed += png[at + 8 : at + 8 + size]
        at += size + 12

    # Each row begins with the number of its filter. A blank pixel on the left saves a special case.
    data, stride = zlib.decompress(packed), 1 + width * step
    rows, above = [], bytes(step + width * step)
    for start in range(0, height * stride, stride):
        method, row = data[start], bytearray(step) + data[start + 1 : start + stride]
        for i in range(step, len(row)):
            left, up = row[i - step], above[i]
            if method == 4:
                guess = paeth(left, up, above[i - step])
            else:
                guess = (0, left, up, (left + up) // 2)[method]
            row[i] = (row[i] + guess) % 256
        rows.append(list(zip(row[step::step], row[step + 1 :: step], row[step + 2 :: step])))
        above = row
    return rows


def pixel(name, x, y):
    assert x >= 0 and y >= 0, f"({x}, {y}) is outside {name}"
    return read_png(name)[int(y)][int(x)]


class Pixels(unittest.TestCase):
    def expect_white_balls(self, *poses):
        hidden = [
            name
            for name, (x, y, width, height) in photograph(*poses)
            if min(pixel(name, x + width / 2, y + height / 2)) < 250
        ]
        self.assertEqual(hidden, [])

    def test_the_ball_shows_as_it_passes_a_mumble(self):
        self.expect_white_balls(
            'photograph(open_at(375, 667, 15, "w w n n !w s +w n"), "mumble", ".ball")'
        )


unittest.main()
