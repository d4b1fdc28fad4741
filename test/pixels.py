#!/usr/bin/env python3
"""Reads screenshots, to catch what's in its place but can't be seen."""
import itertools
import json
import os
import re
import struct
import subprocess
import unittest
import zlib

SMALL_PHONES = ["320, 480", "568, 320"]


def photograph(*poses):
    """Runs lines of Stet in poses.tests, and gives each match's picture's name and its pixels."""
    command = ["stet", "eval", "site/src/poses.tests", "--json", "--for", "10m", *poses]
    run = subprocess.run(command, capture_output=True, text=True)
    assert run.returncode == 0, run.stdout + run.stderr
    report = json.loads(run.stdout)
    assert len(report["lines"]) == len(poses), report
    for line in report["lines"]:
        [case] = line["cases"]
        matches = re.findall(r"<([\w-]+) ([-\d. ]+)>", "".join(case["results"]))
        assert case["ending"] == "finished" and matches, line
        for name, group in itertools.groupby(matches, key=lambda match: match[0]):
            boxes = [[round(float(number)) for number in box.split()] for _, box in group]
            right, bottom = max(x + w for x, _, w, _ in boxes), max(y + h for _, y, _, h in boxes)
            rows = read_png(name, right, bottom)
            for x, y, width, height in boxes:
                assert x >= 0 and y >= 0, f"a match is outside {name}"
                yield name, [row[x : x + width] for row in rows[y : y + height]]


def paeth(left, up, corner):
    guess = left + up - corner
    return min(left, up, corner, key=lambda byte: abs(guess - byte))


def read_png(name, right, bottom):
    """Gives the top left of a screenshot, as rows of (red, green, blue)."""
    with open(f"tmp/screenshots/{name}.png", "rb") as file:
        png = file.read()
    width, height, depth, colors = struct.unpack_from(">IIBB", png, 16)
    assert right <= width and bottom <= height, f"a match is outside {name}"
    step = {(8, 2): 3, (8, 6): 4}[depth, colors]
    at, packed = 8, b""
    while at < len(png):
        size, kind = struct.unpack_from(">I4s", png, at)
        if kind == b"IDAT":
            packed += png[at + 8 : at + 8 + size]
        at += size + 12

    # Each row begins with the number of its filter. A blank pixel on the left saves a special case.
    data, stride = zlib.decompress(packed), 1 + width * step
    rows, above = [], bytes(step + width * step)
    for start in range(0, bottom * stride, stride):
        method, row = data[start], bytearray(step) + data[start + 1 : start + 1 + right * step]
        for i in range(step, len(row)):
            left, up = row[i - step], above[i]
            if method == 4:
                guess = paeth(left, up, above[i - step])
            else:
                guess = (0, left, up, (left + up) // 2)[method]
            row[i] = (row[i] + guess) % 256
        rows.append(list(zip(row[step::step], row[step + 1 :: step], row[step + 2 :: step])))
        above = row
    return rows


def has_white(rows):
    """Only the ball, its arc and its pointer are whiter than chalk."""
    return any(min(pixel) >= 250 for row in rows for pixel in row)


def has_a_mark(rows):
    """Whether something stands out in the middle, clear of any border."""
    def middle(items):
        return items[len(items) // 5 : len(items) - len(items) // 5]

    brightness = [sum(pixel) / 3 for row in middle(rows) for pixel in middle(row)]
    return max(brightness) - min(brightness) >= 65


class Pixels(unittest.TestCase):
    def expect_all(self, check, *poses):
        self.assertEqual([name for name, rows in photograph(*poses) if not check(rows)], [])

    def test_the_ball_shows_as_it_passes_a_mumble(self):
        pose = 'photograph(open_at(375, 667, 15, "w w n n !w s +w n"), "mumble", ".ball")'
        self.expect_all(has_white, pose)

    def test_the_ball_shows_on_every_turn(self):
        # Port Reveille's rally runs along the top rail. slow/pixels.sh asks for every crossing.
        crossings = os.environ.get("CROSSINGS", "15").split()
        poses = [f"follow_the_ball({size}, {n})" for n in crossings for size in SMALL_PHONES]
        self.expect_all(has_white, *poses)

    def test_the_pointer_shows_in_white(self):
        self.expect_all(
            has_white,
            'photograph(open_at(1280, 800, 4, "!n ."), "pointer-up", ".pointer")',
            'photograph(open_at(375, 667, 15, "!e ."), "pointer-right", ".pointer")',
            'photograph(open_at(568, 320, 8, "!s . ."), "pointer-down", ".pointer")',
        )

    def test_a_failed_save_shows_how_to_dismiss_it(self):
        pose = 'photograph(open_with_a_failed_save(), "notice", "[role=alert] button")'
        self.expect_all(has_a_mark, pose)

    def test_every_button_that_can_be_used_shows(self):
        buttons = "button:enabled:not(.refused)"
        self.expect_all(
            has_a_mark,
            f'photograph(open_with_a_failed_save(), "buttons", "{buttons}")',
            f'photograph(open_sheet("Chart"), "chart", "dialog {buttons}")',
            f'photograph(open_sheet("How to play"), "help", "dialog {buttons}")',
        )

    def test_the_tilts_and_the_pieces_show_in_each_layout(self):
        # At the start there are no smears or marks, which could pass for a piece.
        board = ".tilts .arrow, .piece, .report p"
        poses = [
            f'photograph(open_at({size}, 15, ""), "board-{i}", "{board}")'
            for i, size in enumerate(["375, 667", "568, 320", "768, 1024", "1280, 800"])
        ]
        self.expect_all(has_a_mark, *poses)


unittest.main()
