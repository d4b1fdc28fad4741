#!/usr/bin/env python3
"""Reads screenshots, to catch what's in its place but can't be seen."""
import os
import unittest

from drivers.png import has_white
from drivers.poses import photograph

SMALL_PHONES = ["320, 480", "568, 320"]


def has_a_mark(rows):
    """Whether something stands out in the middle, clear of any border."""
    def middle(items):
        return items[len(items) // 5 : len(items) - len(items) // 5]

    brightness = [sum(pixel) / 3 for row in middle(rows) for pixel in middle(row)]
    return max(brightness) - min(brightness) >= 65


class Pixels(unittest.TestCase):
    def expect_all(self, check, *poses):
        self.assertEqual([name for name, rows in photograph(*poses) if not check(rows)], [])

    def test_the_ball_shows_as_it_passes_a_mumble(self):
        pose = 'photograph(open_in_window(375, 667, 15, "w w n n !w s +w n"), "mumble", ".ball")'
        self.expect_all(has_white, pose)

    def test_the_ball_shows_on_every_turn(self):
        # Port Reveille's rally runs along the top rail. slow/pixels.sh asks for every crossing.
        crossings = os.environ.get("CROSSINGS", "15").split()
        poses = [f"follow_the_ball({size}, {n})" for n in crossings for size in SMALL_PHONES]
        self.expect_all(has_white, *poses)

    def test_a_failed_save_shows_how_to_dismiss_it(self):
        pose = 'photograph(open_with_a_failed_save(), "notice", "[role=alert] button")'
        self.expect_all(has_a_mark, pose)

    def test_every_button_that_can_be_used_shows(self):
        buttons = "button:enabled:not(.refused)"
        self.expect_all(
            has_a_mark,
            f'photograph(open_with_a_failed_save(), "buttons", "{buttons}")',
            f'photograph(open_sheet("Chart"), "chart", "dialog {buttons}")',
            f'photograph(open_sheet("How to play"), "help", "dialog {buttons}")',
        )

    def test_the_tilts_and_the_pieces_show_in_each_layout(self):
        # At the start there are no smears or marks, which could pass for a piece.
        board = ".tilts .arrow, .piece, .report p"
        poses = [
            f'photograph(open_in_window({size}, 15), "board-{i}", "{board}")'
            for i, size in enumerate(["375, 667", "568, 320", "768, 1024", "1280, 800"])
        ]
        self.expect_all(has_a_mark, *poses)


if __name__ == "__main__":
    unittest.main()
