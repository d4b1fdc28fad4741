#!/usr/bin/env python3
"""Reads screenshots for the marks that a player plans by."""
import unittest

from drivers.png import has_white, is_white
from drivers.poses import photograph


def is_green(red, green, blue):
    return green >= max(110, red + 25, blue + 15)


def is_pink(red, green, blue):
    return red >= max(110, green + 25) and blue > green


def is_blue(red, green, blue):
    return blue >= max(150, red + 45) and blue > green


def count(is_color, rows):
    return sum(is_color(*pixel) for row in rows for pixel in row)


class Marks(unittest.TestCase):
    def test_the_cross_the_ring_and_the_arc_show(self):
        # The pieces, the ghosts and the ball have the same colors, so only what aiming adds counts.
        marks = [("cross", is_green), ("ring", is_pink), ("arc", is_white)]
        for size, least in [("1280, 800", 100), ("375, 667", 20)]:
            boxes = [rows for _, rows in photograph(f"aim_and_look_away({size})")]
            self.assertEqual(len(boxes), 6)
            for (mark, is_color), aimed, bare in zip(marks, boxes[:3], boxes[3:]):
                with self.subTest(size=size, mark=mark):
                    self.assertGreater(count(is_color, aimed) - count(is_color, bare), least)

    def test_the_ghosts_and_their_likenesses_show(self):
        # Nothing else is pink or green on these squares, and a resting likeness is too dim to count.
        ghosts = [
            ("Mr. Fenn's outline", is_pink, 50),
            ("the table's outline", is_green, 50),
            ("Mr. Fenn's likeness", is_pink, 500),
            ("the table's likeness", is_green, 500),
        ]
        boxes = [rows for _, rows in photograph("foresee_and_look_further()")]
        self.assertEqual(len(boxes), 4)
        for (ghost, is_color, least), rows in zip(ghosts, boxes):
            with self.subTest(ghost):
                self.assertGreater(count(is_color, rows), least)

    def test_the_stewards_marks_show_in_blue(self):
        # The outline is just outside its button, so it's looked for in the whole pad.
        where, by_move = '"n .", "Show me where"', '"n . . n w w", "Show me, move by move"'
        for pose, least in [
            (f'1280, 800, {where}, ".cue .drawn path"', 200),
            (f'375, 667, {by_move}, ".cue .drawn path, .pad"', 20),
            (f'844, 390, {by_move}, ".cue .drawn path, .pad"', 20),
        ]:
            boxes = [rows for _, rows in photograph(f"show_and_stop({pose})")]
            self.assertEqual(len(boxes), 6 if ".pad" in pose else 4)
            half = len(boxes) // 2
            for part, shown, bare in zip(["square", "arrow", "outline"], boxes[:half], boxes[half:]):
                with self.subTest(pose=pose, part=part):
                    self.assertGreater(count(is_blue, shown) - count(is_blue, bare), least)

    def test_the_pointer_shows_in_white(self):
        pointers = photograph(
            'photograph(open_in_window(1280, 800, 4, "!n ."), "pointer-up", ".pointer")',
            'photograph(open_in_window(375, 667, 15, "!e ."), "pointer-right", ".pointer")',
            'photograph(open_in_window(568, 320, 8, "!s . ."), "pointer-down", ".pointer")',
        )
        self.assertEqual([name for name, rows in pointers if not has_white(rows)], [])


if __name__ == "__main__":
    unittest.main()
