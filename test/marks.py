#!/usr/bin/env python3
"""Reads screenshots for the marks that a player plans by."""
import unittest

from screenshots import has_white, photograph


class Marks(unittest.TestCase):
    def test_the_pointer_shows_in_white(self):
        pointers = photograph(
            'photograph(open_at(1280, 800, 4, "!n ."), "pointer-up", ".pointer")',
            'photograph(open_at(375, 667, 15, "!e ."), "pointer-right", ".pointer")',
            'photograph(open_at(568, 320, 8, "!s . ."), "pointer-down", ".pointer")',
        )
        self.assertEqual([name for name, rows in pointers if not has_white(rows)], [])


unittest.main()
