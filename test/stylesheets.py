#!/usr/bin/env python3
"""Checks that the style sheets agree on a sideways phone's bounds, since a media query can't use a variable."""
import pathlib
import re
import unittest

NARROWEST, WIDEST, TALLEST = "568px", "1000px", "680px"
SIDEWAYS_PHONE = f"(orientation: landscape) and ({NARROWEST} <= width <= {WIDEST}) and (max-height: {TALLEST})"

# These layouts begin where that one ends.
NEIGHBORS = [
    f"(orientation: landscape) and (340px <= width < {NARROWEST})",
    f"(orientation: portrait) and (max-height: {TALLEST}), (orientation: landscape) and (width < {NARROWEST})",
]


class Stylesheets(unittest.TestCase):
    def test_every_query_about_orientation_has_the_same_bounds(self):
        sheets = [pathlib.Path("site/style.css"), *pathlib.Path("site/src").rglob("*.css")]
        queries = [(it, query) for it in sheets for query in re.findall(r"@media ([^{]*orientation[^{]*) {", it.read_text())]
        self.assertIn(SIDEWAYS_PHONE, [query for _, query in queries])
        for sheet, query in queries:
            with self.subTest(str(sheet)):
                self.assertIn(query, [SIDEWAYS_PHONE, *NEIGHBORS])


if __name__ == "__main__":
    unittest.main()
