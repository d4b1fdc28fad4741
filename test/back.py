#!/usr/bin/env python3
"""Presses the browser's Back in the built site, since a page test never keeps a page that it has left."""
import unittest

from drivers.built_site import open_site


class Back(unittest.TestCase):
    def test_an_earlier_visit_shows_the_turns_of_a_later_one(self):
        with open_site() as tab:
            tab.press("Step up")
            tab.run("window.isFirstVisit = true")
            tab.call("Page.navigate", url=f"{tab.address}icon.svg")
            tab.wait_until("location.pathname == '/icon.svg'")
            tab.call("Page.navigate", url=tab.address)
            tab.wait_for_the_page()
            for _ in range(6):
                tab.press("Wait")

            tab.run("history.back()")
            tab.wait_until("location.pathname == '/icon.svg'")
            tab.run("history.back()")
            tab.wait_until("window.isFirstVisit")
            tab.run("new Promise(requestAnimationFrame)")
            self.assertEqual(tab.turn(), 7)

            tab.press("Undo")
            tab.reload()
            self.assertEqual(tab.turn(), 6)
            tab.press("Redo")
            self.assertEqual(tab.turn(), 7)


if __name__ == "__main__":
    unittest.main()
