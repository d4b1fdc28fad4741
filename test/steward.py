#!/usr/bin/env python3
"""Times the steward in the built site, since a page test has no real worker and no real clock."""
import time
import unittest

from drivers.built_site import open_site

NO_SERVE = "I can't see a serve in the next ten turns. There was a way at turn"

# Listens for his answer, and gives it, the seconds that it took, and the longest that the page stalled.
LISTEN = """window.heard = new Promise(done => {
  const start = performance.now()
  let last = start, stall = 0
  const timer = setInterval(() => {
    const now = performance.now(), said = document.querySelector(".answer")?.textContent.slice(1, -1)
    stall = Math.max(stall, now - last)
    last = now
    if (!said || said == "One moment…") return
    clearInterval(timer)
    done([said, (now - start) / 1000, stall / 1000])
  }, 10)
}); undefined"""


def ask(tab):
    tab.run(LISTEN)
    tab.press("How am I doing?")
    return tab.run("window.heard")


class Steward(unittest.TestCase):
    def test_he_answers_within_five_seconds(self):
        with open_site() as tab:
            for crossing, moves, answer in [
                ("Nod Point", "n .", "It can be done in 14 more turns. That would earn a star."),
                ("Forty Winks", "w w w w !e" + " ." * 7, "This ball is past saving. There was a way at turn 7."),
                ("Bolster Bay", ". . . .", "It can be done in 19 more turns."),
                ("Bolster Bay", "e e w", f"{NO_SERVE} 1."),
                ("Port Reveille", ".", "It can be done in 29 more turns."),
                ("Port Reveille", ". n", f"{NO_SERVE} 1."),
                ("Port Reveille", "w w n n !w . .", "It can be done in 17 more turns. That would earn a star."),
                ("Eiderdown Sound", ".", f"{NO_SERVE} 0."),
                ("Eiderdown Sound", ". .", "It can be done in 19 more turns."),
            ]:
                with self.subTest(crossing=crossing, moves=moves):
                    tab.open_rally(crossing, moves)
                    said, seconds, stall = ask(tab)
                    print(f"{crossing}, {moves}: {seconds:.2f} s, stalled for {stall:.2f} s")
                    self.assertEqual(said, answer)
                    self.assertLess(seconds, 5)

    def test_he_answers_unasked_once_his_worker_can_be_fetched_again(self):
        out_of_reach = {"worker"}
        with open_site(out_of_reach) as tab:
            tab.open_rally("Nod Point", "n .")
            tab.press("How am I doing?")
            time.sleep(5)
            self.assertEqual(tab.text(".answer"), "“One moment…”")
            tab.press("Wait")
            self.assertEqual(tab.turn(), 3)

            # His try for the new turn has to fail too, so that only a later one can answer.
            time.sleep(1)
            out_of_reach.clear()
            start = time.monotonic()
            tab.wait_until("!document.body.textContent.includes('One moment')")
            self.assertLess(time.monotonic() - start, 5)
            self.assertEqual(tab.text(".answer"), "“It can be done in 13 more turns. That would earn a star.”")


if __name__ == "__main__":
    unittest.main()
