#!/usr/bin/env python3
"""Times the steward in the built site, since a page test has no real worker and no real clock."""
import contextlib
import functools
import http.server
import json
import os
import shutil
import subprocess
import tempfile
import threading
import time
import unittest

NO_SERVE = "I can't see a serve in the next ten turns. There was a way at turn"

# Asks him, and gives his answer, the seconds that it took, and the longest that the page stalled.
ASK = """new Promise(done => {
  const start = performance.now()
  let last = start, stall = 0
  const button = [...document.querySelectorAll("button")].find(it => it.textContent == "How am I doing?")
  button.click()
  const timer = setInterval(() => {
    const now = performance.now(), said = document.querySelector(".answer")?.textContent.slice(1, -1)
    stall = Math.max(stall, now - last)
    last = now
    if (!said || said == "One moment…") return
    clearInterval(timer)
    done([said, (now - start) / 1000, stall / 1000])
  }, 10)
})"""


class Quiet(http.server.SimpleHTTPRequestHandler):
    def log_message(self, *_):
        pass


@contextlib.contextmanager
def open_site():
    """Gives a function that runs JavaScript in a tab of the site."""
    handler = functools.partial(Quiet, directory=os.environ["SITE"])
    server = http.server.ThreadingHTTPServer(("127.0.0.1", 0), handler)
    threading.Thread(target=server.serve_forever, daemon=True).start()
    program = os.environ.get("CHROME_PATH") or shutil.which("chromium")
    with tempfile.TemporaryDirectory(ignore_cleanup_errors=True) as profile:
        # Chromium takes commands on descriptor 3, and answers on 4.
        flags = ["--headless", "--no-sandbox", "--remote-debugging-pipe", f"--user-data-dir={profile}"]
        command = ["sh", "-c", 'exec "$@" 3<&0 4>&1 >/dev/null 2>&1', "sh", program, *flags]
        with subprocess.Popen(command, stdin=subprocess.PIPE, stdout=subprocess.PIPE) as browser:
            def call(method, session={}, **params):
                message = {"id": 1, "method": method, "params": params, **session}
                browser.stdin.write(json.dumps(message).encode() + b"\0")
                browser.stdin.flush()
                while True:
                    byte = lambda: browser.stdout.read(1) or b"\0"
                    reply = json.loads(b"".join(iter(byte, b"\0")))
                    if "id" in reply:
                        return reply.get("result", {})

            def run(script):
                reply = call("Runtime.evaluate", tab, expression=script, awaitPromise=True, returnByValue=True)
                return reply.get("result", {}).get("value")

            try:
                target = call("Target.createTarget", url=f"http://127.0.0.1:{server.server_port}/")
                tab = call("Target.attachToTarget", **target, flatten=True)
                wait_for_the_page(run)
                yield run
            finally:
                browser.terminate()
                server.shutdown()
                server.server_close()


def wait_for_the_page(run):
    deadline = time.monotonic() + 60
    while not run("!window.isOld && !!document.querySelector('.steward')"):
        assert time.monotonic() < deadline, "the page didn't open"
        time.sleep(0.1)


def ask(run, crossing, moves):
    """Opens a rally afresh, with its moves in the notation of plan.stet, and asks how it's going."""
    kinds = {"+": "wedge", "!": "swing"}
    saved = ["wait" if it == "." else {kinds.get(it[0], "step"): it.lstrip("+!")} for it in moves.split()]
    items = {"voyage": {"crossing": crossing}, f"rally/{crossing}": {"moves": saved, "turn": len(saved)}}
    for key, value in items.items():
        run(f"localStorage.setItem({json.dumps(key)}, {json.dumps(json.dumps(value))})")
    run("window.isOld = true; location.reload()")
    wait_for_the_page(run)
    return run(ASK)


class Waits(unittest.TestCase):
    def test_each_case_is_answered_within_five_seconds(self):
        with open_site() as run:
            for crossing, moves, answer in [
                ("Nod Point", "n .", "It can be done in 14 more turns. That would earn a star."),
                ("Forty Winks", "w w w w !e" + " ." * 7, "This ball is past saving. There was a way at turn 7."),
                ("Bolster Bay", ". . . .", "It can be done in 19 more turns."),
                ("Bolster Bay", "e e w", f"{NO_SERVE} 1."),
                ("Port Reveille", ".", "It can be done in 29 more turns."),
                ("Port Reveille", ". n", f"{NO_SERVE} 1."),
                ("Port Reveille", "w w n n !w . .", "It can be done in 17 more turns. That would earn a star."),
                ("Eiderdown Sound", ".", f"{NO_SERVE} 0."),
                ("Eiderdown Sound", ". .", "It can be done in 19 more turns."),
            ]:
                with self.subTest(crossing=crossing, moves=moves):
                    said, seconds, stall = ask(run, crossing, moves)
                    print(f"{crossing}, {moves}: {seconds:.2f} s, stalled for {stall:.2f} s")
                    self.assertEqual(said, answer)
                    self.assertLess(seconds, 5)


if __name__ == "__main__":
    unittest.main()
