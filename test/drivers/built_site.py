"""Drives the built site in Chromium, with its real clock, worker and history."""
import contextlib
import functools
import http.server
import json
import os
import shutil
import subprocess
import tempfile
import threading
import time


class Host(http.server.SimpleHTTPRequestHandler):
    """Serves the site, but hangs up on a request whose path has one of the words in `out_of_reach`."""

    def __init__(self, *args, out_of_reach):
        self.out_of_reach = out_of_reach
        super().__init__(*args, directory=os.environ["SITE"])

    def do_GET(self):
        if not any(word in self.path for word in self.out_of_reach):
            super().do_GET()

    def log_message(self, *_):
        pass


class Tab:
    def __init__(self, browser, address):
        self.browser, self.address, self.session = browser, address, {}
        self.session = self.call("Target.attachToTarget", **self.call("Target.createTarget", url=address), flatten=True)
        self.wait_for_the_page()

    def call(self, method, **params):
        """Sends a command of the DevTools protocol, and gives its result."""
        message = {"id": 1, "method": method, "params": params, **self.session}
        self.browser.stdin.write(json.dumps(message).encode() + b"\0")
        self.browser.stdin.flush()
        while True:
            byte = lambda: self.browser.stdout.read(1) or b"\0"
            reply = json.loads(b"".join(iter(byte, b"\0")))
            if "id" in reply:
                return reply.get("result", {})

    def run(self, script):
        reply = self.call("Runtime.evaluate", expression=script, awaitPromise=True, returnByValue=True)
        return reply.get("result", {}).get("value")

    def wait_until(self, condition):
        deadline = time.monotonic() + 60
        while not self.run(condition):
            assert time.monotonic() < deadline, f"this never came true: {condition}"
            time.sleep(0.05)

    def wait_for_the_page(self):
        self.wait_until("!window.isOld && !!document.querySelector('.controls')")

    def press(self, label):
        self.run(f"""[...document.querySelectorAll("button")]
          .find(it => (it.ariaLabel ?? it.textContent) == "{label}").click()""")

    def text(self, selector):
        return self.run(f"document.querySelector(`{selector}`).textContent")

    def turn(self):
        return int(self.text(".crossing dl div:last-child dd"))

    def reload(self):
        self.run("window.isOld = true; location.reload()")
        self.wait_for_the_page()

    def open_rally(self, crossing, moves):
        """Opens a rally afresh, with its moves in the notation of plan.stet."""
        kinds = {"+": "wedge", "!": "swing"}
        saved = ["wait" if it == "." else {kinds.get(it[0], "step"): it.lstrip("+!")} for it in moves.split()]
        items = {"voyage": {"crossing": crossing}, f"rally/{crossing}": {"moves": saved, "turn": len(saved)}}
        for key, value in items.items():
            self.run(f"localStorage.setItem({json.dumps(key)}, {json.dumps(json.dumps(value))})")
        self.reload()


@contextlib.contextmanager
def open_site(out_of_reach=()):
    """Gives a tab of the site, in a browser that has nothing saved. A check may change `out_of_reach` as it goes."""
    handler = functools.partial(Host, out_of_reach=out_of_reach)
    server = http.server.ThreadingHTTPServer(("127.0.0.1", 0), handler)
    threading.Thread(target=server.serve_forever, daemon=True).start()
    program = os.environ.get("CHROME_PATH") or shutil.which("chromium")
    with tempfile.TemporaryDirectory(ignore_cleanup_errors=True) as profile:
        # Chromium takes commands on descriptor 3, and answers on 4.
        flags = ["--headless", "--no-sandbox", "--remote-debugging-pipe", f"--user-data-dir={profile}"]
        command = ["sh", "-c", 'exec "$@" 3<&0 4>&1 >/dev/null 2>&1', "sh", program, *flags]
        with subprocess.Popen(command, stdin=subprocess.PIPE, stdout=subprocess.PIPE) as browser:
            try:
                yield Tab(browser, f"http://127.0.0.1:{server.server_port}/")
            finally:
                browser.terminate()
                server.shutdown()
                server.server_close()
