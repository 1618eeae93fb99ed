#!/usr/bin/env python3
"""Draws on the built page in Chromium, with and without a way to unpack pointer moves.

A page test can't pack several moves into one event, take a method away from the browser, or let go
of a pointer somewhere that it hasn't moved to, so this drives Chromium through its DevTools pipe.
"""
import contextlib
import functools
import http.server
import json
import math
import os
import shutil
import signal
import subprocess
import sys
import tempfile
import threading
import time

# An older Safari has no such method, and nor has any browser on a page that isn't secure.
NO_METHOD = "delete PointerEvent.prototype.getCoalescedEvents"
NO_MOVES = "PointerEvent.prototype.getCoalescedEvents = () => []"

# Sends one move that has these packed into it, as a browser does once a frame.
SEND_PACKED = """(points => {
  const move = ([clientX, clientY], coalescedEvents = []) => new PointerEvent("pointermove",
    { bubbles: true, pointerId: 1, buttons: 1, clientX, clientY, coalescedEvents })
  const packed = points.map(point => move(point))
  document.querySelector("#dough").dispatchEvent(move(points.at(-1), packed))
})"""


class Chromium:
    def __init__(self, program, profile):
        # It reads commands from descriptor 3, and answers on 4.
        self.process = subprocess.Popen(
            ["sh", "-c", 'exec "$@" 3<&0 4>&1 </dev/null >/dev/null 2>&1', "sh", program,
             "--headless", "--remote-debugging-pipe", "--window-size=1200,900",
             f"--user-data-dir={profile}", *(["--no-sandbox"] if os.geteuid() == 0 else [])],
            stdin=subprocess.PIPE, stdout=subprocess.PIPE, start_new_session=True)
        self.tab, self.last_id, self.unread = {}, 0, b""

    def close(self):
        os.killpg(self.process.pid, signal.SIGKILL)
        self.process.wait()

    def call(self, method, **params):
        self.last_id += 1
        command = {"id": self.last_id, "method": method, "params": params, **self.tab}
        self.process.stdin.write(json.dumps(command).encode() + b"\0")
        self.process.stdin.flush()
        while True:
            while b"\0" not in self.unread:
                self.unread += self.process.stdout.read1() or sys.exit("Chromium has gone")
            message, self.unread = self.unread.split(b"\0", 1)
            reply = json.loads(message)
            if reply.get("id") == self.last_id:
                assert "error" not in reply and "exceptionDetails" not in reply["result"], reply
                return reply["result"]

    def value_of(self, code):
        return self.call("Runtime.evaluate", expression=code, returnByValue=True)["result"].get("value")

    def wait_for(self, code):
        while not (value := self.value_of(code)):
            time.sleep(0.05)
        return value

    def open_tab(self, address, first_script):
        """Each tab has storage of its own."""
        self.tab = {}
        context = self.call("Target.createBrowserContext")
        target = self.call("Target.createTarget", url="about:blank", **context)
        self.tab = self.call("Target.attachToTarget", flatten=True, **target)
        self.call("Page.enable")
        self.call("Page.addScriptToEvaluateOnNewDocument", source=first_script)
        self.call("Page.navigate", url=address)

    def mouse(self, kind, point):
        self.call("Input.dispatchMouseEvent", type=kind, x=point[0], y=point[1], button="left")


def roll_oval(browser, moves_in_each, last_move):
    """Draws an oval of 10% in 24 steps, and returns its score or else why it was refused."""
    board = browser.wait_for('document.querySelector("#dough")?.getBoundingClientRect().toJSON()')
    points = []
    for step in range(25):
        angle = step / 24 * math.tau
        radius = 0.3 * (1 + 0.1 * math.cos(2 * angle))
        points.append((board["x"] + board["width"] * (0.5 + radius * math.cos(angle)),
                       board["y"] + board["width"] * (0.5 + radius * math.sin(angle))))

    browser.mouse("mousePressed", points[0])
    for at in range(1, last_move + 1, moves_in_each):
        if moves_in_each == 1:
            browser.mouse("mouseMoved", points[at])
        else:
            browser.value_of(f"{SEND_PACKED}({json.dumps(points[at:at + moves_in_each])})")
    browser.mouse("mouseReleased", points[-1])
    return browser.wait_for('document.querySelector(".roti, .refusal")?.textContent')


def main():
    named = os.environ.get("CHROME") or os.environ.get("CHROME_PATH")
    program = named or shutil.which("chromium") or shutil.which("google-chrome")
    if not program:
        with open(os.environ["SKIP_FILE"], "w") as reason:
            return reason.write("there's no Chromium")

    signal.signal(signal.SIGALRM, lambda *_: sys.exit("the page never answered"))
    signal.alarm(120)
    files = functools.partial(http.server.SimpleHTTPRequestHandler, directory=os.environ["SITE"])
    server = http.server.ThreadingHTTPServer(("127.0.0.1", 0), files)
    threading.Thread(target=server.serve_forever, daemon=True).start()
    with tempfile.TemporaryDirectory(ignore_cleanup_errors=True) as profile:
        with contextlib.closing(Chromium(program, profile)) as browser:
            for title, first_script, moves_in_each, last_move, expected in [
                ("a loop that comes in four packed events is followed", "", 6, 24, "65"),
                ("without unpacking, those four are too few", NO_METHOD, 6, 24, "That jumped too far"),
                ("a browser that can't unpack moves scores a loop alike", NO_METHOD, 1, 24, "65"),
                ("so does one that finds none packed", NO_MOVES, 1, 24, "65"),
                ("the spot where the pointer is let go closes the loop", "", 1, 22, "65"),
            ]:
                browser.open_tab(f"http://127.0.0.1:{server.server_port}/", first_script)
                shown = roll_oval(browser, moves_in_each, last_move)
                assert shown.startswith(expected), f"{title}: the page shows {shown!r}"
                print(f"ok: {title}")


main()
