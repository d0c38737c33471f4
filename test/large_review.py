#!/usr/bin/env python3
"""Takes the built site through three reviews of 2,000 items in Chromium, and checks their figures.

It prints how long each step took, but doesn't judge that, since machines differ.
"""
import functools
import http.server
import json
import os
import pathlib
import queue
import shutil
import signal
import subprocess
import sys
import tempfile
import threading

DRIVER = pathlib.Path(__file__).with_name("driver") / "large_review.html"

# Fifty requirements are reworded, and each has one design. Ruling 50 designs and then 50 more items
# to need work opens 100 links and then 25, and takes the tests away from 25 safeguards. The
# removed items had 800 links, and 200 of them are safeguards. Then 200 designs and 100 items below
# them get findings, which all become To check when those designs are reworded.
CARD_BY_CARD = {
    "start": ["0 of 0", "0", "0", "400 of 400"],
    "import": ["0 of 50", "0", "0", "400 of 400"],
    "judge 100 links": ["100 of 175", "0", "100", "375 of 400"],
    "report": ["100 of 175", "0", "100", "375 of 400"],
    "remove 1,000 items": ["100 of 975", "0", "100", "175 of 400"],
    "accept 20 losses": ["120 of 975", "0", "100", "175 of 400"],
    "report the losses": ["120 of 975", "0", "100", "175 of 400"],
    "restore them, and reword 200": ["0 of 250", "0", "100", "400 of 400"],
    "judge 300 links": ["300 of 650", "0", "300", "350 of 400"],
    "rework 200 designs": ["0 of 600", "0", "300", "400 of 400"],
    "check 100 findings": ["100 of 600", "100", "200", "400 of 400"],
    "report the findings": ["100 of 600", "100", "200", "400 of 400"],
}

# Here all 400 designs follow one requirement, and one press passes them.
IN_ONE_GO = {
    "reword one requirement": ["0 of 400", "0", "0", "400 of 400"],
    "list its 400 links": ["0 of 400", "0", "0", "400 of 400"],
    "pass them all": ["400 of 400", "400", "0", "400 of 400"],
    "reload": ["400 of 400", "400", "0", "400 of 400"],
}

# One tab can't save its second press of nearly 2,000 links, and another then saves a verdict.
TWO_TABS = {
    "fill the browser": ["1999 of 1999", "1999", "0", "0 of 0"],
    "judge in another tab": ["2 of 1999", "1", "1", "0 of 0"],
    "undo, and say no": ["1999 of 1999", "1999", "0", "0 of 0"],
    "the other tab keeps it": ["2 of 1999", "1", "1", "0 of 0"],
    "undo, and say yes": ["1 of 1999", "1", "0", "0 of 0"],
    "the other tab loses it": ["1 of 1999", "1", "0", "0 of 0"],
}

results = queue.Queue()


class Handler(http.server.SimpleHTTPRequestHandler):
    def translate_path(self, path):
        return str(DRIVER) if path == "/driver.html" else super().translate_path(path)

    def do_POST(self):
        results.put(json.loads(self.rfile.read(int(self.headers["Content-Length"]))))
        self.send_response(204)
        self.end_headers()

    def log_message(self, *_):
        pass


def run_driver(chromium, session):
    handler = functools.partial(Handler, directory=os.environ["SITE"])
    server = http.server.ThreadingHTTPServer(("127.0.0.1", 0), handler)
    threading.Thread(target=server.serve_forever, daemon=True).start()
    address = f"http://127.0.0.1:{server.server_port}/driver.html#{session}"
    with tempfile.TemporaryDirectory(ignore_cleanup_errors=True) as profile:
        command = [chromium, "--headless", "--no-sandbox", f"--user-data-dir={profile}", address]
        browser = subprocess.Popen(command, stderr=subprocess.DEVNULL, start_new_session=True)
        try:
            return results.get(timeout=240)
        finally:
            os.killpg(browser.pid, signal.SIGKILL)
            browser.wait()


def main():
    chromium = os.environ.get("CHROME_PATH") or shutil.which("chromium")
    if not chromium:
        pathlib.Path(os.environ["SKIP_FILE"]).write_text("Chromium isn't installed.")
        return
    sessions = {"cardByCard": CARD_BY_CARD, "inOneGo": IN_ONE_GO, "twoTabs": TWO_TABS}
    for session, expected in sessions.items():
        steps = run_driver(chromium, session)
        for step in steps:
            print(f"{step['name']}: {step['ms']} ms, {step['figures']}")
        if {step["name"]: step["figures"] for step in steps} != expected:
            sys.exit(f"The figures should have been {expected}")


main()
