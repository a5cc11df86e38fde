"""Asks Chromium how pages look."""
import base64
import html
import json
import os
import pathlib
import re
import shutil
import subprocess
import sys

COMMAND = ["chromium", "--headless", "--no-sandbox", f"--user-data-dir={os.getcwd()}/profile"]


def skip_if_missing():
    if not shutil.which("chromium"):
        pathlib.Path(os.environ["SKIP_FILE"]).write_text("Chromium isn't installed")
        sys.exit()


def evaluate(script, body=""):
    """Returns what the script returns, on a web page that has this body."""
    pathlib.Path("page.html").write_text(
        f"<meta charset='utf-8'><body>{body}<script>"
        f"document.body.textContent = JSON.stringify((() => {{{script}}})())</script>", "utf-8")
    page = subprocess.run([*COMMAND, "--dump-dom", "page.html"],
                          check=True, capture_output=True, encoding="utf-8").stdout
    return json.loads(html.unescape(re.search("<body>(.*)</body>", page, re.S)[1]))


def print_on_a4(jobs):
    """Returns a PDF in landscape for each file and margin, which is in inches or None for the
    default. Only the DevTools protocol can choose the paper, and it uses descriptors 3 and 4."""
    browser = subprocess.Popen(
        ["sh", "-c", 'exec "$@" --remote-debugging-pipe 3<&0 4>&1 >/dev/null 2>&1', "sh", *COMMAND],
        stdin=subprocess.PIPE, stdout=subprocess.PIPE)
    session = {}

    def receive():
        message = bytearray()
        while (byte := browser.stdout.read(1)) != b"\0":
            assert byte, "Chromium has stopped"
            message += byte
        return json.loads(message)

    def call(method, until=None, **params):
        """Waits for the answer, and for any event that `until` names."""
        request = {"id": 1, "method": method, "params": params, **session}
        browser.stdin.write(json.dumps(request).encode() + b"\0")
        browser.stdin.flush()
        received = {}
        while not {None, until} <= received.keys():
            message = receive()
            received[message.get("method")] = message
        return received[None]["result"]

    def pdf_of(file, margin):
        call("Page.navigate", "Page.loadEventFired", url=pathlib.Path(file).resolve().as_uri())
        sides = [] if margin is None else ["Top", "Bottom", "Left", "Right"]
        printed = call("Page.printToPDF", landscape=True, paperWidth=210 / 25.4,
                       paperHeight=297 / 25.4, **{f"margin{side}": margin for side in sides})
        return base64.b64decode(printed["data"])

    with browser:  # Chromium ends when its pipe is closed.
        tab = call("Target.createTarget", url="about:blank")
        session = call("Target.attachToTarget", flatten=True, **tab)
        call("Page.enable")
        return [pdf_of(*job) for job in jobs]
